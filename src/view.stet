// The frame around the pages, and the keys that work on all of them.
import extra/term_ui as ui
import extra/tui { Style }
import ./app { App, Page }
import ./cameras_page
import ./dialogs
import ./example
import ./live_page
import ./plan { Plan }
import ./rehearsal { Rehearsal }
import ./rehearsal_page
import ./script_page
import ./sites_page
import ./styles

pub fn show(edit app: App) {
  match app.mode {
    :rehearsing(rehearsal, read_at) => rehearsal_page.show(edit app, rehearsal, read_at)
    :live(run, asking) => live_page.show(edit app, run, asking)
    :browsing | :filling_in(_, _) | :removing(_) => planning_page(edit app)
  }

  // A live run has its own q, which asks first.
  if app.mode is not :live(_, _) and ui.is_pressed(:char('q'), help: "quit") { ui.quit() }
  if app.save_problem is some(problem) { ui.label("NOT SAVED: {problem}", style: styles.alarm) }

  match app.mode {
    // A dialog lists its own keys.
    :filling_in(_, _) | :removing(_) => ui.label("")
    :live(_, some(exit)) => live_page.question(exit)
    :browsing | :rehearsing(_, _) | :live(_, none) => ui.key_help()
  }

  dialogs.show(edit app)
}

fn planning_page(edit app: App) {
  title_bar(edit app)
  match app.page {
    :script => script_page.show(edit app)
    :sites => sites_page.show(edit app)
    :cameras => cameras_page.show(edit app)
  }

  sheet_notice(edit app)
  editing_keys(edit app)
  script = app.script() else return
  if ui.is_pressed(:char('r'), help: "rehearse") {
    app.mode = :rehearsing(Rehearsal.new(script), ui.elapsed())
  }

  if ui.is_pressed(:char('l'), help: "live") { app.open_form(:live_run) }
  if ui.is_pressed(:char('w'), help: "write") { app.open_form(:sheet) }
}

// The key that clears this still does what it always does.
fn sheet_notice(edit app: App) {
  name = copy app.written_sheet else return
  ui.text("Wrote {name}", style: styles.marker)
  ui.intercept_keys(_ => {
    app.written_sheet = none
    false
  })
}

fn editing_keys(edit app: App) {
  addition = app.next_addition()
  if ui.is_pressed(:char('a'), help: "add {dialogs.noun(addition)}") {
    app.open_form(:plan_item(addition))
  }

  if app.plan() == Plan {} and ui.is_pressed(:char('x'), help: "example") {
    app.set_plan(example.plan())
  }

  item = app.selected_item() else return
  if ui.is_pressed(:enter, help: "edit") { app.start_editing(item) }

  // A filter's reminders can't be deleted from the script.
  is_filter_change = app.page == :script and item is :camera(_)
  if not is_filter_change and ui.is_pressed(:char('d'), help: "delete") {
    app.mode = :removing(item)
  }
}

fn title_bar(edit app: App) {
  ui.row(gap: 2, () => {
    ui.label("◉ Two Minutes of Totality", style: styles.heading, width: :fill)
    for page in Page.all {
      style = if page == app.page {
        Style { color: :cyan, bold: true, underline: true }
      } else {
        styles.muted
      }

      ui.label("{page.key} {page.title}", style: style)
      if ui.is_pressed(:char(page.key)) { app.page = page }
    }
  })
}
