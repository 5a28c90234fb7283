// The frame around the pages, and the keys that work on all of them.
import extra/term_ui as ui
import extra/tui { Style }
import ./app { App, Page }
import ./cameras_page
import ./dialogs
import ./example
import ./plan { Plan }
import ./script_page
import ./sites_page
import ./styles

pub fn show(edit app: App) {
  title_bar(edit app)
  match app.page {
    :script => script_page.show(edit app)
    :sites => sites_page.show(edit app)
    :cameras => cameras_page.show(edit app)
  }

  editing_keys(edit app)
  if ui.is_pressed(:char('q'), help: "quit") { ui.quit() }
  if app.save_problem is some(problem) { ui.label("NOT SAVED: {problem}", style: styles.alarm) }
  if app.mode is :browsing { ui.key_help() } else { ui.label("") }
  dialogs.show(edit app)
}

fn editing_keys(edit app: App) {
  addition = app.next_addition()
  if ui.is_pressed(:char('a'), help: "add {dialogs.noun(addition)}") { app.open_form(addition) }
  if app.plan() == Plan {} and ui.is_pressed(:char('x'), help: "example") {
    app.set_plan(example.plan())
  }

  item = app.selected_item() else return
  if ui.is_pressed(:enter, help: "edit") { app.start_editing(item) }

  // A filter's reminders can't be deleted from the script.
  is_filter_change = app.page == :script and item is :camera(_)
  if not is_filter_change and ui.is_pressed(:char('d'), help: "delete") {
    app.mode = :removing(item)
  }
}

fn title_bar(edit app: App) {
  ui.row(gap: 2, () => {
    ui.label("◉ Two Minutes of Totality", style: styles.heading, width: :fill)
    for page in Page.all {
      style = if page == app.page {
        Style { color: :cyan, bold: true, underline: true }
      } else {
        styles.muted
      }

      ui.label("{page.key} {page.title}", style: style)
      if ui.is_pressed(:char(page.key)) { app.page = page }
    }
  })
}
