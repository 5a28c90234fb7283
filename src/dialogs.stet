// The forms, and the question that's asked before deleting.
import extra/term_ui as ui
import ./app { App, Editing, SheetStep, Target }
import ./dashboard { tick }
import ./entries
import ./form { Entry, Field, Form, Mistake }
import ./live_run
import ./plan { Item, Plan }
import ./styles
import ./times
import ./wording

const label_width = 20

pub table noun(target: Target) -> Str {
  :site(_)   => "site"
  :camera(_) => "camera"
  :burst(_)  => "burst"
}

pub fn show(edit app: App) {
  match copy app.mode {
    :browsing | :rehearsing(_, _) | :live(_, _) => {}
    :editing(editing) => form_dialog(edit app, editing)
    :removing(item) => removal_dialog(edit app, item)
    :going_live(form, mistake) => live_dialog(edit app, form, mistake)
    :writing_sheet(form, step) => sheet_dialog(edit app, form, step)
  }
}

fn form_dialog(edit app: App, take opened: Editing) {
  var editing = opened
  is_new = editing.target is :site(none) | :camera(none) | :burst(none)
  title = "{if is_new { "New" } else { "Edit" }} {noun(editing.target)}"
  ui.dialog("form", title, width: :fixed(68), () => {
    var is_submitted = false, hint = Text()
    for index in 0..editing.form.entries.size {
      field = editing.form.entries[index].field
      if not editing.form.uses(field) { continue }
      if entry_row(edit editing.form.entries[index]) { is_submitted = true }
      if ui.has_focus(field.name) { hint = editing.form.entries[index].hint() }
    }

    editing.mistake = unless_put_right(editing.mistake, () => match editing.target {
      :site(_) => _ = entries.read_site(editing.form)
      :camera(_) => _ = entries.read_camera(editing.form)
      :burst(_) => _ = entries.read_burst(editing.form)
    })

    advice(editing.mistake, hint)
    if ui.is_pressed(:enter) { is_submitted = true }
    ui.label("enter save  esc cancel  up/down move  ctrl-u clear", style: styles.muted)

    if is_submitted {
      app.accept(editing.target, editing.form) catch mistake {
        app.mode = :editing(Editing { ..editing, mistake: mistake.field })
        ui.focus(mistake.field.name)
      }
    } else if ui.is_pressed(:escape) {
      app.mode = :browsing
    } else {
      app.mode = :editing(editing)
    }
  })
}

fn live_dialog(edit app: App, take opened: Form, last_mistake: Field?) {
  var form = opened
  fitted = app.fitted
  script = fitted.scripts[app.site_index]
  tally = script.total_tally()
  ui.dialog("live", "Go live at {script.site.name}", width: :fixed(68), () => {
    ui.label(wording.summary(tally), style: styles.of_verdict(tally.verdict()))
    is_submitted = entry_row(edit form.entries[0])
    site_clock_row(form)
    mistake = unless_put_right(last_mistake, () => { _ = entries.read_utc_offset(form) })
    advice(mistake, form.entries[0].hint())
    ui.label("enter save and start  esc cancel  ctrl-u clear", style: styles.muted)

    if is_submitted {
      app.go_live(form, Clock.now()) catch wrong { app.mode = :going_live(form, wrong.field) }
    } else if ui.is_pressed(:escape) {
      app.mode = :browsing
    } else {
      app.mode = :going_live(form, mistake)
    }
  })
}

fn site_clock_row(form: Form) {
  offset = entries.read_utc_offset(form) catch _ { return ui.label("") }
  reading = times.time_of_day(live_run.site_clock(Clock.now(), offset))
  _ = ui.every("site clock", tick)
  ui.row(gap: 1, () => {
    ui.label("  Site's clock", style: styles.muted, width: :fixed(label_width))
    ui.label(times.clock_text(reading), style: styles.heading)
  })
}

fn sheet_dialog(edit app: App, take opened: Form, take last_step: SheetStep) {
  var form = opened, step = last_step
  title = "Write the script for {app.plan().sites[app.site_index].name}"
  ui.dialog("sheet", title, width: :fixed(68), () => {
    is_submitted = entry_row(edit form.entries[0])
    if step is :typing(mistake) {
      step = :typing(unless_put_right(mistake, () => { _ = entries.read_file_name(form) }))
    }

    advice(if step is :typing(mistake) { mistake } else { none }, form.entries[0].hint())
    if step is :failed(reason) { ui.text("NOT WRITTEN: {reason}", style: styles.alarm) }
    ui.label("enter write  esc cancel  ctrl-u clear", style: styles.muted)

    if is_submitted {
      next = SheetStep.wanted(entries.read_file_name(form)) catch wrong { :typing(wrong.field) }
      app.mode = :writing_sheet(form, next)
    } else if ui.is_pressed(:escape) {
      app.mode = :browsing
    } else {
      app.mode = :writing_sheet(form, step)
    }
  })
}

// Every form is read in the order of its fields, so one is right once the reading gets past it.
fn unless_put_right(mistake: Field?, read_form: fn() fails Mistake) -> Field? {
  field = try mistake
  read_form() catch first {
    if Int(first.field) <= Int(field) { return field }
  }

  none
}

fn advice(mistake: Field?, hint: Str) {
  ui.separator()
  ui.label(mistake.map(field => "Check {field.label}.") else "", style: styles.alarm)
  ui.label(hint)
}

// Returns true when Enter is pressed in it.
fn entry_row(edit entry: Entry) -> Bool {
  var is_submitted = false
  field = entry.field
  ui.row(gap: 1, () => {
    (mark, style) = if ui.has_focus(field.name) {
      ("›", styles.heading)
    } else {
      (" ", styles.muted)
    }

    ui.label("{mark} {field.label}", style: style, width: :fixed(label_width))
    match edit entry.input {
      :typed(text) => is_submitted = ui.text_input(field.name, edit text)
      :chosen(choices, choice) => ui.tabs(field.name, choices.map(it => it[..]), edit choice)
    }
  })

  is_submitted
}

fn removal_dialog(edit app: App, item: Item) {
  ui.dialog("remove", "Delete", () => {
    ui.text(removal_question(item, app.plan()))
    if ui.is_pressed(:char('y'), help: "delete") { app.remove(item) }
    if ui.is_pressed(:char('n'), help: "keep") or ui.is_pressed(:escape) { app.mode = :browsing }
    ui.key_help()
  })
}

fn removal_question(item: Item, plan: Plan) -> Text {
  match item {
    :site(index) => "Delete {plan.sites[index].name}?"
    :camera(index) => {
      camera = plan.cameras[index]
      "Delete {camera.name}, and its {camera.bursts.size.with_noun("burst", "bursts")}?"
    }
    :burst(camera, index) => "Delete {plan.cameras[camera].bursts[index].name}, at every site?"
  }
}
