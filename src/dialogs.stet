// The forms, and the question that's asked before deleting.
import extra/term_ui as ui
import ./app { App, Editing, Target }
import ./form { Entry }
import ./plan { Item, Plan }
import ./styles

pub table noun(target: Target) -> Str {
  :site(_)   => "site"
  :camera(_) => "camera"
  :burst(_)  => "burst"
}

pub fn show(edit app: App) {
  match copy app.mode {
    :browsing | :rehearsing(_, _) => {}
    :editing(editing) => form_dialog(edit app, editing)
    :removing(item) => removal_dialog(edit app, item)
  }
}

fn form_dialog(edit app: App, take opened: Editing) {
  var editing = opened
  is_new = editing.target is :site(none) | :camera(none) | :burst(none)
  title = "{if is_new { "New" } else { "Edit" }} {noun(editing.target)}"
  ui.dialog("form", title, width: :fixed(68), () => {
    var is_submitted = false, hint = Text()
    for index in 0..editing.form.entries.size {
      field = editing.form.entries[index].field
      if not editing.form.uses(field) { continue }
      if entry_row(edit editing.form.entries[index]) { is_submitted = true }
      if ui.has_focus(field.name) { hint = editing.form.entries[index].hint() }
    }

    ui.separator()
    ui.label(editing.mistake.map(field => "Check {field.label}.") else "", style: styles.alarm)
    ui.label(hint)
    if ui.is_pressed(:enter) { is_submitted = true }
    ui.label("enter save  esc cancel  up/down move  ctrl-u clear", style: styles.muted)

    if is_submitted {
      app.accept(editing.target, editing.form) catch mistake {
        app.mode = :editing(Editing { ..editing, mistake: mistake.field })
        ui.focus(mistake.field.name)
      }
    } else if ui.is_pressed(:escape) {
      app.mode = :browsing
    } else {
      app.mode = :editing(editing)
    }
  })
}

// Returns true when Enter is pressed in it.
fn entry_row(edit entry: Entry) -> Bool {
  var is_submitted = false
  field = entry.field
  ui.row(gap: 1, () => {
    (mark, style) = if ui.has_focus(field.name) {
      ("›", styles.heading)
    } else {
      (" ", styles.muted)
    }

    ui.label("{mark} {field.label}", style: style, width: :fixed(20))
    match edit entry.input {
      :typed(text) => is_submitted = ui.text_input(field.name, edit text)
      :chosen(choices, choice) => ui.tabs(field.name, choices.map(it => it[..]), edit choice)
    }
  })

  is_submitted
}

fn removal_dialog(edit app: App, item: Item) {
  ui.dialog("remove", "Delete", () => {
    ui.text(removal_question(item, app.plan()))
    if ui.is_pressed(:char('y'), help: "delete") { app.remove(item) }
    if ui.is_pressed(:char('n'), help: "keep") or ui.is_pressed(:escape) { app.mode = :browsing }
    ui.key_help()
  })
}

fn removal_question(item: Item, plan: Plan) -> Text {
  match item {
    :site(index) => "Delete {plan.sites[index].name}?"
    :camera(index) => {
      camera = plan.cameras[index]
      "Delete {camera.name}, and its {camera.bursts.size.with_noun("burst", "bursts")}?"
    }
    :burst(camera, index) => "Delete {plan.cameras[camera].bursts[index].name}, at every site?"
  }
}
