// The screen during a rehearsal.
import extra/term_ui as ui
import extra/tui { Style }
import ./app { App }
import ./dashboard { Dashboard, tick }
import ./rehearsal { Rehearsal }
import ./script { Script }

// `read_at` is how long the program had been running when the rehearsal was last advanced.
pub fn show(edit app: App, take rehearsal: Rehearsal, read_at: Duration) {
  fitted = app.fitted
  script = fitted.scripts[app.site_index]
  dashboard_of(rehearsal, script).show(script, fitted.plan.cameras)

  var clock = read_at
  if ui.every("tick", tick) {
    clock = ui.elapsed()
    if rehearsal.advance(clock.ms() - read_at.ms(), script) { app.wants_bell = true }
  }

  pause_help = if rehearsal.is_paused { "go" } else { "pause" }
  if ui.is_pressed(:char(' '), help: pause_help) { rehearsal.toggle_pause() }
  if ui.is_pressed(:left, help: "back") { rehearsal.skip_back(script) }
  if ui.is_pressed(:right, help: "skip") { rehearsal.skip_forward(script) }
  if ui.is_pressed(:char('s'), help: "speed") { rehearsal.next_speed() }
  if ui.is_pressed(:char('r'), help: "restart") { rehearsal = Rehearsal.new(script) }
  if ui.is_pressed(:enter) { rehearsal.confirm_filter(script) }
  app.mode = if ui.is_pressed(:escape, help: "leave") {
    :browsing
  } else {
    :rehearsing(rehearsal, clock)
  }
}

fn dashboard_of(rehearsal: Rehearsal, script: Script) -> Dashboard {
  state = if rehearsal.is_over(script) {
    "Rehearsal over"
  } else if rehearsal.is_paused {
    "PAUSED"
  } else {
    "Running at {rehearsal.speed()}×"
  }

  Dashboard {
    kind: :rehearsal,
    time: rehearsal.time,
    reminders: rehearsal.reminders(script),
    state,
    state_style: Style { bold: rehearsal.is_paused },
  }
}
