// The screen during a rehearsal.
import extra/term_ui as ui
import extra/tui { Style }
import ./app { App }
import ./countdown { Countdown }
import ./dashboard { Dashboard, tick }
import ./script { Script }

// `read_at` is how long the program had been running when the countdown was last advanced.
pub fn show(edit app: App, take countdown: Countdown, read_at: Duration) {
  fitted = app.fitted
  script = fitted.scripts[app.site_index]
  dashboard_of(countdown, script).show(script, fitted.plan.cameras)

  var clock = read_at
  if ui.every("tick", tick) {
    clock = ui.elapsed()
    if countdown.advance(clock.ms() - read_at.ms(), script) { app.wants_bell = true }
  }

  pause_help = if countdown.is_paused { "go" } else { "pause" }
  if ui.is_pressed(:char(' '), help: pause_help) { countdown.toggle_pause() }
  if ui.is_pressed(:left, help: "back") { countdown.skip_back(script) }
  if ui.is_pressed(:right, help: "skip") { countdown.skip_forward(script) }
  if ui.is_pressed(:char('s'), help: "speed") { countdown.next_speed() }
  if ui.is_pressed(:char('r'), help: "restart") { countdown = Countdown.new(script) }
  if ui.is_pressed(:enter) { countdown.confirm_filter(script) }
  app.mode = if ui.is_pressed(:escape, help: "leave") {
    :browsing
  } else {
    :rehearsing(countdown, clock)
  }
}

fn dashboard_of(countdown: Countdown, script: Script) -> Dashboard {
  state = if countdown.is_over(script) {
    "Rehearsal over"
  } else if countdown.is_paused {
    "PAUSED"
  } else {
    "Running at {countdown.speed()}×"
  }

  Dashboard {
    kind: :rehearsal,
    time: countdown.time,
    reminders: countdown.reminders(script),
    state,
    state_style: Style { bold: countdown.is_paused },
  }
}
