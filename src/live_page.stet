// The screen during a live run.
import extra/term_ui as ui
import ./app { App }
import ./dashboard { Dashboard, tick }
import ./live_run { LiveRun }
import ./times { Seconds }
import ./utc_offset

// How often the bell rings while a filter is waiting.
const reminder_interval = 2s

const offset_step: Seconds = 0.1

pub fn show(edit app: App, take run: LiveRun) {
  fitted = app.fitted
  script = fitted.scripts[app.site_index]
  state = "UTC{utc_offset.text(app.live_offset())}"
  Dashboard { kind: :live, time: run.time, reminders: run.reminders, state }.show(
    script, fitted.plan.cameras,
  )

  if ui.is_pressed(:enter) { run.confirm_filter() }
  is_ahead = ui.is_pressed(:char('+'), help: "0.1s ahead")
  is_back = ui.is_pressed(:char('-'), help: "0.1s back")
  if is_ahead or is_back {
    app.step_offset(if is_ahead { offset_step } else { -offset_step })
  }

  is_tick = ui.every("live tick", tick)
  if (is_tick or is_ahead or is_back) and run.follow(script, Clock.now(), app.live_offset()) {
    app.wants_bell = true
  }

  if not run.reminders.is_empty() and ui.every("reminder", reminder_interval) {
    app.wants_bell = true
  }

  app.mode = if ui.is_pressed(:escape, help: "leave") { :browsing } else { :live(run) }
}
