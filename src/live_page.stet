// The screen during a live run.
import extra/term_ui as ui
import ./app { App }
import ./dashboard { Dashboard, tick }
import ./live_run { LiveRun }
import ./utc_offset

// How often the bell rings while a filter is waiting.
const reminder_interval = 2s

pub fn show(edit app: App, take run: LiveRun) {
  fitted = app.fitted
  script = fitted.scripts[app.site_index]
  state = "UTC{utc_offset.text(app.live_offset())}"
  Dashboard { kind: :live, time: run.time, reminders: run.reminders, state }.show(
    script, fitted.plan.cameras,
  )

  if ui.is_pressed(:enter) { run.confirm_filter() }
  if ui.every("live tick", tick) and run.follow(script, Clock.now(), app.live_offset()) {
    app.wants_bell = true
  }

  if not run.reminders.is_empty() and ui.every("reminder", reminder_interval) {
    app.wants_bell = true
  }

  app.mode = if ui.is_pressed(:escape, help: "leave") { :browsing } else { :live(run) }
}
