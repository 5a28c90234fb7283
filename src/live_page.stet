// The screen during a live run.
import extra/term_ui as ui
import extra/tui { Style }
import ./app { App, Exit }
import ./dashboard { Dashboard, tick }
import ./live_run { LiveRun }
import ./times { Seconds }
import ./utc_offset

// How often the bell rings while a filter is waiting.
const reminder_interval = 2s

const offset_step: Seconds = 0.1

const question_style = Style { color: :yellow, bold: true, reverse: true }

pub fn show(edit app: App, take run: LiveRun, asked: Exit?) {
  // Whatever key is pressed, no script changes, and nothing in the plan but this site's offset.
  claim app.fitted.scripts == old app.fitted.scripts
  claim app.fitted.plan == old app.fitted.plan
    or app.fitted.plan.is_with_offset(old app.fitted.plan, old app.site_index, app.live_offset())

  fitted = copy app.fitted
  script = fitted.scripts[app.site_index]
  state = "UTC{utc_offset.text(app.live_offset())}"
  dashboard = Dashboard { kind: :live, time: run.time, reminders: run.reminders, state }

  // However long the banner is, it leaves the last rows for a question and a failed save.
  ui.column(height: :fill, () => dashboard.show(script, fitted.plan.cameras))

  // Suspending the program would stop the bell.
  _ = ui.is_pressed(:char('z'), mods: :ctrl)

  if ui.is_pressed(:enter) { run.confirm_filter() }
  is_ahead = ui.is_pressed(:char('+'), help: "0.1s ahead")
  is_back = ui.is_pressed(:char('-'), help: "0.1s back")
  if is_ahead or is_back {
    app.step_offset(if is_ahead { offset_step } else { -offset_step })
  }

  is_tick = ui.every("live tick", tick)
  if (is_tick or is_ahead or is_back) and run.follow(script, Clock.now(), app.live_offset()) {
    app.wants_bell = true
  }

  if not run.reminders.is_empty() and ui.every("reminder", reminder_interval) {
    app.wants_bell = true
  }

  app.mode = :live(run, asked)
  if ui.is_pressed(:escape, help: "leave") { app.mode = :live(run, :leave) }
  if ui.is_pressed(:char('q'), help: "quit") { app.mode = :live(run, :quit) }
  if asked is some(exit) and answer() is some(is_yes) {
    app.mode = if is_yes { :browsing } else { :live(run, none) }
    if is_yes and exit == :quit { ui.quit() }
  }
}

// Takes any key but Ctrl-C before the run's own keys see it, and returns whether it's a yes.
fn answer() -> Bool? {
  var is_yes: Bool? = none
  ui.intercept_keys(event => {
    if event is :key(:char('c'), :ctrl) { return false }
    is_yes = event is :key(:char('y'), :plain)
    true
  })

  is_yes
}

// This takes the place of the list of keys, so that it covers nothing.
pub fn question(exit: Exit) {
  ui.label("{exit.question} Press y, or any other key to carry on.", style: question_style)
}
