// The screen during a rehearsal.
import extra/term_ui as ui
import extra/tui { Style, display_width }
import ./app { App }
import ./camera { Camera }
import ./chart
import ./countdown { Countdown }
import ./large_digits
import ./script { Cue, Script }
import ./short_names
import ./site { Site }
import ./styles
import ./timeline { Timeline }
import ./times { Seconds, stopwatch_text }
import ./wording

const tick = 50ms

// Cues that are this close are emphasized.
const warning_time: Seconds = 3

const banner = Style { color: :red, bold: true, reverse: true }

// `read_at` is how long the program had been running when the countdown was last advanced.
pub fn show(edit app: App, take countdown: Countdown, read_at: Duration) {
  fitted = app.fitted
  script = fitted.scripts[app.site_index]
  cameras = fitted.plan.cameras
  draw(countdown, script, cameras)

  var clock = read_at
  if ui.every("tick", tick) {
    clock = ui.elapsed()
    if countdown.advance(clock.ms() - read_at.ms(), script) { app.wants_bell = true }
  }

  pause_help = if countdown.is_paused { "go" } else { "pause" }
  if ui.is_pressed(:char(' '), help: pause_help) { countdown.toggle_pause() }
  if ui.is_pressed(:left, help: "back") { countdown.skip_back(script) }
  if ui.is_pressed(:right, help: "skip") { countdown.skip_forward(script) }
  if ui.is_pressed(:char('s'), help: "speed") { countdown.next_speed() }
  if ui.is_pressed(:char('r'), help: "restart") { countdown = Countdown.new(script) }
  if ui.is_pressed(:enter) { countdown.confirm_filter(script) }
  app.mode = if ui.is_pressed(:escape, help: "leave") {
    :browsing
  } else {
    :rehearsing(countdown, clock)
  }
}

fn draw(countdown: Countdown, script: Script, cameras: [Camera]) {
  tally = script.total_tally()
  ui.row(gap: 2, () => {
    ui.label("◉ Rehearsal at {script.site.name}", style: styles.heading, width: :fill)
    ui.label(wording.summary(tally), style: styles.of_verdict(tally.verdict()))
  })

  filter_banner(countdown, script, cameras)

  // This only gets the rows that the banner leaves.
  ui.column(height: :fill, () => progress(countdown, script, cameras))
}

fn progress(countdown: Countdown, script: Script, cameras: [Camera]) {
  names = short_names.of(cameras, :list)
  name_width = names.map(name => display_width(name)).max() else 0
  clock_face(countdown, script)
  ui.label("")
  chart.show(script, cameras, 0, countdown.time)
  ui.separator()
  ui.column(
    height: :at_most(6),
    () => for index, camera in cameras {
      current = countdown.current(script, index)
      camera_line(
        camera,
        names[index],
        name_width,
        current,
        script.timelines[index],
        countdown.time,
      )
    },
  )

  ui.separator()
  upcoming = countdown.upcoming(script)
  ui.with_size(
    (_, rows) => for cue in upcoming.first_items(rows) {
      wait = cue.start - countdown.time
      upcoming_line(cue, cameras[cue.camera], names[cue.camera], name_width, wait)
    }
  )
}

// This is at the top and wraps, so that neither a small terminal nor many names can cut it off.
fn filter_banner(countdown: Countdown, script: Script, cameras: [Camera]) {
  names = countdown.reminders(script).map(camera => cameras[camera].name)
  first = names.first() else return ui.label("")
  ui.text(
    "PUT THE FILTER BACK: {names.join(", ")}. Press Enter when it's on {first}.",
    style: banner,
    align: :center,
  )
}

// Returns the time to show, and what it's counting to or from.
fn reading(time: Seconds, site: Site) -> (Seconds, Str) {
  if time < 0 {
    (times.rounded_up(-time), "until the sun disappears")
  } else if time < site.totality {
    (times.rounded_up(site.totality - time), "of totality left")
  } else {
    (time - site.totality, "since the sun returned")
  }
}

fn clock_face(countdown: Countdown, script: Script) {
  (length, caption) = reading(countdown.time, script.site)
  style = if 0 <= countdown.time < script.site.totality { styles.shooting } else { styles.sunlight }
  state = if countdown.is_over(script) {
    "Rehearsal over"
  } else if countdown.is_paused {
    "PAUSED"
  } else {
    "Running at {countdown.speed()}×"
  }

  ui.canvas(height: :fixed(large_digits.height), (edit frame) => {
    column = large_digits.draw(edit frame, stopwatch_text(length), style) + 2
    frame.put(column, 0, "{stopwatch_text(length)} {caption}", styles.heading)
    frame.put(column, 2, times.clock_text(script.site.clock_at(countdown.time)), Style {})
    frame.put(column, 4, state, Style { bold: countdown.is_paused })
  })
}

fn camera_line(
  camera: Camera,
  name: Str,
  name_width: Size,
  current: Cue?,
  timeline: Timeline,
  time: Seconds,
) {
  (buffered, capacity) = (timeline.buffered_at(time), camera.body.buffer_frames())
  ui.row(gap: 1, () => {
    ui.label(name, width: :fixed(name_width))
    if current is some(cue) {
      style = if cue.action is :burst(_, _) { styles.marker } else { styles.filter }
      ui.label("● {activity(cue, camera, timeline, time)}", style: style, width: :fill)
    } else {
      ui.label(
        if buffered > 0 { "○ writing" } else { "○ ready" },
        style: styles.muted,
        width: :fill,
      )
    }

    ui.label(
      "buffer {buffered}/{capacity}",
      style: if buffered == capacity { styles.alarm } else { Style {} },
    )
    ui.label(
      "shot {timeline.taken_by(time)}/{timeline.shots.size}",
      align: :right,
      width: :fixed(14),
    )
  })
}

fn activity(cue: Cue, camera: Camera, timeline: Timeline, time: Seconds) -> Text {
  :burst(index, _) = cue.action else return wording.title(cue, camera)
  burst = camera.bursts[index]
  frame = timeline.shots[timeline.taken_by(time) - 1].frame
  "{burst.name}, {frame + 1} of {burst.frame_count()}, at {burst.exposure(frame)}"
}

fn upcoming_line(cue: Cue, camera: Camera, name: Str, name_width: Size, wait: Seconds) {
  style = Style { ..styles.of_cue(cue), reverse: wait <= warning_time }
  ui.row(gap: 1, style: style, () => {
    ui.label("in {stopwatch_text(times.rounded_up(wait))}", width: :fixed(10))
    ui.label(name, width: :fixed(name_width))
    ui.label(wording.title(cue, camera), width: :fixed(18))
    if cue.verdict() == :fails_here { ui.label(wording.status(cue), style: styles.alarm) }
    ui.label(wording.instruction(cue, camera), width: :fill)
  })
}
