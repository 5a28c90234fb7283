// What a countdown shows at one time in a script.
import extra/term_ui as ui
import extra/tui { Style, display_width }
import ./camera { Camera }
import ./chart
import ./large_digits
import ./script { Cue, Script }
import ./short_names
import ./site { Site }
import ./styles
import ./timeline { Timeline }
import ./times { Seconds, stopwatch_text }
import ./wording

// How often a countdown reads its clock.
pub const tick = 50ms

// Cues that are this close are emphasized.
const warning_time: Seconds = 3

const banner = Style { color: :red, bold: true, reverse: true }

pub table Kind | title: Str    | title_style: Style {
  rehearsal    | "◉ Rehearsal" | styles.heading
  live         | "▶ LIVE"      | Style { color: :green, bold: true, reverse: true }
}

pub data Dashboard {
  kind: Kind,
  // The time in the script.
  time: Seconds,
  // The cameras whose filters are due back on. Enter confirms the first.
  reminders: List<Size>,
  // This goes under the site's clock.
  state: Text,
  state_style: Style = Style {},
}

pub fn Dashboard.show(self, script: Script, cameras: [Camera]) {
  tally = script.total_tally()
  ui.row(gap: 2, () => {
    ui.label("{@kind.title} at {script.site.name}", style: @kind.title_style, width: :fill)
    ui.label(wording.summary(tally), style: styles.of_verdict(tally.verdict()))
  })

  @filter_banner(cameras)

  // This only gets the rows that the banner leaves.
  ui.column(height: :fill, () => @progress(script, cameras))
}

fn Dashboard.progress(self, script: Script, cameras: [Camera]) {
  names = short_names.of(cameras, :list)
  name_width = names.map(name => display_width(name)).max() else 0
  @clock_face(script)
  ui.label("")
  chart.show(script, cameras, 0, @time)
  ui.separator()
  ui.column(
    height: :at_most(6),
    () => for index, camera in cameras {
      current = script.current(index, @time)
      camera_line(camera, names[index], name_width, current, script.timelines[index], @time)
    },
  )

  ui.separator()
  upcoming = script.upcoming(@time)
  ui.with_size(
    (_, rows) => for cue in upcoming.first_items(rows) {
      wait = cue.start - @time
      upcoming_line(cue, cameras[cue.camera], names[cue.camera], name_width, wait)
    }
  )
}

// This is at the top and wraps, so that neither a small terminal nor many names can cut it off.
fn Dashboard.filter_banner(self, cameras: [Camera]) {
  names = @reminders.map(camera => cameras[camera].name)
  first = names.first() else return ui.label("")
  ui.text(
    "PUT THE FILTER BACK: {names.join(", ")}. Press Enter when it's on {first}.",
    style: banner,
    align: :center,
  )
}

// Returns the time to show, and what it's counting to or from.
fn reading(time: Seconds, site: Site) -> (Seconds, Str) {
  if time < 0 {
    (times.rounded_up(-time), "until the sun disappears")
  } else if time < site.totality {
    (times.rounded_up(site.totality - time), "of totality left")
  } else {
    (time - site.totality, "since the sun returned")
  }
}

fn Dashboard.clock_face(self, script: Script) {
  (length, caption) = reading(@time, script.site)
  style = if 0 <= @time < script.site.totality { styles.shooting } else { styles.sunlight }
  ui.canvas(height: :fixed(large_digits.height), (edit frame) => {
    column = large_digits.draw(edit frame, stopwatch_text(length), style) + 2
    frame.put(column, 0, "{stopwatch_text(length)} {caption}", styles.heading)
    frame.put(column, 2, times.clock_text(script.site.clock_at(@time)), Style {})
    frame.put(column, 4, @state, @state_style)
  })
}

fn camera_line(
  camera: Camera,
  name: Str,
  name_width: Size,
  current: Cue?,
  timeline: Timeline,
  time: Seconds,
) {
  (buffered, capacity) = (timeline.buffered_at(time), camera.body.buffer_frames())
  ui.row(gap: 1, () => {
    ui.label(name, width: :fixed(name_width))
    if current is some(cue) {
      style = if cue.action is :burst(_, _) { styles.marker } else { styles.filter }
      ui.label("● {activity(cue, camera, timeline, time)}", style: style, width: :fill)
    } else {
      ui.label(
        if buffered > 0 { "○ writing" } else { "○ ready" },
        style: styles.muted,
        width: :fill,
      )
    }

    ui.label(
      "buffer {buffered}/{capacity}",
      style: if buffered == capacity { styles.alarm } else { Style {} },
    )
    ui.label(
      "shot {timeline.taken_by(time)}/{timeline.shots.size}",
      align: :right,
      width: :fixed(14),
    )
  })
}

fn activity(cue: Cue, camera: Camera, timeline: Timeline, time: Seconds) -> Text {
  :burst(index, _) = cue.action else return wording.title(cue, camera)
  burst = camera.bursts[index]
  frame = timeline.shots[timeline.taken_by(time) - 1].frame
  "{burst.name}, {frame + 1} of {burst.frame_count()}, at {burst.exposure(frame)}"
}

fn upcoming_line(cue: Cue, camera: Camera, name: Str, name_width: Size, wait: Seconds) {
  style = Style { ..styles.of_cue(cue), reverse: wait <= warning_time }
  ui.row(gap: 1, style: style, () => {
    ui.label("in {stopwatch_text(times.rounded_up(wait))}", width: :fixed(10))
    ui.label(name, width: :fixed(name_width))
    ui.label(wording.title(cue, camera), width: :fixed(18))
    if cue.verdict() == :fails_here { ui.label(wording.status(cue), style: styles.alarm) }
    ui.label(wording.instruction(cue, camera), width: :fill)
  })
}
