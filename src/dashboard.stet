// What a rehearsal or a live run shows at one time in a script.
import extra/term_ui as ui
import extra/tui { Style, display_width }
import ./camera { Camera }
import ./chart
import ./large_digits
import ./script { Cue, Script }
import ./short_names
import ./site { Site }
import ./styles
import ./summaries
import ./timeline { Timeline }
import ./times { Seconds, stopwatch_text }
import ./wording

// How often a rehearsal or a live run reads its clock.
pub const tick = 50ms

// Cues that are this close are emphasized.
const warning_time: Seconds = 3

// The columns between the large digits and the text beside them.
const face_gap = 2

// The least columns for how long there is until a cue.
const usual_wait_width = 10

const banner = Style { color: :red, bold: true, reverse: true }

pub table Kind | title: Str    | title_style: Style {
  rehearsal    | "◉ Rehearsal" | styles.heading
  live         | "▶ LIVE"      | Style { color: :green, bold: true, reverse: true }
}

fn Kind.length_text(self, length: Seconds) -> Text {
  match self {
    :rehearsal => stopwatch_text(length)
    :live => times.long_stopwatch_text(length)
  }
}

// The digits get narrower to fit in `room` columns. Returns none if they still don't.
fn dot_width_for(digits: Str, room: Int) -> Size? {
  [large_digits.square_dot, 1].first_where(dot => large_digits.width(digits, dot) <= room)
}

pub data Dashboard {
  kind: Kind,
  // The time in the script.
  time: Seconds,
  // The cameras whose filters are due back on. Enter confirms the first.
  reminders: List<Size>,
  // This goes under the site's clock.
  state: Text,
  state_style: Style = Style {},
}

pub fn Dashboard.show(self, script: Script, cameras: [Camera]) {
  ui.row(gap: 2, () => {
    ui.label("{@kind.title} at {script.site.name}", style: @kind.title_style, width: :fill)
    summaries.show(script.total_tally())
  })

  @filter_banner(cameras)

  // This only gets the rows that the banner leaves.
  ui.column(height: :fill, () => @progress(script, cameras))
}

fn Dashboard.progress(self, script: Script, cameras: [Camera]) {
  names = short_names.of(cameras, :list)
  name_width = names.map(name => display_width(name)).max() else 0
  @clock_face(script)
  ui.label("")
  chart.show(script, cameras, 0, @time)
  ui.separator()
  ui.column(
    height: :at_most(6),
    () => for index, camera in cameras {
      current = script.current(index, @time)
      camera_line(camera, names[index], name_width, current, script.timelines[index], @time)
    },
  )

  ui.separator()
  ui.with_size(
    (_, rows) => @upcoming_lines(
      script.upcoming(@time).first_items(rows),
      cameras,
      names,
      name_width,
    )
  )
}

// This is at the top and wraps, so that neither a small terminal nor many names can cut it off.
fn Dashboard.filter_banner(self, cameras: [Camera]) {
  names = @reminders.map(camera => cameras[camera].name)
  first = names.first() else return ui.label("")
  ui.text(
    "PUT THE FILTER BACK: {names.join(", ")}. Press Enter when it's on {first}.",
    style: banner,
    align: :center,
  )
}

// Returns the time to show, and what it's counting to or from.
fn reading(time: Seconds, site: Site) -> (Seconds, Str) {
  if time < 0 {
    (times.rounded_up(-time), "until the sun disappears")
  } else if time < site.totality {
    (times.rounded_up(site.totality - time), "of totality left")
  } else {
    (time - site.totality, "since the sun returned")
  }
}

fn Dashboard.clock_face(self, script: Script) {
  (length, caption) = reading(@time, script.site)
  style = if 0 <= @time < script.site.totality { styles.shooting } else { styles.sunlight }
  digits = @kind.length_text(length)
  heading = "{digits} {caption}"
  ui.canvas(height: :fixed(large_digits.height), (edit frame) => {
    var column = face_gap
    if dot_width_for(digits, frame.columns - face_gap - heading.size) is some(dot_width) {
      large_digits.draw(edit frame, digits, dot_width, style)
      column += large_digits.width(digits, dot_width)
    }

    frame.put(column, 0, heading, styles.heading)
    frame.put(column, 2, times.clock_text(script.site.clock_at(@time)), Style {})
    frame.put(column, 4, @state, @state_style)
  })
}

fn camera_line(
  camera: Camera,
  name: Str,
  name_width: Size,
  current: Cue?,
  timeline: Timeline,
  time: Seconds,
) {
  (buffered, capacity) = (timeline.buffered_at(time), camera.body.buffer_frames())
  ui.row(gap: 1, () => {
    ui.label(name, width: :fixed(name_width))
    if current is some(cue) {
      style = if cue.action is :burst(_, _) { styles.marker } else { styles.filter }
      ui.label("● {activity(cue, camera, timeline, time)}", style: style, width: :fill)
    } else {
      ui.label(
        if buffered > 0 { "○ writing" } else { "○ ready" },
        style: styles.muted,
        width: :fill,
      )
    }

    ui.label(
      "buffer {buffered}/{capacity}",
      style: if buffered == capacity { styles.alarm } else { Style {} },
    )
    ui.label(
      "shot {timeline.taken_by(time)}/{timeline.shots.size}",
      align: :right,
      width: :fixed(14),
    )
  })
}

fn activity(cue: Cue, camera: Camera, timeline: Timeline, time: Seconds) -> Text {
  :burst(index, _) = cue.action else return wording.title(cue, camera)
  burst = camera.bursts[index]
  frame = timeline.shots[timeline.taken_by(time) - 1].frame
  "{burst.name}, {frame + 1} of {burst.frame_count()}, at {burst.exposure(frame)}"
}

fn Dashboard.upcoming_lines(self, cues: [Cue], cameras: [Camera], names: [Text], name_width: Size) {
  waits = cues.map(cue => "in {@kind.length_text(times.rounded_up(cue.start - @time))}")
  longest = waits.map(wait => wait.size).max() else 0
  wait_width = max(longest, usual_wait_width)
  for at, cue in cues {
    camera = cameras[cue.camera]
    style = Style { ..styles.of_cue(cue), reverse: cue.start - @time <= warning_time }
    ui.row(gap: 1, style: style, () => {
      ui.label(waits[at], width: :fixed(wait_width))
      ui.label(names[cue.camera], width: :fixed(name_width))
      ui.label(wording.title(cue, camera), width: :fixed(18))
      if cue.verdict() == :fails_here { ui.label(wording.status(cue), style: styles.alarm) }
      ui.label(wording.instruction(cue, camera), width: :fill)
    })
  }
}
