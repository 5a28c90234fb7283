// A strip for each camera, which shows when it's shooting and how full its buffer gets.
import extra/term_ui as ui
import extra/tui { Frame, Style }
import ./camera { Camera }
import ./script { Script }
import ./short_names { Place }
import ./site { Anchor }
import ./styles
import ./timeline { Timeline }
import ./times { Seconds }

// A space follows the name.
const name_width = Place.strip.width + 1
const most_strips = 4

// How much is shown on each side of totality.
const margin: Seconds = 25

const bars: [Str; 9] = [" ", "▁", "▂", "▃", "▄", "▅", "▆", "▇", "█"]

// Converts between times and the columns of a strip.
data Scale { span: Seconds, columns: Int } where span > 0 and columns > 0

fn Scale.column(self, time: Seconds) -> Int {
  ((time + margin).units * @columns).floor_div(@span.units)
}

// Returns the first time that falls in this column.
fn Scale.start_of(self, column: Int) -> Seconds {
  Seconds.units((column * @span.units).ceil_div(@columns)) - margin
}

// Marks the time `marker` on the axis. If there are many cameras, it shows those around `focus`.
pub fn show(script: Script, cameras: [Camera], focus: Size, marker: Seconds?) {
  first = focus - focus % most_strips
  count = min(most_strips, cameras.size - first)
  names = short_names.of(cameras, :strip)
  ui.canvas(height: :fixed(count + 1), (edit frame) => {
    if frame.columns <= name_width { return }
    scale = Scale { span: script.site.totality + margin * 2, columns: frame.columns - name_width }
    for row in 0..count {
      frame.put(0, row, names[first + row], styles.muted)
      draw_strip(edit frame, row, script.timelines[first + row], scale)
      draw_filter(edit frame, row, script, first + row, scale)
    }

    draw_axis(edit frame, count, script, scale)
    if marker is some(time) {
      put_at(edit frame, scale.column(time), count, "▲", styles.marker)
    }
  })
}

fn draw_strip(edit frame: Frame, row: Int, timeline: Timeline, scale: Scale) {
  capacity = timeline.body.buffer_frames()
  for column in 0..scale.columns {
    (from, to) = (scale.start_of(column), scale.start_of(column + 1))
    begun = timeline.shots[timeline.taken_by(from - 0.001)..timeline.taken_by(to - 0.001)]
    peak = max(
      timeline.buffered_at(from),
      begun.map(shot => timeline.buffered_at(shot.opens)).max() else 0,
    )
    is_shooting = not begun.is_empty() or timeline.open_at(from) is not none
    style = if not is_shooting {
      styles.muted
    } else if peak == capacity {
      styles.alarm
    } else {
      styles.shooting
    }

    put_at(edit frame, column, row, bars[(peak * 8).ceil_div(capacity)], style)
  }
}

fn draw_filter(edit frame: Frame, row: Int, script: Script, camera: Size, scale: Scale) {
  for cue in script.cues {
    if cue.camera == camera and cue.action is not :burst(_, _) {
      put_at(edit frame, scale.column(cue.start), row, "F", styles.filter)
    }
  }
}

fn draw_axis(edit frame: Frame, row: Int, script: Script, scale: Scale) {
  frame.put(0, row, "buffers", styles.muted)
  for column in 0..scale.columns {
    is_dark = scale.column(0) <= column <= scale.column(script.site.totality)
    put_at(
      edit frame,
      column,
      row,
      if is_dark { "━" } else { "┄" },
      if is_dark { Style {} } else { styles.sunlight },
    )
  }

  for anchor in Anchor.all {
    column = scale.column(script.site.time_of(anchor)) - anchor.label.size / 2
    put_at(edit frame, column, row, anchor.label, styles.heading)
  }
}

// What's before the strip's first column isn't drawn, so that it can't cover a name.
fn put_at(edit frame: Frame, column: Int, row: Int, text: Str, style: Style) {
  if column >= 0 { frame.put(name_width + column, row, text, style) }
}
