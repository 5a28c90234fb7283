// A rehearsal of one site's script. It uses no ports, so the caller says how much time has passed.
import ./script { Script }
import ./times { Seconds }

// The rehearsal starts this long before the first cue, and ends this long after the last.
const margin: Seconds = 10

// A skip lands this long before a cue.
const run_up: Seconds = 3

const speeds: [Int; 4] = [1, 2, 5, 10]

pub type Rehearsal {
  // The time in the script.
  pub readonly time: Seconds,
  pub readonly is_paused: Bool = false,
  speed_index: Size = 0,
  // The cameras whose filters the photographer has said are back on.
  pub readonly confirmed: List<Size> = [],
}

pub fn Rehearsal.new(script: Script) -> Rehearsal {
  claim result.confirmed.is_empty()

  Rehearsal { time: start_time(script) }
}

fn start_time(script: Script) -> Seconds {
  min(script.called_cues().map(cue => cue.start).min() else 0, 0) - margin
}

// It waits for totality and for all the cues that are called, a blocked one as it was planned.
fn end_time(script: Script) -> Seconds {
  spec last_end = result - margin
  claim last_end >= script.site.totality
    and every cue in script.cues { cue.action is :burst(_, :dropped(_)) or cue.end <= last_end }

  claim last_end == script.site.totality or any cue in script.cues {
    cue.action is not :burst(_, :dropped(_)) and cue.end == last_end
  }

  // A rehearsal doesn't end before a filter is back on.
  claim every cue in script.cues {
    if cue.action is :replace_filter(_) { cue.end < result }
  }

  max(script.called_cues().map(cue => cue.end).max() else 0, script.site.totality) + margin
}

pub fn Rehearsal.speed(self) -> Int { speeds[@speed_index] }

pub fn Rehearsal.next_speed(edit self) {
  claim @confirmed == old @confirmed

  @speed_index = (@speed_index + 1) % speeds.size
}

pub fn Rehearsal.toggle_pause(edit self) {
  claim @confirmed == old @confirmed

  @is_paused = not @is_paused
}

pub fn Rehearsal.is_over(self, script: Script) -> Bool { @time >= end_time(script) }

// Returns whether a cue began in that time.
pub fn Rehearsal.advance(edit self, passed_ms: Int, script: Script) -> Bool {
  claim @confirmed == old @confirmed

  // The bell rings for every filter's reminder that the time passes.
  claim every cue in script.cues {
    if cue.action is :replace_filter(_) and old @time < cue.start <= @time { result }
  }

  if @is_paused { return false }
  before = @time
  @time = min(before + Seconds.units(passed_ms * @speed()), end_time(script))
  script.called_cues().any(cue => before < cue.start <= @time)
}

pub fn Rehearsal.skip_forward(edit self, script: Script) {
  claim @confirmed == old @confirmed

  next = script.called_cues().first_where(cue => cue.start - run_up > @time)?.start
  @time = if next is some(start) { start - run_up } else { end_time(script) }
}

// Goes back to the last cue that has begun. A filter that's off again has to be confirmed again.
pub fn Rehearsal.skip_back(edit self, script: Script) {
  claim every camera in @confirmed {
    (old @confirmed).has(camera) and is_due(camera, script, @time)
  }

  previous = script.called_cues().last_where(cue => cue.start <= @time)?.start
  time = if previous is some(start) { start - run_up } else { start_time(script) }
  @time = time
  @confirmed.retain(
    camera => script.cues.any(cue => cue.camera == camera and cue.is_due_reminder(time))
  )
}

spec fn is_due(camera: Size, script: Script, time: Seconds) -> Bool {
  any cue in script.cues {
    cue.camera == camera and cue.action is :replace_filter(_) and cue.start <= time
  }
}

// Returns the cameras whose filters should be going back on. A reminder stays until it's confirmed,
// even if the rehearsal skipped over it or has ended.
pub fn Rehearsal.reminders(self, script: Script) -> List<Size> {
  claim every cue in script.cues {
    if cue.action is :replace_filter(_) and cue.start <= @time {
      result.has(cue.camera) or @confirmed.has(cue.camera)
    }
  }

  script.cues
    .filter(cue => cue.is_due_reminder(@time) and not @confirmed.has(cue.camera))
    .map(cue => cue.camera)
}

// Confirms the reminder that has waited longest.
pub fn Rehearsal.confirm_filter(edit self, script: Script) {
  // One key confirms no more than one filter, and never before it's due.
  claim @confirmed == old @confirmed
    or @confirmed.last() is some(camera)
      and @confirmed == old @confirmed + [camera]
      and is_due(camera, script, @time)

  // If any filter is waiting, it confirms one that was.
  claim every cue in script.cues {
    if cue.action is :replace_filter(_)
        and cue.start <= @time
        and not (old @confirmed).has(cue.camera) {
      any camera in @confirmed { not (old @confirmed).has(camera) }
    }
  }

  if @reminders(script).first() is some(camera) { @confirmed.push(camera) }
}
