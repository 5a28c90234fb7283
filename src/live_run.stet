// A run of one site's script by the real clock. It uses no ports, so the caller reads the clock.
import ./script { Cue, Script }
import ./times { Seconds, day, half_day, hour }
import ./utc_offset { UtcOffset }

pub type LiveRun {
  // When totality begins on the run's day, by the site's clock, counted from 1970.
  pub readonly begins: Seconds,
  // The time in the script, when the clock was last read.
  pub readonly time: Seconds,
  // The cameras whose filters are due and not confirmed, with the longest waiting first.
  pub readonly reminders: List<Size>,
}

// Returns what a site's clock reads, counted from 1970.
pub fn site_clock(now: Moment, offset: UtcOffset) -> Seconds { Seconds.units(now.ms()) + offset }

spec fn is_reminder(cue: Cue) -> Bool { cue.action is :replace_filter(_) }

spec fn counts_past(cue: Cue, time: Seconds) -> Bool {
  match cue.action {
    :burst(_, :dropped(_)) => false
    :burst(_, :blocked(_, _)) => cue.start > time
    else => cue.end > time
  }
}

// When the script counts as over, in choosing a run's day.
fn over_at(script: Script) -> Seconds {
  claim script.site.totality <= result <= half_day

  // Short of that limit, it waits for each cue that counts, and for nothing else.
  claim every cue in script.cues { result == half_day or not counts_past(cue, result) }
  claim result == script.site.totality
    or any cue in script.cues { counts_past(cue, result - 0.001) }

  ends = script.called_cues().map(cue => if cue.is_scheduled() { cue.end } else { cue.start })
  min(max(ends.max() else 0, script.site.totality), half_day)
}

pub fn LiveRun.new(script: Script, now: Moment, offset: UtcOffset) -> LiveRun {
  // It's on the real clock, and totality begins at the site's time of day.
  claim (result.begins + result.time).units == now.ms() + offset.units
  claim (result.begins - script.site.begins).units % day.units == 0

  // That day's script isn't yet an hour over, and the one of the day before is.
  claim result.time < over_at(script) + hour <= result.time + day

  // Whatever the bursts are, one that starts in the ten hours before a C2 counts down to that C2.
  claim every wait: Seconds {
    if 0 <= wait <= hour * 10
        and (now.ms() + offset.units + wait.units - script.site.begins.units) % day.units == 0 {
      result.time == -wait
    }
  }

  // It starts with just the filters whose cues have passed.
  claim every cue in script.cues {
    if is_reminder(cue) and cue.start <= result.time { result.reminders.has(cue.camera) }
  }

  claim every camera in result.reminders {
    any cue in script.cues {
      cue.camera == camera and is_reminder(cue) and cue.start <= result.time
    }
  }

  clock = site_clock(now, offset)
  earliest = over_at(script) + hour - day
  time =
    earliest + Seconds.units((clock - script.site.begins - earliest).units.floor_mod(day.units))
  due = script.cues.filter(cue => cue.is_due_reminder(time))
  LiveRun { begins: clock - time, time, reminders: due.map(cue => cue.camera) }
}

// Takes the time from the clock, whichever way that has moved. Returns whether it passed a cue.
pub fn LiveRun.follow(edit self, script: Script, now: Moment, offset: UtcOffset) -> Bool {
  // It keeps to its day, and the time owes nothing to earlier readings, so it can't drift.
  claim @begins == old @begins and (@begins + @time).units == now.ms() + offset.units

  claim result == any cue in script.cues {
    cue.action is not :burst(_, :dropped(_)) and old @time < cue.start <= @time
  }

  // Time never clears a reminder, or takes away its turn.
  claim @reminders.size >= (old @reminders).size
  claim every at, camera in old @reminders { @reminders[at] == camera }

  // It adds just the filters whose cues it has passed, even if they were confirmed before.
  claim every cue in script.cues {
    if is_reminder(cue) and old @time < cue.start <= @time { @reminders.has(cue.camera) }
  }

  claim every camera in @reminders {
    (old @reminders).has(camera) or any cue in script.cues {
      cue.camera == camera and is_reminder(cue) and old @time < cue.start <= @time
    }
  }

  // No camera is left facing the sun unannounced, unless its filter was due and confirmed already.
  claim every cue in script.cues {
    if is_reminder(cue) and cue.start <= @time and not @reminders.has(cue.camera) {
      cue.start <= old @time and not (old @reminders).has(cue.camera)
    }
  }

  before = @time
  time = site_clock(now, offset) - @begins
  passed = script.called_cues().filter(cue => before < cue.start <= time)
  for cue in passed {
    if cue.action is :replace_filter(_) { @reminders.push_unique(cue.camera) }
  }

  @time = time
  not passed.is_empty()
}

pub fn LiveRun.confirm_filter(edit self) {
  claim @begins == old @begins and @time == old @time
  claim @reminders == if (old @reminders).is_empty() { [] } else { (old @reminders).without(0) }

  if not @reminders.is_empty() { _ = @reminders.remove(0) }
}
