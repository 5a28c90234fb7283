// When each of one camera's shots is taken, and when it reaches the card.
//
// A frame takes its place in the buffer as the shutter opens, and keeps it until it has been wholly
// written. Frames are written one at a time, in order.
import ./camera { Body, Burst }
import ./times { Seconds, long_ago }
import ./timing { Progress }

// A burst, by its position in the camera's list, and the times that all of it must fall between.
pub data Job { burst: Size, earliest: Seconds, deadline: Seconds }

pub data Shot { job: Job, frame: Size, opens: Seconds, closes: Seconds, stored: Seconds }

pub type Timeline { pub readonly body: Body, pub readonly shots: List<Shot> }
  // The camera has finished every earlier shot.
  claim every later, shot in @shots {
    shot.opens < shot.closes
      and every earlier in 0..later { @shots[earlier].closes + @body.frame_gap <= shot.opens }
  }

  // No frame is counted as stored before the camera has had time to write it, and those before it.
  claim every later, shot in @shots {
    shot.closes + @body.write_time() <= shot.stored
      and every earlier in 0..later { @shots[earlier].stored + @body.write_time() <= shot.stored }
  }

  // Any frame that's still in the buffer fits there along with all that have been taken since.
  claim every later, shot in @shots {
    every earlier in 0..later {
      if @shots[earlier].stored > shot.opens { later - earlier + 1 <= @body.buffer_frames() }
    }
  }

  claim @shots.size <= @body.card_frames()

  // The card is never idle while a frame waits, so those that wait are a writing time apart.
  claim if @shots.last() is some(last) {
    last.stored <= last.closes + @body.write_time() * min(@shots.size, @body.buffer_frames())
      and every at, shot in @shots {
        max(shot.stored, last.closes)
          == max(last.stored - @body.write_time() * (@shots.size - 1 - at), last.closes)
      }
  }

// The last shot tells all that matters to the next.
spec fn Timeline.progress(self) -> Progress {
  last = @shots.last() else return Progress { free_at: long_ago, written_at: long_ago }
  Progress { free_at: last.closes + @body.frame_gap, written_at: last.stored }
}

// Takes a shot as soon as the camera is free and has room. Returns how long it waited for room.
fn Timeline.shoot(edit self, job: Job, frame: Size, length: Seconds) -> Seconds {
  proved require length > 0 and @shots.size < @body.card_frames()
  claim @body == old @body
  claim @shots.size == (old @shots).size + 1 and @shots[..@shots.size - 1] == old @shots
  claim @shots.last() is some(shot)
    and (shot.job, shot.frame) == (job, frame)
    and shot.opens >= job.earliest
    and shot.closes == shot.opens + length
  claim @progress() == (old self).progress().waiting_until(job.earliest).after_frame(length, @body)

  previous = @shots.last()
  ready = if previous is some(last) {
    max(job.earliest, last.closes + @body.frame_gap)
  } else {
    job.earliest
  }

  // This frame takes over the place in the buffer of the one that's a whole buffer before it.
  displaced = @shots.size - @body.buffer_frames()
  opens = if displaced >= 0 { max(ready, @shots[displaced].stored) } else { ready }
  closes = opens + length
  write_starts = if previous is some(last) { max(closes, last.stored) } else { closes }
  @shots.push(Shot { job, frame, opens, closes, stored: write_starts + @body.write_time() })
  opens - ready
}

// Where a job landed. Its shots begin at `first_shot` in the timeline.
pub data Slot { job: Job, first_shot: Size, opens: Seconds, closes: Seconds, buffer_wait: Seconds }

pub data Layout { timeline: Timeline, slots: List<Slot> }

pub fn Layout.empty(body: Body) -> Layout {
  Layout { timeline: Timeline { body, shots: [] }, slots: [] }
}

// The shot has the exposure that was asked for, and keeps to its job's times.
pub spec fn keeps_to_job(shot: Shot, bursts: [Burst]) -> Bool {
  shot.job.burst < bursts.size
    and shot.job.earliest <= shot.opens
    and shot.closes <= shot.job.deadline
    and shot.closes == shot.opens + bursts[shot.job.burst].exposure(shot.frame).length()
}

// Every frame of the slot's burst is among the shots, and the slot's times are theirs.
pub spec fn is_whole(slot: Slot, shots: [Shot], bursts: [Burst]) -> Bool {
  if slot.job.burst >= bursts.size { return false }
  end = slot.first_shot + bursts[slot.job.burst].frame_count()
  slot.first_shot < end <= shots.size
    and slot.opens == shots[slot.first_shot].opens
    and slot.closes == shots[end - 1].closes
    and every at in slot.first_shot..end {
      shots[at].job == slot.job and shots[at].frame == at - slot.first_shot
    }
}

// This position in the timeline is one of the slot's frames.
pub spec fn Slot.covers(self, at: Int, bursts: [Burst]) -> Bool {
  @first_shot <= at < @first_shot + timing.frames_of(@job, bursts)
}

spec fn is_unhurried(slot: Slot, body: Body, bursts: [Burst]) -> Bool {
  burst = bursts.get(slot.job.burst) else return false
  slot.closes >= slot.opens + burst.planned_length(body)
}

// The layout has all the shots of these jobs, in their times, and no shots of any others.
pub spec fn Layout.carries_out(self, jobs: [Job], bursts: [Burst]) -> Bool {
  @slots.size == jobs.size
    and (every at, slot in @slots {
      slot.job == jobs[at]
        and is_whole(slot, @timeline.shots, bursts)
        and is_unhurried(slot, @timeline.body, bursts)
    })
    and (every at, shot in @timeline.shots {
      any slot in @slots { slot.job == shot.job and slot.covers(at, bursts) }
    })
    and every shot in @timeline.shots { jobs.has(shot.job) and keeps_to_job(shot, bursts) }
}

// Takes the jobs in the order given, each as early as it can. Returns none if one of them would
// miss its deadline, or the card would fill.
pub fn lay_out(body: Body, bursts: [Burst], jobs: [Job]) -> Layout? {
  claim if result is some(layout) {
    layout.timeline.body == body and layout.carries_out(jobs, bursts)
  }

  // No shot waits longer than it has to, so an order that works is never refused.
  claim (result is not none) == timing.works(jobs, body, bursts)
  claim if result is some(layout) {
    layout.timeline.shots.size == timing.total_frames(jobs, bursts)
      and every at, slot in layout.slots {
        slot.closes == timing.finish(jobs[..at + 1], body, bursts)
      }
  }

  var timeline = Timeline { body, shots: [] }, slots = List<Slot>()
  for done, job in jobs {
    invariant timeline.body == body and slots.size == done

    // The layout so far carries out the jobs so far, and a later burst only adds shots after it.
    invariant every at, slot in slots {
      slot.job == jobs[at]
        and is_whole(slot, timeline.shots, bursts)
        and is_unhurried(slot, body, bursts)
    }

    // No shot comes from anywhere else.
    invariant every at, shot in timeline.shots {
      any slot in slots { slot.job == shot.job and slot.covers(at, bursts) }
    }

    // Each of those shots keeps to its job.
    invariant every shot in timeline.shots { jobs.has(shot.job) and keeps_to_job(shot, bursts) }

    // The camera is just where timing.stet has it after those jobs.
    invariant timeline.progress() == timing.after(jobs[..done], body, bursts)
    invariant timeline.shots.size == timing.total_frames(jobs[..done], bursts)
    invariant every at, slot in slots {
      slot.closes == timing.finish(jobs[..at + 1], body, bursts)
        and slot.closes <= jobs[at].deadline
    }

    slots.push(try timeline.shoot_burst(job, bursts))
  }

  Layout { timeline, slots }
}

fn Timeline.shoot_burst(edit self, job: Job, bursts: [Burst]) -> Slot? {
  claim @body == old @body
  claim @shots.size >= (old @shots).size and @shots[..(old @shots).size] == old @shots
  claim if result is some(slot) {
    slot.job == job
      and slot.first_shot == (old @shots).size
      and is_whole(slot, @shots, bursts)
      and is_unhurried(slot, @body, bursts)
      and every at in (old @shots).size..@shots.size {
        @shots[at].job == job and keeps_to_job(@shots[at], bursts)
      }
  }

  spec frames = timing.frames_of(job, bursts)
  spec expected = (old self).progress().after_job(job, old @body, bursts)
  claim (result is not none)
    == ((old @shots).size + frames <= @body.card_frames()
      and expected.free_at - @body.frame_gap <= job.deadline)
  claim if result is some(slot) {
    @progress() == expected
      and @shots.size == (old @shots).size + frames
      and slot.closes == expected.free_at - @body.frame_gap
  }

  burst = bursts[job.burst]
  first_shot = @shots.size
  if burst.frame_count() > @body.card_frames() - first_shot { return none }

  spec start = @progress().waiting_until(job.earliest)
  var buffer_wait: Seconds = 0
  for frame in 0..burst.frame_count() {
    invariant @shots.size == first_shot + frame and @shots[..first_shot] == old @shots

    invariant if frame == 0 {
      @progress() == (old self).progress()
    } else {
      @progress() == start.after_frames(frame, burst, @body)
        and @progress().written_at >= job.earliest
    }

    invariant if frame > 0 {
      @progress().free_at >= @shots[first_shot].opens + burst.time_for(frame, @body)
    }

    buffer_wait += @shoot(job, frame, burst.exposure(frame).length())
    proof timing.more_frames_take_longer(start, frame + 1, frames, burst, @body)
    if @shots[first_shot + frame].closes > job.deadline { return none }
  }

  closes = @shots[@shots.size - 1].closes
  Slot { job, first_shot, opens: @shots[first_shot].opens, closes, buffer_wait }
}

// Returns how many frames are in the buffer at this time.
pub fn Timeline.buffered_at(self, time: Seconds) -> Int {
  @taken_by(time) - @shots.partition_point(shot => shot.stored <= time)
}

// Returns how many shots have begun by this time.
pub fn Timeline.taken_by(self, time: Seconds) -> Size {
  @shots.partition_point(shot => shot.opens <= time)
}

// Returns the shot whose shutter is open at this time.
pub fn Timeline.open_at(self, time: Seconds) -> Shot? {
  latest = try @shots.get(@taken_by(time) - 1)
  if time < latest.closes { latest } else { none }
}
