// Works out when a burst would finish, in a time that doesn't depend on how many frames it has.
// It's proved to give the times in timing.stet, as `timeline.lay_out` is, so a search can compare
// orders cheaply.
import ./camera { Body, Burst }
import ./timeline { Job }
import ./times { Seconds }
import ./timing { Progress }

// When the shutter may next open, and when the last frame will be on the card. That's all that
// matters to later shots, since the frames in the buffer are stored one writing time apart.
pub data Load { free_at: Seconds, written_at: Seconds }

pub fn Load.idle_at(time: Seconds) -> Load { Load { free_at: time, written_at: time } }

pub spec fn Load.progress(self) -> Progress {
  Progress { free_at: @free_at, written_at: @written_at }
}

fn Load.waiting_until(self, time: Seconds) -> Load {
  Load { free_at: max(@free_at, time), written_at: max(@written_at, time) }
}

// When the shutter closed on the last frame.
pub fn Load.closed_at(self, body: Body) -> Seconds { @free_at - body.frame_gap }

pub fn Load.is_no_later_than(self, other: Load) -> Bool {
  @free_at <= other.free_at and @written_at <= other.written_at
}

// The load that a burst leaves if it begins at 0, with the buffer empty, or with room for just
// one frame.
pub type Pace { from_empty: Load, from_full: Load, backlog: Seconds }

pub spec fn Pace.is_for(self, burst: Burst, body: Body) -> Bool {
  frames = burst.exposures.size * burst.repeats
  @backlog == body.write_time() * (body.buffer_frames() - 1)
    and @from_empty.progress() == from_backlog(0, frames, burst, body)
    and @from_full.progress() == from_backlog(@backlog, frames, burst, body)
}

spec fn from_backlog(backlog: Seconds, frames: Int, burst: Burst, body: Body) -> Progress {
  Progress { free_at: 0, written_at: backlog }.after_frames(frames, burst, body)
}

pub fn Pace.new(burst: Burst, body: Body) -> Pace {
  claim result.is_for(burst, body)

  Pace {
    from_empty: after_frames(Load.idle_at(0), burst, body),
    from_full: after_frames(Load { free_at: 0, written_at: backlog(body) }, burst, body),
    backlog: backlog(body),
  }
}

// Returns the load once the burst has been taken. Each of its frames is held up either by the
// shutter or by what was in the buffer, so it ends at the later of the times that those give.
pub fn Pace.after(self, before: Load) -> Load {
  claim every burst: Burst, body: Body {
    if @is_for(burst, body) {
      result.progress()
        == before.progress().after_frames(burst.exposures.size * burst.repeats, burst, body)
    }
  } by {
    two_starts_give_all(before.progress(), burst.exposures.size * burst.repeats, burst, body)
  }

  room_at = before.written_at - @backlog
  Load {
    free_at: max(before.free_at + @from_empty.free_at, room_at + @from_full.free_at),
    written_at: max(before.free_at + @from_empty.written_at, room_at + @from_full.written_at),
  }
}

// A job with its burst's pace. Every search puts these in order.
pub data PacedJob { job: Job, pace: Pace }

pub fn PacedJob.new(job: Job, body: Body, bursts: [Burst]) -> PacedJob {
  claim result.job == job and result.is_paced(body, bursts)

  PacedJob { job, pace: Pace(bursts[job.burst], body) }
}

pub spec fn PacedJob.is_paced(self, body: Body, bursts: [Burst]) -> Bool {
  bursts.get(@job.burst) is some(burst) and @pace.is_for(burst, body)
}

pub fn PacedJob.after(self, load: Load) -> Load { @pace.after(load.waiting_until(@job.earliest)) }

pub spec fn jobs_of(paced: [PacedJob]) -> [Job] { paced.map(each => each.job) }

pub spec fn are_paced(paced: [PacedJob], body: Body, bursts: [Burst]) -> Bool {
  every each in paced { each.is_paced(body, bursts) }
}

proof fn two_starts_give_all(before: Progress, frames: Int, burst: Burst, body: Body) {
  require frames >= 1

  spec most_left = body.write_time() * (body.buffer_frames() - 1)
  spec empty = from_backlog(0, frames, burst, body)
  spec full = from_backlog(most_left, frames, burst, body)
  spec room_at = before.written_at - most_left
  claim before.after_frames(frames, burst, body) == Progress {
    free_at: max(before.free_at + empty.free_at, room_at + full.free_at),
    written_at: max(before.free_at + empty.written_at, room_at + full.written_at),
  }

  if frames > 1 { two_starts_give_all(before, frames - 1, burst, body) }
}

// The buffer has room for a frame when there's no more than this much writing left to do.
fn backlog(body: Body) -> Seconds { body.write_time() * (body.buffer_frames() - 1) }

fn after_frames(before: Load, burst: Burst, body: Body) -> Load {
  claim result.progress() == before.progress().after_frames(burst.frame_count(), burst, body)

  write_time = body.write_time()
  most_left = backlog(body)
  var load = before
  for frame in 0..burst.frame_count() {
    invariant load.progress() == before.progress().after_frames(frame, burst, body)

    closes = max(load.free_at, load.written_at - most_left) + burst.exposure(frame).length()
    load = Load {
      free_at: closes + body.frame_gap,
      written_at: max(closes, load.written_at) + write_time,
    }
  }

  load
}
