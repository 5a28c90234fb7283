// Works out when a burst would finish, in a time that doesn't depend on how many frames it has.
// The times are those that `timeline.lay_out` gives, so a search can compare orders cheaply.
import ./camera { Body, Burst }
import ./times { Seconds }

// When the shutter may next open, and when the last frame will be on the card. That's all that
// matters to later shots, since the frames in the buffer are stored one writing time apart.
pub data Load { free_at: Seconds, written_at: Seconds }

pub fn Load.idle_at(time: Seconds) -> Load { Load { free_at: time, written_at: time } }

// The load that a burst leaves if it begins at 0, with the buffer empty, or with room for just
// one frame.
pub type Pace { from_empty: Load, from_full: Load, backlog: Seconds }

pub fn Pace.new(burst: Burst, body: Body) -> Pace {
  Pace {
    from_empty: after_frames(Load.idle_at(0), burst, body),
    from_full: after_frames(Load { free_at: 0, written_at: backlog(body) }, burst, body),
    backlog: backlog(body),
  }
}

// Returns the load once the burst has been taken. Each of its frames is held up either by the
// shutter or by what was in the buffer, so it ends at the later of the times that those give.
pub fn Pace.after(self, before: Load) -> Load {
  room_at = before.written_at - @backlog
  Load {
    free_at: max(before.free_at + @from_empty.free_at, room_at + @from_full.free_at),
    written_at: max(before.free_at + @from_empty.written_at, room_at + @from_full.written_at),
  }
}

// The buffer has room for a frame when there's no more than this much writing left to do.
fn backlog(body: Body) -> Seconds { body.write_time() * (body.buffer_frames() - 1) }

fn after_frames(before: Load, burst: Burst, body: Body) -> Load {
  write_time = body.write_time()
  most_left = backlog(body)
  var load = before
  for frame in 0..burst.frame_count() {
    closes = max(load.free_at, load.written_at - most_left) + burst.exposure(frame).length()
    load = Load {
      free_at: closes + body.frame_gap,
      written_at: max(closes, load.written_at) + write_time,
    }
  }

  load
}
