// A slow model of the best that a camera can do with its bursts. It plays every order, a frame at a
// time, and shares none of the fit's search or timing.
import ./camera { Burst, Camera }
import ./light { due, lit_period }
import ./site { Site }
import ./times { Seconds }

data Frame { closes: Seconds, stored: Seconds }

// Returns the most bursts that any order takes, and the least lateness of those that take as many.
pub fn best(camera: Camera, site: Site) -> (Int, Seconds) {
  best_after([], camera.bursts.filter(burst => burst.is_required()), camera, site)
}

pub fn lateness(burst: Burst, camera: Camera, site: Site, finish: Seconds) -> Seconds {
  max(finish - due(burst, site) - burst.length(camera.body) - burst.may_wait, 0)
}

fn best_after(earlier: [Frame], waiting: [Burst], camera: Camera, site: Site) -> (Int, Seconds) {
  var most = 0, least: Seconds = 0
  for at, burst in waiting {
    frames = with_burst(earlier, burst, camera, site) else continue
    var others = copy waiting
    _ = others.remove(at)
    (others_taken, others_lateness) = best_after(frames, others, camera, site)
    taken = others_taken + 1
    total = others_lateness + lateness(burst, camera, site, frames[frames.size - 1].closes)
    if taken > most or taken == most and total < least { (most, least) = (taken, total) }
  }

  (most, least)
}

// A burst, and the most lateness that it may have.
pub data Demand { burst: Burst, most_late: Seconds = 0 }

// Returns whether some order meets all of the demands.
pub fn can_meet(demands: [Demand], camera: Camera, site: Site) -> Bool {
  frames = demands.sum(demand => demand.burst.exposures.size * demand.burst.repeats)
  frames <= camera.body.card_frames() and can_meet_after([], demands, camera, site)
}

fn can_meet_after(earlier: [Frame], waiting: [Demand], camera: Camera, site: Site) -> Bool {
  // One that's too late if it goes next would be too late at any place after that.
  var choices = List<List<Frame>>()
  for Demand { burst, most_late } in waiting {
    frames = with_burst(earlier, burst, camera, site) else return false
    if lateness(burst, camera, site, frames[frames.size - 1].closes) > most_late { return false }
    choices.push(frames)
  }

  for at, frames in choices {
    var others = copy waiting
    _ = others.remove(at)
    if can_meet_after(frames, others, camera, site) { return true }
  }

  waiting.is_empty()
}

// Returns when each frame of each of the camera's bursts closes, if they're taken in this order.
pub fn closing_times(order: [Size], camera: Camera, site: Site) -> List<List<Seconds>>? {
  var frames = List<Frame>(), times = List.filled(camera.bursts.size, List<Seconds>())
  for index in order {
    first = frames.size
    frames = try with_burst(frames, camera.bursts[index], camera, site)
    times[index] = frames[first..].map(frame => frame.closes)
  }

  times
}

// Returns whether a burst could go ahead of others and finish sooner, with no other shot any later.
pub fn has_needless_wait(order: [Size], camera: Camera, site: Site) -> Bool {
  present = closing_times(order, camera, site) else panic("the order works")
  for from, index in order {
    for to in 0..from {
      var moved = copy order
      moved.insert(to, moved.remove(from))
      times = closing_times(moved, camera, site) else continue
      if times[index].last() != present[index].last() and is_no_later(times, present) {
        return true
      }
    }
  }

  false
}

pub fn is_no_later(times: [List<Seconds>], others: [List<Seconds>]) -> Bool {
  for index, frames in times {
    for frame, closes in frames {
      if closes > others[index][frame] { return false }
    }
  }

  true
}

// Returns none if the burst would outlast its light, or overfill the card.
fn with_burst(earlier: [Frame], burst: Burst, camera: Camera, site: Site) -> List<Frame>? {
  body = camera.body
  lit = try lit_period(burst, camera.filter, site)
  var frames = copy earlier
  for _ in 0..burst.repeats {
    for exposure in burst.exposures {
      var opens = max(due(burst, site), lit.start)
      if frames.last() is some(last) { opens = max(opens, last.closes + body.frame_gap) }
      if frames.get(frames.size - body.buffer_frames()) is some(oldest) {
        opens = max(opens, oldest.stored)
      }

      closes = opens + exposure.length()
      stored = max(closes, frames.last()?.stored else closes) + body.write_time()
      frames.push(Frame { closes, stored })
      if closes > lit.end or frames.size > body.card_frames() { return none }
    }
  }

  frames
}
