// What became of each burst at a site, and why.
import ./any_order
import ./burst_times { planned_end, widest_job }
import ./camera { Amount, Body, Burst, Camera }
import ./fit_rules { fills_the_buffer, is_fitted, may_displace }
import ./light { due }
import ./ordering { Draft }
import ./precedence { comes_first }
import ./required_fit
import ./site { Site }
import ./timeline { Job, Slot }
import ./times { Seconds }
import ./timing

pub type Obstacle =
  | overlap(other_burst: Size)
  | buffer_full
  | card_full
  | outside_totality
  | filter_on
  | filter_off
  | no_filter

// How much later than planned a burst finishes, and the main reason.
pub data Delay { length: Seconds, cause: Obstacle }

// `not_found` means that the search stopped short, so some order may have a place for the burst.
pub type Certainty = impossible | not_found

pub type Outcome =
  | on_time(Slot)
  // It's held up, but no more than it may be.
  | waits(Slot, Delay)
  // It's required, and so it's taken even though it can't be on time.
  | late(Slot, Delay)
  | dropped(Obstacle)
  // It's required, and has no place even without the optional bursts.
  | blocked(Obstacle, Certainty)

pub fn Outcome.slot(self) -> Slot? {
  match self {
    :on_time(slot) | :waits(slot, _) | :late(slot, _) => slot
    :dropped(_) | :blocked(_, _) => none
  }
}

// Says what became of one of the camera's bursts. `draft` is the camera's fit to this site.
pub fn outcome_of(index: Size, draft: Draft, camera: Camera, site: Site) -> Outcome {
  proved require is_fitted(draft, camera, site)
  spec wish = camera.bursts[index]
  claim if wish.is_required() { result is not :dropped(_) } else { result is not :blocked(_, _) }
  claim (result.slot() is none) == every slot in draft.layout.slots { slot.job.burst != index }
  claim if result.slot() is some(slot) {
    draft.layout.slots.has(slot)
      and slot.job.burst == index
      and (result is :late(_, _)) == (slot.closes > planned_end(wish, camera, site) + wish.may_wait)
  }

  // The status gives the time by which the burst's last shot misses its planned end.
  claim if result.slot() is some(slot) {
    delay = slot.closes - planned_end(wish, camera, site)
    match result {
      :waits(_, held) | :late(_, held) => held.length == delay and delay != 0
      else => delay == 0
    }
  }

  // A burst that's left out only blames the buffer if some frame would have to wait for room.
  claim if result is :dropped(:buffer_full) | :blocked(:buffer_full, _) {
    any order: List<Job> { fills_the_buffer(order, index, draft.jobs, camera) }
  }

  burst = camera.bursts[index]
  place = draft.layout.slots.find_where(slot => slot.job.burst == index) else {
    obstacle = why_left_out(index, draft, camera, site)
    if not burst.is_required() { return :dropped(obstacle) }
    return :blocked(obstacle, certainty(index, camera, site))
  }

  slot = draft.layout.slots[place]
  length = slot.closes - planned_end(burst, camera, site)
  if length == 0 { return :on_time(slot) }
  delay = Delay { length, cause: why_delayed(place, length, draft, camera, site) }
  if length > burst.may_wait { :late(slot, delay) } else { :waits(slot, delay) }
}

// However many others there are, a burst that the camera can't take alone has no place.
fn certainty(index: Size, camera: Camera, site: Site) -> Certainty {
  if required_fit.is_exact(camera) { return :impossible }
  job = widest_job(camera, site, index) else return :impossible
  if Draft.of([job], camera.body, camera.bursts) is none { :impossible } else { :not_found }
}

// A delay can have three parts. This names the largest.
fn why_delayed(place: Size, delay: Seconds, draft: Draft, camera: Camera, site: Site) -> Obstacle {
  slot = draft.layout.slots[place]
  burst = camera.bursts[slot.job.burst]
  light_wait = slot.job.earliest - due(burst, site)
  camera_wait = delay - light_wait - slot.buffer_wait
  if camera_wait > max(light_wait, slot.buffer_wait) {
    :overlap(draft.layout.slots[place - 1].job.burst)
  } else if slot.buffer_wait > light_wait {
    :buffer_full
  } else {
    wrong_light(burst, camera, site)
  }
}

fn why_left_out(index: Size, draft: Draft, camera: Camera, site: Site) -> Obstacle {
  proved require is_fitted(draft, camera, site) and not draft.has_burst(index)
  claim if result is :buffer_full {
    any order: List<Job> { fills_the_buffer(order, index, draft.jobs, camera) }
  }

  burst = camera.bursts[index]
  job = widest_job(camera, site, index) else return :no_filter
  if job.earliest + burst.length(camera.body) > job.deadline {
    return wrong_light(burst, camera, site)
  }

  // What's worse has only had the room that this one couldn't use, so it's not to blame.
  rivals = draft.jobs.filter(other => comes_first(other.burst, index, camera))
  frames = rivals.sum(other => camera.bursts[other.burst].frame_count()) + burst.frame_count()
  if frames > camera.body.card_frames() { return :card_full }

  proof timing.fewer_jobs_take_no_longer(
    draft.jobs,
    other => may_displace(other.burst, index, camera),
    camera.body,
    unhindered(camera.body),
    camera.bursts,
  )

  if is_stopped_by_buffer(job, rivals, camera) { return :buffer_full }

  end = job.earliest + burst.length(camera.body)
  rival_slots = draft.layout.slots.filter(slot => rivals.has(slot.job))
  nearest = rival_slots.max_by(slot => shared_time(slot, job.earliest, end))
    else panic("a burst that fits alone is only left out for others")
  :overlap(nearest.job.burst)
}

// How much of the period the slot takes up. This is negative if they're apart.
fn shared_time(slot: Slot, start: Seconds, end: Seconds) -> Seconds {
  min(slot.closes, end) - max(slot.opens, start)
}

// Returns whether the job would fit among the others if the buffer never filled, but not as it is.
fn is_stopped_by_buffer(job: Job, others: [Job], camera: Camera) -> Bool {
  proved require timing.works(others, unhindered(camera.body), camera.bursts)
  proved require (others + [job]).all_distinct(each => each.burst)
  proved require timing.total_frames(others + [job], camera.bursts) <= camera.body.card_frames()
  claim if result {
    any order: List<Job> { fills_the_buffer(order, job.burst, others, camera) }
  }

  quick = unhindered(camera.body)
  draft = Draft.of_working(copy others, quick, camera.bursts)
  order = draft.adding_in_any_order(job, camera.bursts)?.jobs else return false

  // That search may only have found what the fit's missed, so the real buffer has to stop it too.
  if Draft.of(order, camera.body, camera.bursts) is not none { return false }
  proof timing.only_waits_for_room_cost_time(order, camera.body, quick, camera.bursts)
  any_order.find(order, camera.body, camera.bursts) is none
}

// The same shutter, with a buffer that never holds it up. A frame of the least size that a body can
// have is written in a millisecond, which is no longer than any exposure, so the card keeps up.
// Nor does the card hold fewer of them.
fn unhindered(body: Body) -> Body {
  claim result.frame_gap == body.frame_gap and result.card_frames() >= body.card_frames()
  claim result.write_time() == 0.001 and result.buffer_frames() >= 2

  (least, most) = (Amount(0.001), Amount(1_000_000))
  Body { ..body, frame_mb: least, buffer_mb: most, write_mb_per_second: most }
}

// Says what's wrong with the light, for a burst that can't have it for all of its planned time.
fn wrong_light(burst: Burst, camera: Camera, site: Site) -> Obstacle {
  match burst.light {
    :filter_on => :filter_off
    :filter_off => :filter_on
    :totality => {
      is_inside = due(burst, site) >= 0 and planned_end(burst, camera, site) <= site.totality
      if is_inside { :filter_on } else { :outside_totality }
    }
  }
}
