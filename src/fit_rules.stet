// The words that the fit's claims use. None of this runs.
import ./camera { Burst, Camera }
import ./light { is_lit, lit_period }
import ./ordering { Draft }
import ./site { Site }
import ./timeline { Job, Slot }
import ./times { Seconds }
import ./timing

// These times are tied to the burst's own moment at this site, and have the light that it needs.
pub spec fn suits(burst: Burst, camera: Camera, site: Site, from: Seconds, to: Seconds) -> Bool {
  moment = site.time_of(burst.anchor) + burst.offset
  from >= moment
    and (burst.is_required() or to <= moment + burst.length(camera.body) + burst.may_wait)
    and is_lit(burst.light, camera.filter, site, from, to)
}

// The job may begin as soon as its burst is due and has its light, and its times suit that burst.
pub spec fn is_fair(job: Job, camera: Camera, site: Site) -> Bool {
  burst = camera.bursts.get(job.burst) else return false
  lit = lit_period(burst, camera.filter, site) else return false
  suits(burst, camera, site, job.earliest, job.deadline)
    and job.earliest == max(lit.start, site.time_of(burst.anchor) + burst.offset)
    and job.deadline <= lit.end
}

pub spec fn is_fitted(draft: Draft, camera: Camera, site: Site) -> Bool {
  draft.body() == camera.body
    and draft.is_sound(camera.bursts)
    and draft.has_no_repeats()
    and every job in draft.jobs { is_fair(job, camera, site) }
}

pub spec fn late_after(index: Size, camera: Camera, site: Site) -> Seconds {
  burst = camera.bursts.get(index) else return 0
  site.time_of(burst.anchor) + burst.offset + burst.planned_length(camera.body) + burst.may_wait
}

// The job has all the time that its burst may be given: from its own moment until its light is
// gone, or for an optional one, until its wait is over.
pub spec fn has_all_its_time(job: Job, camera: Camera, site: Site) -> Bool {
  burst = camera.bursts.get(job.burst) else return false
  lit = lit_period(burst, camera.filter, site) else return false
  job.earliest == max(lit.start, site.time_of(burst.anchor) + burst.offset)
    and job.deadline
      == if burst.priority is :required {
        lit.end
      } else {
        min(lit.end, late_after(job.burst, camera, site))
      }
}

// The job may be held up for as long as its burst may wait, while its light lasts.
pub spec fn has_its_wait(job: Job, camera: Camera, site: Site) -> Bool {
  burst = camera.bursts.get(job.burst) else return false
  lit = lit_period(burst, camera.filter, site) else return false
  job.deadline >= min(lit.end, late_after(job.burst, camera, site))
}

// The first burst is required, or more valued than the other, or valued the same and entered first.
pub spec fn may_displace(one: Size, other: Size, camera: Camera) -> Bool {
  match (camera.bursts.get(one)?.priority, camera.bursts.get(other)?.priority) {
    (some(:required), _) => true
    (some(:optional(value)), some(:optional(other_value))) =>
      value > other_value or value == other_value and one < other
    else => false
  }
}

// These jobs may all displace this one, and they work in this order, which has no place for it.
pub spec fn shuts_out(others: [Job], job: Job, camera: Camera) -> Bool {
  others.all_distinct(other => other.burst)
    and (every other in others { may_displace(other.burst, job.burst, camera) })
    and timing.works(others, camera.body, camera.bursts)
    and not timing.has_place_for(job, others, camera.body, camera.bursts)
}

// The burst is taken, or it has no light, or some of those that are taken shut it out.
pub spec fn had_its_chance(index: Size, taken: [Job], camera: Camera, site: Site) -> Bool {
  (any job in taken { job.burst == index }) or every job: Job {
    if job.burst == index and has_all_its_time(job, camera, site) {
      any others: List<Job> {
        shuts_out(others, job, camera) and every other in others { taken.has(other) }
      }
    }
  }
}

// The job is for a required burst, from its own moment until its light is gone.
pub spec fn has_all_its_light(job: Job, camera: Camera, site: Site) -> Bool {
  has_all_its_time(job, camera, site) and camera.bursts[job.burst].priority is :required
}

// These are different required bursts, and the camera can take them in this order, late or not.
pub spec fn is_a_way(jobs: [Job], camera: Camera, site: Site) -> Bool {
  jobs.all_distinct(job => job.burst)
    and (every job in jobs { has_all_its_light(job, camera, site) })
    and timing.works(jobs, camera.body, camera.bursts)
}

pub spec fn has_every_required(jobs: [Job], camera: Camera) -> Bool {
  every index, burst in camera.bursts {
    if burst.priority is :required {
      any job in jobs { job.burst == index }
    }
  }
}

pub spec fn total_lateness(jobs: [Job], camera: Camera, site: Site) -> Seconds {
  last = jobs.last() else return 0
  closes = timing.finish(jobs, camera.body, camera.bursts)
  total_lateness(jobs[..jobs.size - 1], camera, site)
    + max(closes - late_after(last.burst, camera, site), 0)
}

// The jobs are more than the rival's, or as many with no more lateness.
pub spec fn stands_up_to(jobs: [Job], rival: [Job], camera: Camera, site: Site) -> Bool {
  jobs.size > rival.size
    or jobs.size == rival.size
      and total_lateness(jobs, camera, site) <= total_lateness(rival, camera, site)
}

// Both slots are for the same burst. The first keeps to the other's times, and is within its wait
// or no later than the other.
pub spec fn is_no_worse(slot: Slot, other: Slot, camera: Camera, site: Site) -> Bool {
  burst = camera.bursts.get(other.job.burst) else return false
  moment = site.time_of(burst.anchor) + burst.offset
  slot.job.burst == other.job.burst
    and other.job.earliest <= slot.opens
    and slot.closes <= other.job.deadline
    and slot.closes <= max(other.closes, moment + burst.length(camera.body) + burst.may_wait)
}

// The order has this burst and some that are taken. A frame of it waits for room, and it fails.
pub spec fn fills_the_buffer(order: [Job], index: Size, taken: [Job], camera: Camera) -> Bool {
  order.all_distinct(job => job.burst)
    and (any job in order { job.burst == index })
    and (every job in order { job.burst == index or taken.has(job) })
    and timing.waits_for_room(order, camera.body, camera.bursts)
    and not timing.works(order, camera.body, camera.bursts)
}
