// A draft of one camera's order, and three ways to add a job to it: in the same order, with one
// move, or in any order. Each tries the one before it first, and costs more. They only propose
// orders, and `lay_out` decides whether each works.
import ./any_order
import ./camera { Body, Burst }
import ./timeline { Job, Layout, lay_out }
import ./times { Seconds }
import ./timing

part proofs/ordering

// How many other bursts the search tries moving to make room for one. Without a limit, a refit of
// a few hundred bursts that may all wait takes minutes.
const most_neighbors = 8

// The jobs that have been accepted so far, in the order that they're taken.
pub data Draft { jobs: List<Job>, layout: Layout }

pub fn Draft.empty(body: Body) -> Draft { Draft { jobs: [], layout: Layout.empty(body) } }

pub fn Draft.body(self) -> read Body { @layout.timeline.body }

// Returns none if the jobs can't be taken in this order.
pub fn Draft.of(take jobs: List<Job>, body: Body, bursts: [Burst]) -> Draft? {
  layout = try lay_out(body, bursts, jobs)
  Draft { jobs, layout }
}

// Returns none if no order is found in which the jobs can be taken.
pub fn Draft.of_any_order(jobs: [Job], body: Body, bursts: [Burst]) -> Draft? {
  claim if result is some(draft) {
    draft.body() == body and draft.is_sound(bursts) and is_permutation(draft.jobs, jobs)
  }

  Draft.of_working(try any_order.find(jobs, body, bursts), body, bursts)
}

// Lays out an order that its caller has proved to work.
pub fn Draft.of_working(take jobs: List<Job>, body: Body, bursts: [Burst]) -> Draft {
  proved require timing.works(jobs, body, bursts)
  claim result.jobs == jobs and result.body() == body and result.is_sound(bursts)

  draft = Draft.of(jobs, body, bursts)

  // So no plan can reach the `never`.
  prove draft is not none
  draft else never
}

// The layout has all of the jobs' shots, each as soon as it can be taken.
pub spec fn Draft.is_sound(self, bursts: [Burst]) -> Bool {
  @layout.carries_out(@jobs, bursts)
    and timing.works(@jobs, @body(), bursts)
    and @layout.timeline.shots.size == timing.total_frames(@jobs, bursts)
    and every at, slot in @layout.slots {
      slot.closes == timing.finish(@jobs[..at + 1], @body(), bursts)
    }
}

pub spec fn Draft.has_burst(self, index: Size) -> Bool {
  any job in @jobs { job.burst == index }
}

pub spec fn Draft.has_no_repeats(self) -> Bool { @jobs.all_distinct(job => job.burst) }

// This draft is for the same body. It has the earlier one's jobs and the added one, and no others.
pub spec fn Draft.extends(self, earlier: Draft, added: Job) -> Bool {
  @body() == earlier.body()
    and is_permutation(@jobs, earlier.jobs + [added])
    and @jobs.has(added)
    and (every job in earlier.jobs { @jobs.has(job) })
    and every job in @jobs { job == added or earlier.jobs.has(job) }
}

// Returns a draft with this job too, or none if no place between the others works.
fn Draft.adding_in_same_order(self, job: Job, bursts: [Burst]) -> Draft? {
  claim if result is some(next) { next.is_sound(bursts) and next.extends(self, job) }

  claim if @is_sound(bursts) and result is none {
    not timing.has_place_for(job, @jobs, @body(), bursts)
  }

  places = @places_for(job, bursts)
  for tried, place in places {
    invariant every other in places[..tried] { not works_at(other, job, @jobs, @body(), bursts) }

    var jobs = copy @jobs
    jobs.insert(place, job)
    if Draft.of(jobs, @body(), bursts) is some(next) { return next }
  }

  none
}

// If the present order has no place for the job, this tries moving each of a few that are in its
// way, one at a time.
pub fn Draft.adding_with_one_move(self, job: Job, bursts: [Burst]) -> Draft? {
  claim if result is some(next) { next.is_sound(bursts) and next.extends(self, job) }

  claim if result is some(next) and @has_no_repeats() and not @has_burst(job.burst) {
    next.has_no_repeats()
  }

  // It only gives up if no place in the present order works.
  claim if @is_sound(bursts) and result is none {
    not timing.has_place_for(job, @jobs, @body(), bursts)
  }

  if not @has_card_room(bursts[job.burst]) { return none }
  if @adding_in_same_order(job, bursts) is some(next) { return next }

  for at in @neighbors(job) {
    other = @jobs[at]
    rest = @removing(at, bursts) else continue
    with_job = rest.adding_in_same_order(job, bursts) else continue
    if with_job.adding_in_same_order(other, bursts) is some(next) { return next }
  }

  none
}

// If one move isn't enough, this rearranges as many of the jobs as it has to, but may give up.
pub fn Draft.adding_in_any_order(self, job: Job, bursts: [Burst]) -> Draft? {
  claim if result is some(next) { next.is_sound(bursts) and next.extends(self, job) }

  claim if result is some(next) and @has_no_repeats() and not @has_burst(job.burst) {
    next.has_no_repeats()
  }

  claim if @is_sound(bursts) and result is none {
    not timing.has_place_for(job, @jobs, @body(), bursts)
  }

  if @adding_with_one_move(job, bursts) is some(next) { return next }
  var jobs = copy @jobs
  jobs.insert(@turn_of(job), job)
  Draft.of_any_order(jobs, @body(), bursts)
}

// Moves this job's deadline to the time at which it now finishes. No shot moves.
pub fn Draft.bring_deadline_forward(edit self, job: Job, bursts: [Burst]) {
  proved require @is_sound(bursts) and @jobs.has(job)
  claim @body() == (old self).body() and @is_sound(bursts)
  claim @jobs.size == (old @jobs).size
  claim every at, other in @jobs { other.burst == (old @jobs)[at].burst }
  claim every other in old @jobs { other == job or @jobs.has(other) }
  claim every other in @jobs {
    (old @jobs).has(other)
      or other.burst == job.burst
        and other.earliest == job.earliest
        and other.deadline <= job.deadline
  }

  at = @jobs.find(job) else panic("the job is in the draft")
  var jobs = copy @jobs
  jobs[at].deadline = @layout.slots[at].closes
  proof timing.deadlines_move_no_shot(@jobs, jobs, @body(), bursts)
  self = Draft.of_working(jobs, @body(), bursts)
}

fn Draft.has_card_room(self, burst: Burst) -> Bool {
  @layout.timeline.shots.size + burst.frame_count() <= @body().card_frames()
}

fn Draft.removing(self, at: Size, bursts: [Burst]) -> Draft? {
  claim if result is some(rest) { @extends(rest, @jobs[at]) }

  var jobs = copy @jobs
  _ = jobs.remove(at)
  Draft.of(jobs, @body(), bursts)
}

// Returns the positions of the nearest jobs that could be in this one's way.
fn Draft.neighbors(self, job: Job) -> List<Size> {
  slots = @layout.slots
  var near = List<Size>()
  for at, slot in slots {
    if slot.job.earliest < job.deadline and job.earliest < slot.job.deadline { near.push(at) }
  }

  near.sort_by(at => (slots[at].opens - job.earliest).abs())
  near.truncate(most_neighbors)
  near
}

// Returns the places that would have time for the job if the buffer never filled. It first tries
// waiting its turn, and only then going ahead of bursts that would have begun before it.
fn Draft.places_for(self, job: Job, bursts: [Burst]) -> List<Size> {
  spec is_ready = @is_sound(bursts)
  claim if is_ready {
    every place in 0..=@jobs.size {
      if works_at(place, job, @jobs, @body(), bursts) { result.has(place) }
    }
  }

  (slots, body) = (@layout.slots, @body())
  length = bursts[job.burst].length(body)
  var places = List<Size>()

  // Whatever comes before the place in hand has to close by this time, for the rest to fit.
  var close_by: Seconds? = none
  for place in reverse 0..slots.size + 1 {
    invariant if is_ready {
      if place >= slots.size {
        close_by is none
      } else {
        close_by is some(time) and time == last_close_before(@jobs[place..], body, bursts)
      }
    }

    invariant if is_ready {
      every other in place..=@jobs.size {
        if works_at(other, job, @jobs, body, bursts) { places.has(other) }
      }
    }

    proof if is_ready and works_at(place, job, @jobs, body, bursts) {
      working_place_has_time(place, job, @jobs, body, bursts)
    }

    if slots.get(place) is some(next) {
      latest_close = min(next.job.deadline, close_by else next.job.deadline)
      close_by = latest_close - bursts[next.job.burst].length(body) - body.frame_gap
    }

    free_at = slots.get(place - 1).map(previous => previous.closes + body.frame_gap)
    closes = max(job.earliest, free_at else job.earliest) + length
    if closes <= job.deadline and closes <= (close_by else closes) { places.push(place) }
  }

  turn = @turn_of(job)
  places.sorted_by(place => (place < turn, (place - turn).abs()))
}

// Returns the place after all the jobs that have begun by the time that this one may.
fn Draft.turn_of(self, job: Job) -> Size { @layout.slots.count(slot => slot.opens <= job.earliest) }
