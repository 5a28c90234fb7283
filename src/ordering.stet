// Finds an order in which a camera can take one more burst. The search only proposes orders, and
// `lay_out` decides whether each works.
import ./camera { Body, Burst }
import ./timeline { Job, Layout, lay_out }

// The jobs that have been accepted so far, in the order that they're taken.
pub data Draft { jobs: List<Job>, layout: Layout }

pub fn Draft.empty(body: Body) -> Draft { Draft { jobs: [], layout: Layout.empty(body) } }

// Returns none if the jobs can't be taken in this order.
pub fn Draft.of(take jobs: List<Job>, body: Body, bursts: [Burst]) -> Draft? {
  layout = try lay_out(body, bursts, jobs)
  Draft { jobs, layout }
}

pub spec fn Draft.is_sound(self, bursts: [Burst]) -> Bool { @layout.carries_out(@jobs, bursts) }

// This draft has the earlier one's jobs and the added one, and no others.
pub spec fn Draft.extends(self, earlier: Draft, added: Job) -> Bool {
  @jobs.has(added)
    and (every job in earlier.jobs { @jobs.has(job) })
    and every job in @jobs { job == added or earlier.jobs.has(job) }
}

// Returns a draft with this job too, or none if no place is found for it.
//
// Trying every order would take too long. This tries each place in the present order, and then
// moving any one burst that's in the way.
pub fn Draft.adding(self, job: Job, body: Body, bursts: [Burst]) -> Draft? {
  claim if result is some(next) {
    next.layout.timeline.body == body and next.is_sound(bursts) and next.extends(self, job)
  }

  if not @has_card_room(bursts[job.burst], body) { return none }
  if @inserting(job, body, bursts) is some(next) { return next }

  for at, other in @jobs {
    if other.deadline <= job.earliest or job.deadline <= other.earliest { continue }
    rest = @removing(at, body, bursts) else continue
    with_job = rest.inserting(job, body, bursts) else continue
    if with_job.inserting(other, body, bursts) is some(next) { return next }
  }

  none
}

// Moves this job's deadline to the time at which it now finishes. No shot moves.
pub fn Draft.bring_deadline_forward(edit self, job: Job, body: Body, bursts: [Burst]) {
  proved require @is_sound(bursts)
  claim @layout.timeline.body == body and @is_sound(bursts)
  claim every other in @jobs {
    (old @jobs).has(other)
      or other.burst == job.burst
        and other.earliest == job.earliest
        and other.deadline <= job.deadline
  }

  at = @jobs.find(job) else panic("the job is in the draft")
  @jobs[at].deadline = @layout.slots[at].closes
  @layout = lay_out(body, bursts, @jobs) else panic("the same order gives the same times")
}

fn Draft.has_card_room(self, burst: Burst, body: Body) -> Bool {
  @layout.timeline.shots.size + burst.frame_count() <= body.card_frames()
}

fn Draft.removing(self, at: Size, body: Body, bursts: [Burst]) -> Draft? {
  claim if result is some(rest) { @extends(rest, @jobs[at]) }

  var jobs = copy @jobs
  _ = jobs.remove(at)
  Draft.of(jobs, body, bursts)
}

fn Draft.inserting(self, job: Job, body: Body, bursts: [Burst]) -> Draft? {
  claim if result is some(next) {
    next.layout.timeline.body == body and next.is_sound(bursts) and next.extends(self, job)
  }

  for place in @places_for(job, body, bursts) {
    var jobs = copy @jobs
    jobs.insert(place, job)
    if Draft.of(jobs, body, bursts) is some(next) { return next }
  }

  none
}

// Returns the places that are worth trying. The job first tries waiting its turn, and only then
// going ahead of bursts that would have begun before it.
fn Draft.places_for(self, job: Job, body: Body, bursts: [Burst]) -> List<Size> {
  slots = @layout.slots
  length = bursts[job.burst].length(body)
  turn = slots.count(slot => slot.opens <= job.earliest)
  var places = List<Size>()
  if job.earliest + length > job.deadline { return places }

  for place in turn..=slots.size {
    if place > 0 and slots[place - 1].closes + length > job.deadline { break }
    places.push(place)
  }

  for place in reverse 0..turn {
    if job.earliest + length > slots[place].job.deadline { break }
    places.push(place)
  }

  places
}
