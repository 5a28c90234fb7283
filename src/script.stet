// The script for one site: everything that all the cameras do there, in order of time.
part proofs/script

import ./burst_times
import ./camera { Burst, Camera, Filter }
import ./clash { Change }
import ./fit_rules { is_fitted }
import ./fitting
import ./light { FilterFault, Period }
import ./ordering { Draft }
import ./outcome { Outcome, outcome_of }
import ./site { Site }
import ./timeline { Shot, Timeline, is_whole }
import ./times { Seconds }

pub type Action =
  | burst(index: Size, Outcome)
  | remove_filter(FilterFault?)
  | replace_filter(FilterFault?)

// A row of the script. A burst that isn't taken has the times that were planned for it.
pub data Cue {
  camera: Size,
  start: Seconds,
  end: Seconds,
  action: Action,
  // For a filter change, another camera whose filter the same person has to change meanwhile.
  clash: Size? = none,
}

pub fn Cue.is_scheduled(self) -> Bool {
  claim result == (@action is not :burst(_, outcome) or outcome.slot() is not none)

  @action is not :burst(_, :dropped(_) | :blocked(_, _))
}

// Returns whether it's for putting a filter back, and has begun by this time.
pub fn Cue.is_due_reminder(self, time: Seconds) -> Bool {
  @action is :replace_filter(_) and @start <= time
}

// Returns whether both are the same burst or filter change, perhaps at different sites.
pub fn Cue.is_same_step(self, other: Cue) -> Bool {
  @camera == other.camera and match (@action, other.action) {
    (:burst(one, _), :burst(another, _)) => one == another
    (:remove_filter(_), :remove_filter(_)) | (:replace_filter(_), :replace_filter(_)) => true
    else => false
  }
}

// `trimmed` means that only optional bursts were lost.
pub type Verdict = keeps_up | trimmed | fails_here

pub fn Cue.verdict(self) -> Verdict {
  if @clash is not none { return :fails_here }
  match @action {
    :burst(_, :on_time(_) | :waits(_, _)) => :keeps_up
    :burst(_, :dropped(_)) => :trimmed
    :burst(_, :late(_, _) | :blocked(_, _)) => :fails_here
    :remove_filter(fault) | :replace_filter(fault) => if fault is none {
      :keeps_up
    } else {
      :fails_here
    }
  }
}

// `timelines` has one for each camera.
pub data Script { site: Site, cues: List<Cue>, timelines: List<Timeline> }

spec fn has_reminder(cues: [Cue], at: Size, camera: Camera, site: Site) -> Bool {
  filter = camera.filter else return true
  any cue in cues {
    cue.camera == at
      and cue.action is :replace_filter(_)
      and cue.start == light.replacement(filter, site).start
  }
}

spec fn has_removal(cues: [Cue], at: Size, camera: Camera) -> Bool {
  camera.filter is none or any cue in cues { cue.camera == at and cue.action is :remove_filter(_) }
}

spec fn is_row_for(cue: Cue, at: Size, index: Size, burst: Burst) -> Bool {
  cue.camera == at
    and cue.action is :burst(listed, outcome)
    and listed == index
    and not (burst.is_required() and outcome is :dropped(_))
}

spec fn lists_bursts(cues: [Cue], at: Size, camera: Camera) -> Bool {
  every index, burst in camera.bursts {
    any cue in cues { is_row_for(cue, at, index, burst) }
  }
}

// A burst's row begins and ends with its shots, which are its frames in order, each taken once.
// A row that says that it isn't taken has no shots.
spec fn has_its_shots(cue: Cue, shots: [Shot], bursts: [Burst]) -> Bool {
  :burst(index, outcome) = cue.action else return true
  slot = outcome.slot() else return every shot in shots { shot.job.burst != index }
  slot.job.burst == index
    and is_whole(slot, shots, bursts)
    and (cue.start, cue.end) == (slot.opens, slot.closes)
    and every at, shot in shots { (shot.job.burst == index) == slot.covers(at, bursts) }
}

// A row's status is the one that its times call for.
spec fn has_true_status(cue: Cue, camera: Camera, site: Site) -> Bool {
  :burst(index, outcome) = cue.action else return true
  burst = camera.bursts.get(index) else return false
  moment = site.time_of(burst.anchor) + burst.offset
  delay = cue.end - moment - burst.planned_length(camera.body)
  match outcome {
    :on_time(_) => cue.start == moment and delay == 0
    :waits(_, held) => cue.start >= moment and held.length == delay and 0 < delay <= burst.may_wait
    :late(_, held) => cue.start >= moment
      and held.length == delay
      and delay > burst.may_wait
      and burst.is_required()
    :dropped(_) => cue.start == moment and delay == 0 and not burst.is_required()
    :blocked(_, _) => cue.start == moment and delay == 0 and burst.is_required()
  }
}

// A filter's row has the times that the shots keep clear of, and warns of any fault in them.
spec fn is_true_of_filter(cue: Cue, camera: Camera, site: Site) -> Bool {
  match cue.action {
    :burst(_, _) => true
    :remove_filter(fault) => camera.filter is some(filter)
      and (cue.start, cue.end) == (filter.off_at, filter.off_at + filter.change_time)
      and (fault is none) == (-filter.bare_sun_limit <= cue.start and cue.end <= 0)
    :replace_filter(fault) => camera.filter is some(filter)
      and cue.start == max(site.totality + filter.on_at, filter.off_at + filter.change_time)
      and cue.end == cue.start + filter.change_time
      and (fault is none) == (cue.end <= site.totality + filter.bare_sun_limit)
  }
}

spec fn is_true_row(cue: Cue, timeline: Timeline, camera: Camera, site: Site) -> Bool {
  has_its_shots(cue, timeline.shots, camera.bursts)
    and has_true_status(cue, camera, site)
    and is_true_of_filter(cue, camera, site)
}

// Who has their hands on a filter during this row, if anyone has.
spec fn person_at(cue: Cue, cameras: [Camera]) -> Text? {
  if cue.action is :burst(_, _) { return none }
  filter = try (try cameras.get(cue.camera)).filter
  clash.person_for(filter)
}

// At some instant, these two rows have one person at two cameras.
spec fn needs_two_people(one: Cue, other: Cue, cameras: [Camera]) -> Bool {
  one.camera != other.camera
    and person_at(one, cameras) is not none
    and person_at(one, cameras) == person_at(other, cameras)
    and max(one.start, other.start) < min(one.end, other.end)
}

// A row names the camera whose clashing change starts first, and of those the one entered first.
spec fn names_its_clash(cue: Cue, cues: [Cue], cameras: [Camera]) -> Bool {
  opaque
  named = cue.clash else return every other in cues { not needs_two_people(cue, other, cameras) }
  any first in cues {
    first.camera == named and needs_two_people(cue, first, cameras) and every other in cues {
      if needs_two_people(cue, other, cameras) {
        first.start < other.start or first.start == other.start and named <= other.camera
      }
    }
  }
}

pub fn Script.new(cameras: [Camera], site: Site) -> Script {
  // Every filter has its reminder, at a time that the bursts have no say in.
  claim every at, camera in cameras { has_reminder(result.cues, at, camera, site) }

  // It has a row for taking it off too, so a fault in that can't go unreported.
  claim every at, camera in cameras { has_removal(result.cues, at, camera) }

  // Every burst has a row, and a required one's never says that it's dropped.
  claim every at, camera in cameras { lists_bursts(result.cues, at, camera) }

  // The shots are those that were fitted to this site.
  claim result.site == site and result.timelines.size == cameras.size
  claim every at, camera in cameras {
    result.timelines[at] == fitting.fit(camera, site).layout.timeline
  }

  // The photographer shoots from the rows, so each says just what its camera's timeline does.
  claim every cue in result.cues {
    cue.camera < cameras.size
      and is_true_row(cue, result.timelines[cue.camera], cameras[cue.camera], site)
  }

  // Nobody is asked to change two filters at once without both rows failing the site.
  claim every one in result.cues {
    every other in result.cues {
      if needs_two_people(one, other, cameras) { is_problem(one) }
    }
  }

  // No other row is said to clash, and each that is names the right camera.
  claim every cue in result.cues { names_its_clash(cue, result.cues, cameras) }

  claim every at in 1..result.cues.size { result.cues[at - 1].start <= result.cues[at].start }

  changes = clash.changes_at(site, cameras)
  var cues = List<Cue>(), timelines = List<Timeline>()
  for at, camera in cameras {
    // The cameras so far have their filters' rows, and a later one only adds cues.
    invariant every done in 0..at { has_reminder(cues, done, cameras[done], site) }
    invariant every done in 0..at { has_removal(cues, done, cameras[done]) }

    // The same goes for their bursts' rows.
    invariant every done in 0..at { lists_bursts(cues, done, cameras[done]) }
    invariant timelines.size == at
    invariant every cue in cues {
      cue.camera < at and is_true_row(cue, timelines[cue.camera], cameras[cue.camera], site)
    }

    invariant every cue in cues { is_checked_against(changes, cue, cameras) }

    if camera.filter is some(filter) {
      cues.push(removal_cue(at, filter, changes))
      cues.push(replacement_cue(at, filter, site, changes))
    }

    draft = fitting.fit(camera, site)

    // The rows rest on this claim of the fit's, and a new search doesn't find it without the step.
    prove is_fitted(draft, camera, site)
    cues.append(burst_cues(at, camera, draft, site))
    timelines.push(draft.layout.timeline)
  }

  cues.sort_by(cue => cue.start)
  proof rows_name_their_clashes(cues, changes, cameras, site)
  Script { site, cues, timelines }
}

fn removal_cue(camera: Size, filter: Filter, changes: [Change]) -> Cue {
  period = light.removal(filter)
  action = Action.remove_filter(light.removal_fault(filter))
  other = Change.new(camera, filter, period).first_clash(changes)
  Cue { camera, start: period.start, end: period.end, action, clash: other }
}

fn replacement_cue(camera: Size, filter: Filter, site: Site, changes: [Change]) -> Cue {
  claim result.camera == camera and result.action is :replace_filter(_)
  claim result.start == light.replacement(filter, site).start

  period = light.replacement(filter, site)
  action = Action.replace_filter(light.replacement_fault(filter, site))
  other = Change.new(camera, filter, period).first_clash(changes)
  Cue { camera, start: period.start, end: period.end, action, clash: other }
}

fn burst_cues(at: Size, camera: Camera, draft: Draft, site: Site) -> List<Cue> {
  proved require is_fitted(draft, camera, site)
  claim result.size == camera.bursts.size
  claim every cue in result {
    cue.camera == at and is_true_row(cue, draft.layout.timeline, camera, site)
  }

  claim every index, burst in camera.bursts { is_row_for(result[index], at, index, burst) }

  List.filled_by(camera.bursts.size, index => burst_cue(at, index, camera, draft, site))
}

fn burst_cue(at: Size, index: Size, camera: Camera, draft: Draft, site: Site) -> Cue {
  proved require is_fitted(draft, camera, site) and index < camera.bursts.size
  claim is_row_for(result, at, index, camera.bursts[index])
  claim has_its_shots(result, draft.layout.timeline.shots, camera.bursts)
  claim has_true_status(result, camera, site)

  burst = camera.bursts[index]
  outcome = outcome_of(index, draft, camera, site)
  (start, end) = if outcome.slot() is some(slot) {
    (slot.opens, slot.closes)
  } else {
    (light.due(burst, site), burst_times.planned_end(burst, camera, site))
  }

  Cue { camera: at, start, end, action: :burst(index, outcome) }
}

// A required burst that's blocked is still called out, so that it can't be forgotten.
pub fn Script.called_cues(self) -> List<Cue> {
  @cues.filter(cue => cue.action is not :burst(_, :dropped(_)))
}

pub fn Script.upcoming(self, time: Seconds) -> List<Cue> {
  @called_cues().filter(cue => cue.start > time)
}

// Returns what this camera is in the middle of.
pub fn Script.current(self, camera: Size, time: Seconds) -> Cue? {
  @cues.first_where(
    cue => cue.camera == camera and cue.is_scheduled() and cue.start <= time < cue.end
  )
}

// How one camera, or all of them, will do at a site.
pub data Tally { shots: Int, dropped: Int, problems: Int }

pub fn Tally.verdict(self) -> Verdict {
  if @problems > 0 { :fails_here } else if @dropped > 0 { :trimmed } else { :keeps_up }
}

// A required burst is late or blocked, or a filter change is at fault or in a clash.
spec fn is_problem(cue: Cue) -> Bool {
  cue.clash is not none
    or cue.action is :burst(_, :late(_, _) | :blocked(_, _))
      | :remove_filter(some(_))
      | :replace_filter(some(_))
}

spec fn is_loss(cue: Cue) -> Bool { is_problem(cue) or cue.action is :burst(_, :dropped(_)) }

pub fn Script.camera_tally(self, camera: Size) -> Tally {
  claim (result.verdict() == :fails_here)
    == any cue in @cues { cue.camera == camera and is_problem(cue) }
  claim (result.verdict() == :keeps_up)
    == every cue in @cues { cue.camera != camera or not is_loss(cue) }

  tally(@timelines[camera].shots.size, @cues.filter(cue => cue.camera == camera))
}

pub fn Script.total_tally(self) -> Tally {
  claim (result.verdict() == :fails_here) == any cue in @cues { is_problem(cue) }
  claim (result.verdict() == :keeps_up) == every cue in @cues { not is_loss(cue) }

  tally(@timelines.sum(timeline => timeline.shots.size), @cues)
}

fn tally(shots: Int, cues: [Cue]) -> Tally {
  Tally {
    shots,
    dropped: cues.count(cue => cue.verdict() == :trimmed),
    problems: cues.count(cue => cue.verdict() == :fails_here),
  }
}
