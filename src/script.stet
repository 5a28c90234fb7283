// The script for one site: everything that all the cameras do there, in order of time.
import ./camera { Burst, Camera, Filter }
import ./fitting
import ./light { FilterFault }
import ./ordering { Draft }
import ./outcome { Outcome, outcome_of }
import ./site { Site }
import ./timeline { Timeline }
import ./times { Seconds }

pub type Action =
  | burst(index: Size, Outcome)
  | remove_filter(FilterFault?)
  | replace_filter(FilterFault?)

// A row of the script. A burst that isn't taken has the times that were planned for it.
pub data Cue { camera: Size, start: Seconds, end: Seconds, action: Action }

pub fn Cue.is_scheduled(self) -> Bool { @action is not :burst(_, :dropped(_) | :blocked(_, _)) }

// Returns whether both are the same burst or filter change, perhaps at different sites.
pub fn Cue.is_same_step(self, other: Cue) -> Bool {
  @camera == other.camera and match (@action, other.action) {
    (:burst(one, _), :burst(another, _)) => one == another
    (:remove_filter(_), :remove_filter(_)) | (:replace_filter(_), :replace_filter(_)) => true
    else => false
  }
}

// `trimmed` means that only optional bursts were lost.
pub type Verdict = keeps_up | trimmed | fails_here

pub fn Cue.verdict(self) -> Verdict {
  match @action {
    :burst(_, :on_time(_) | :waits(_, _)) => :keeps_up
    :burst(_, :dropped(_)) => :trimmed
    :burst(_, :late(_, _) | :blocked(_, _)) => :fails_here
    :remove_filter(fault) | :replace_filter(fault) => if fault is none {
      :keeps_up
    } else {
      :fails_here
    }
  }
}

// `timelines` has one for each camera.
pub data Script { site: Site, cues: List<Cue>, timelines: List<Timeline> }

spec fn has_reminder(cues: [Cue], at: Size, camera: Camera, site: Site) -> Bool {
  if camera.filter is some(filter) { cues.has(replacement_cue(at, filter, site)) } else { true }
}

spec fn is_row_for(cue: Cue, at: Size, index: Size, burst: Burst) -> Bool {
  cue.camera == at
    and cue.action is :burst(listed, outcome)
    and listed == index
    and not (burst.is_required() and outcome is :dropped(_))
}

spec fn lists_bursts(cues: [Cue], at: Size, camera: Camera) -> Bool {
  every index, burst in camera.bursts {
    any cue in cues { is_row_for(cue, at, index, burst) }
  }
}

pub fn Script.new(cameras: [Camera], site: Site) -> Script {
  // Every filter has its reminder, at a time that the bursts have no say in.
  claim every at, camera in cameras { has_reminder(result.cues, at, camera, site) }

  // Every burst has a row, and a required one's never says that it's dropped.
  claim every at, camera in cameras { lists_bursts(result.cues, at, camera) }

  // The shots are those that were fitted to this site.
  claim result.site == site and result.timelines.size == cameras.size
  claim every at, camera in cameras {
    result.timelines[at] == fitting.fit(camera, site).layout.timeline
  }

  var cues = List<Cue>(), timelines = List<Timeline>()
  for at, camera in cameras {
    // The cameras so far have their reminders and rows, and a later one only adds cues.
    invariant every done in 0..at { has_reminder(cues, done, cameras[done], site) }
    invariant every done in 0..at { lists_bursts(cues, done, cameras[done]) }
    invariant timelines.size == at

    if camera.filter is some(filter) {
      cues.push(removal_cue(at, filter))
      cues.push(replacement_cue(at, filter, site))
    }

    draft = fitting.fit(camera, site)
    cues.append(burst_cues(at, camera, draft, site))
    timelines.push(draft.layout.timeline)
  }

  cues.sort_by(cue => cue.start)
  Script { site, cues, timelines }
}

fn removal_cue(camera: Size, filter: Filter) -> Cue {
  period = light.removal(filter)
  action = Action.remove_filter(light.removal_fault(filter))
  Cue { camera, start: period.start, end: period.end, action }
}

fn replacement_cue(camera: Size, filter: Filter, site: Site) -> Cue {
  claim result.camera == camera and result.action is :replace_filter(_)
  claim result.start == light.replacement(filter, site).start

  period = light.replacement(filter, site)
  action = Action.replace_filter(light.replacement_fault(filter, site))
  Cue { camera, start: period.start, end: period.end, action }
}

fn burst_cues(at: Size, camera: Camera, draft: Draft, site: Site) -> List<Cue> {
  claim result.size == camera.bursts.size
  claim every index, burst in camera.bursts { is_row_for(result[index], at, index, burst) }

  List.filled_by(camera.bursts.size, index => {
    burst = camera.bursts[index]
    outcome = outcome_of(index, draft, camera, site)
    (start, end) = if outcome.slot() is some(slot) {
      (slot.opens, slot.closes)
    } else {
      (light.due(burst, site), fitting.planned_end(burst, camera, site))
    }

    Cue { camera: at, start, end, action: :burst(index, outcome) }
  })
}

// How one camera, or all of them, will do at a site.
pub data Tally { shots: Int, dropped: Int, problems: Int }

pub fn Tally.verdict(self) -> Verdict {
  if @problems > 0 { :fails_here } else if @dropped > 0 { :trimmed } else { :keeps_up }
}

pub fn Script.camera_tally(self, camera: Size) -> Tally {
  tally(@timelines[camera].shots.size, @cues.filter(cue => cue.camera == camera))
}

pub fn Script.total_tally(self) -> Tally {
  tally(@timelines.sum(timeline => timeline.shots.size), @cues)
}

fn tally(shots: Int, cues: [Cue]) -> Tally {
  Tally {
    shots,
    dropped: cues.count(cue => cue.verdict() == :trimmed),
    problems: cues.count(cue => cue.verdict() == :fails_here),
  }
}
