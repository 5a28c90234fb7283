// What the screen says about a cue or a site.
import ./camera { Burst, Camera }
import ./light { FilterFault }
import ./outcome { Obstacle, Outcome }
import ./script { Cue, Script, Tally, Verdict }
import ./site { Anchor, Site }
import ./times { Seconds, clock_text, seconds_text, signed_text, stopwatch_text }

table obstacle_label(obstacle: Obstacle) -> Str {
  :overlap(_)       => "overlap"
  :buffer_full      => "buffer full"
  :card_full        => "card full"
  :outside_totality => "sun is out"
  :filter_on        => "filter on"
  :filter_off       => "filter off"
  :no_filter        => "no filter"
}

fn obstacle_reason(obstacle: Obstacle, camera: Camera) -> Text {
  match obstacle {
    :overlap(other) => "it overlaps {camera.bursts[other].name}"
    :buffer_full => "the buffer fills faster than the card is written"
    :card_full => "the card has no room for it"
    :outside_totality => "it falls outside totality here"
    :filter_on => "the filter isn't off for all of it"
    :filter_off => "the filter isn't on for all of it"
    :no_filter => "it needs a filter, and this camera has none"
  }
}

pub fn title(cue: Cue, camera: Camera) -> Str {
  match cue.action {
    :burst(index, _) => camera.bursts[index].name
    :remove_filter(_) => "FILTER OFF"
    :replace_filter(_) => "FILTER ON"
  }
}

// The moment that the cue is tied to, as in C3-5.
pub fn tie(cue: Cue, camera: Camera) -> Text {
  match cue.action {
    :burst(index, _) =>
      "{camera.bursts[index].anchor.label}{signed_text(camera.bursts[index].offset)}"
    :remove_filter(_) => "C2{signed_text(camera.filter?.off_at else panic("it has a filter"))}"
    :replace_filter(_) => "C3{signed_text(camera.filter?.on_at else panic("it has a filter"))}"
  }
}

pub fn priority(burst: Burst) -> Text {
  match burst.priority {
    :optional(value) => "{value}"
    :required => "req"
  }
}

// A few words for the table.
pub fn status(cue: Cue) -> Text {
  claim (result == "ok")
    == (cue.clash is none
      and cue.action is :burst(_, :on_time(_)) | :remove_filter(none) | :replace_filter(none))
  claim if cue.action is :remove_filter(none) | :replace_filter(none) {
    (result == "CLASH") == (cue.clash is not none)
  }

  claim if cue.action is :burst(_, :late(_, _)) { result.starts_with("LATE") }
  claim if cue.action is :burst(_, :dropped(_)) { result.starts_with("dropped") }
  claim if cue.action is :burst(_, :blocked(_, _)) { result.starts_with("BLOCKED") }

  match cue.action {
    :burst(_, :on_time(_)) | :remove_filter(none) | :replace_filter(none) => if cue.clash is none {
      "ok"
    } else {
      "CLASH"
    }
    :burst(_, :waits(_, delay)) => "+{seconds_text(delay.length)} {obstacle_label(delay.cause)}"
    :burst(_, :late(_, delay)) => "LATE: {obstacle_label(delay.cause)}"
    :burst(_, :dropped(obstacle)) => "dropped: {obstacle_label(obstacle)}"
    :burst(_, :blocked(obstacle, _)) => "BLOCKED: {obstacle_label(obstacle)}"
    :remove_filter(some(fault)) | :replace_filter(some(fault)) => fault_label(fault)
  }
}

fn fault_label(fault: FilterFault) -> Text {
  match fault {
    :too_early(by) => "{seconds_text(by)} TOO EARLY"
    :too_late(by) => "{seconds_text(by)} TOO LATE"
  }
}

// What the photographer has to do, in one line.
pub fn instruction(cue: Cue, camera: Camera) -> Text {
  work: Text = match cue.action {
    :burst(index, _) => {
      burst = camera.bursts[index]
      repeats = if burst.repeats > 1 { " ×{burst.repeats}" } else { "" }
      "{burst.exposures_text()}{repeats}"
    }
    :remove_filter(_) => "Take the solar filter off"
    :replace_filter(_) => "Put the solar filter back"
  }

  "{work} (takes {seconds_text(cue.end - cue.start)})"
}

// A sentence on what became of the cue, and why. It's none if a clash is all there is to tell.
pub fn explanation(cue: Cue, camera: Camera) -> Text? {
  match cue.action {
    :burst(_, outcome) => outcome_sentence(outcome, camera)
    :remove_filter(none) | :replace_filter(none) if cue.clash is not none => none
    :remove_filter(none) | :replace_filter(none) => "On time. No shot can move it."
    :remove_filter(some(:too_late(by))) => "It isn't off until {seconds_text(by)} into totality."
    :remove_filter(some(:too_early(by))) | :replace_filter(some(:too_early(by) | :too_late(by))) =>
      bare_sun_warning(by)
  }
}

pub fn clash_warning(other: Camera) -> Text {
  "Clashes with {other.name}: one person changes both."
}

fn bare_sun_warning(excess: Seconds) -> Text {
  "The camera faces the bare sun for {seconds_text(excess)} longer than its limit."
}

fn outcome_sentence(outcome: Outcome, camera: Camera) -> Text {
  match outcome {
    :on_time(_) => "On time."
    :waits(_, delay) =>
      "Waits {seconds_text(delay.length)}: {obstacle_reason(delay.cause, camera)}."
    :late(_, delay) => {
      "Required, so taken {seconds_text(delay.length)} late: {obstacle_reason(delay.cause, camera)}."
    }
    :dropped(obstacle) => "Dropped at this site: {obstacle_reason(obstacle, camera)}."
    :blocked(obstacle, :impossible) =>
      "Required, but can't be taken: {obstacle_reason(obstacle, camera)}."
    :blocked(obstacle, :not_found) =>
      "Required; no place was found: {obstacle_reason(obstacle, camera)}."
  }
}

// The site's three moments by its clock, and the length of its totality.
pub fn contacts(site: Site) -> Text {
  moments = Anchor.all.map(anchor => {
    "{anchor.label} {clock_text(site.clock_at(site.time_of(anchor)))}"
  })

  "{moments.join("   ")}   Totality {stopwatch_text(site.totality)}"
}

pub fn summary(tally: Tally) -> Text {
  var parts: List<Text> = [tally.shots.with_noun("shot", "shots")]
  if tally.dropped > 0 {
    parts.push("{tally.dropped.with_noun("burst", "bursts")} dropped")
  }

  if tally.problems > 0 { parts.push(tally.problems.with_noun("problem", "problems")) }
  "{verdict_label(tally.verdict())}: {parts.join(", ")}"
}

// Gives the worst of the cameras' verdicts, and names those that have it.
pub fn site_verdict(script: Script, cameras: [Camera]) -> Text {
  verdict = script.total_tally().verdict()
  if verdict == :keeps_up { return verdict_label(verdict) }

  var names = List<Str>()
  for index, camera in cameras {
    if script.camera_tally(index).verdict() == verdict { names.push(camera.name) }
  }

  "{verdict_label(verdict)}: {names.join(", ")}"
}

table verdict_label(verdict: Verdict) -> Str {
  :keeps_up   => "Keeps up"
  :trimmed    => "Trimmed"
  :fails_here => "FAILS"
}
