// The filters' rows and the list of changes match, so a clash in one is a clash in the other.
part of script

spec fn change_in(cue: Cue, cameras: [Camera]) -> Change? {
  person = try person_at(cue, cameras)
  Change { camera: cue.camera, person, period: Period { start: cue.start, end: cue.end } }
}

spec fn is_checked_against(changes: [Change], cue: Cue, cameras: [Camera]) -> Bool {
  change = change_in(cue, cameras) else return cue.clash is none
  change.should_name(cue.clash, changes)
}

proof fn rows_name_their_clashes(cues: [Cue], changes: [Change], cameras: [Camera], site: Site) {
  require every change in changes { change.is_planned(site, cameras) }
  require every at, camera in cameras { clash.has_both(changes, at, camera, site) }
  require every at, camera in cameras {
    has_removal(cues, at, camera) and has_reminder(cues, at, camera, site)
  }

  require every cue in cues {
    cue.camera < cameras.size and is_true_of_filter(cue, cameras[cue.camera], site)
  }

  require every cue in cues { is_checked_against(changes, cue, cameras) }
  claim every cue in cues { names_its_clash(cue, cues, cameras) }

  prove every cue in cues {
    if change_in(cue, cameras) is some(change) { changes.has(change) and cue.start < cue.end }
  }

  prove every change in changes {
    any cue in cues { change_in(cue, cameras) == change }
  }
}
