// Finds the filter changes that would have one person at two cameras at once.
import unicode
import ./camera { Camera, Filter }
import ./light { Period }
import ./site { Site }

// Taking one filter off, or putting it back. Each spelling of a name gives the same `person`.
pub data Change { camera: Size, person: Text, period: Period }

pub fn Change.new(camera: Size, filter: Filter, period: Period) -> Change {
  key = unicode.name_key(filter.changed_by)
  Change { camera, person: if key == "me" { "" } else { key }, period }
}

// The photographer is a blank, or "me".
pub spec fn person_for(filter: Filter) -> Text {
  if unicode.name_key(filter.changed_by) == "me" { "" } else { unicode.name_key(filter.changed_by) }
}

// One change may begin just as another ends.
fn Change.clashes_with(self, other: Change) -> Bool {
  @camera != other.camera
    and @period.start < other.period.end
    and other.period.start < @period.end
    and @person == other.person
}

// Of several changes that clash, the first to start is named, and then the first that was entered.
pub spec fn Change.should_name(self, camera: Size?, changes: [Change]) -> Bool {
  named = camera else return every other in changes { not @clashes_with(other) }
  any first in changes {
    first.camera == named and @clashes_with(first) and every other in changes {
      if @clashes_with(other) {
        first.period.start < other.period.start
          or first.period.start == other.period.start and named <= other.camera
      }
    }
  }
}

// Returns the camera of a change that clashes with this one.
pub fn Change.first_clash(self, changes: [Change]) -> Size? {
  claim @should_name(result, changes)

  changes
    .filter(other => @clashes_with(other))
    .min_by(other => (other.period.start, other.camera))?.camera
}

pub spec fn Change.is_planned(self, site: Site, cameras: [Camera]) -> Bool {
  filter = cameras.get(@camera)?.filter else return false
  @person == person_for(filter)
    and (@period == light.removal(filter) or @period == light.replacement(filter, site))
}

pub spec fn has_both(changes: [Change], at: Size, camera: Camera, site: Site) -> Bool {
  filter = camera.filter else return true
  changes.any(change => change.camera == at and change.period == light.removal(filter))
    and changes.any(
      change => change.camera == at and change.period == light.replacement(filter, site)
    )
}

pub fn changes_at(site: Site, cameras: [Camera]) -> List<Change> {
  claim every change in result { change.is_planned(site, cameras) }
  claim every at, camera in cameras { has_both(result, at, camera, site) }

  var changes = List<Change>()
  for at, camera in cameras {
    filter = camera.filter else continue
    changes.push(Change.new(at, filter, light.removal(filter)))
    changes.push(Change.new(at, filter, light.replacement(filter, site)))
  }

  changes
}
