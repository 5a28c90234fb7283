// All that the photographer has entered, and the script that it gives at each site.
import json { Json }
import ./camera { Burst, Camera }
import ./script { Script }
import ./site { Site }
import ./utc_offset { UtcOffset }

pub data Plan { sites: List<Site> = [], cameras: List<Camera> = [] }

pub Plan is Json { is_saved = true }

// Something in a plan, by its position.
pub type Item = site(Size) | camera(Size) | burst(camera: Size, index: Size)

// The plans have the same sites and cameras, but for the cameras' bursts.
spec fn Plan.has_same_setup(self, other: Plan) -> Bool {
  @sites == other.sites and @cameras.size == other.cameras.size and every at, camera in @cameras {
    Camera { ..other.cameras[at], bursts: camera.bursts } == camera
  }
}

// Each of these `put` methods replaces what's at `place`, or adds to the end if that's none.
// A site that's replaced hands on its offset.
pub fn Plan.put_site(edit self, place: Size?, take site: Site) -> Item {
  claim @cameras == old @cameras
  claim @sites
    == if place is some(index) {
      (old @sites).with_item_at(index, Site {
        ..old site,
        utc_offset: (old @sites)[index].utc_offset,
      })
    } else {
      old @sites + [old site]
    }

  if place is some(index) {
    @sites[index] = Site { ..site, utc_offset: @sites[index].utc_offset }
  } else {
    @sites.push(site)
  }

  :site(place else @sites.size - 1)
}

// A camera that's replaced hands on its bursts.
pub fn Plan.put_camera(edit self, place: Size?, take camera: Camera) -> Item {
  claim every index, earlier in old @cameras { @cameras[index].bursts == earlier.bursts }
  claim @sites == old @sites
  claim @cameras
    == if place is some(index) {
      (old @cameras).with_item_at(index, Camera {
        ..old camera,
        bursts: (old @cameras)[index].bursts,
      })
    } else {
      old @cameras + [old camera]
    }

  if place is some(index) {
    swap(edit camera.bursts, edit @cameras[index].bursts)
    @cameras[index] = camera
  } else {
    @cameras.push(camera)
  }

  :camera(place else @cameras.size - 1)
}

// A burst that moves to another camera goes to the end of that camera's list.
pub fn Plan.put_burst(edit self, place: (Size, Size)?, camera: Size, take burst: Burst) -> Item {
  claim @has_same_setup(old self)
  claim every at, earlier in old @cameras {
    @cameras[at].bursts == match place {
      some((from, index)) if at == from and at == camera =>
        earlier.bursts.with_item_at(index, old burst)
      some((from, index)) if at == from => earlier.bursts.without(index)
      else => if at == camera { earlier.bursts + [old burst] } else { earlier.bursts }
    }
  }

  if place is some((old_camera, index)) {
    if old_camera == camera {
      @cameras[camera].bursts[index] = burst
      return :burst(camera, index)
    }

    @remove(:burst(old_camera, index))
  }

  @cameras[camera].bursts.push(burst)
  :burst(camera, @cameras[camera].bursts.size - 1)
}

pub fn Plan.remove(edit self, item: Item) {
  claim match item {
    :site(index) => @sites == (old @sites).without(index) and @cameras == old @cameras
    :camera(index) => @cameras == (old @cameras).without(index) and @sites == old @sites
    :burst(camera, index) => @has_same_setup(old self) and every at, earlier in old @cameras {
      @cameras[at].bursts
        == if at == camera { earlier.bursts.without(index) } else { earlier.bursts }
    }
  }

  match item {
    :site(index) => _ = @sites.remove(index)
    :camera(index) => _ = @cameras.remove(index)
    :burst(camera, index) => _ = @cameras[camera].bursts.remove(index)
  }
}

// Its scripts are never out of date. They're fitted without the sites' offsets, which are all that
// can be edited here.
pub type FittedPlan { pub readonly plan: Plan, pub readonly scripts: List<Script> }
  claim @scripts.size == @plan.sites.size
  claim every at, site in @plan.sites {
    @scripts[at] == Script.new(@plan.cameras, site.without_offset())
  }

pub fn FittedPlan.new(take plan: Plan) -> FittedPlan {
  scripts = plan.sites.map(site => Script.new(plan.cameras, site.without_offset()))
  FittedPlan { plan, scripts }
}

// The plans are the same, but that this one has that offset at that site.
pub spec fn Plan.is_with_offset(self, earlier: Plan, index: Size, offset: UtcOffset) -> Bool {
  @cameras == earlier.cameras
    and index < earlier.sites.size
    and @sites
      == earlier.sites.with_item_at(index, Site { ..earlier.sites[index], utc_offset: offset })
}

// This doesn't refit, which could hold a live run up for seconds.
pub fn FittedPlan.set_offset(edit self, index: Size, offset: UtcOffset) {
  claim @plan.is_with_offset(old @plan, index, offset)
  claim @scripts == old @scripts

  @plan.sites[index].utc_offset = offset
}
