// All that the photographer has entered, and the script that it gives at each site.
import json { Json }
import ./camera { Burst, Camera }
import ./script { Script }
import ./site { Site }

pub data Plan { sites: List<Site> = [], cameras: List<Camera> = [] }

pub Plan is Json { is_saved = true }

// Something in a plan, by its position.
pub type Item = site(Size) | camera(Size) | burst(camera: Size, index: Size)

// Each of these `put` methods replaces what's at `place`, or adds to the end if that's none.
pub fn Plan.put_site(edit self, place: Size?, take site: Site) -> Item {
  claim @cameras == old @cameras

  if place is some(index) { @sites[index] = site } else { @sites.push(site) }
  :site(place else @sites.size - 1)
}

// A camera that's replaced hands on its bursts.
pub fn Plan.put_camera(edit self, place: Size?, take camera: Camera) -> Item {
  claim every index, earlier in old @cameras { @cameras[index].bursts == earlier.bursts }

  if place is some(index) {
    swap(edit camera.bursts, edit @cameras[index].bursts)
    @cameras[index] = camera
  } else {
    @cameras.push(camera)
  }

  :camera(place else @cameras.size - 1)
}

// A burst that moves to another camera goes to the end of that camera's list.
pub fn Plan.put_burst(edit self, place: (Size, Size)?, camera: Size, take burst: Burst) -> Item {
  if place is some((old_camera, index)) {
    if old_camera == camera {
      @cameras[camera].bursts[index] = burst
      return :burst(camera, index)
    }

    @remove(:burst(old_camera, index))
  }

  @cameras[camera].bursts.push(burst)
  :burst(camera, @cameras[camera].bursts.size - 1)
}

pub fn Plan.remove(edit self, item: Item) {
  match item {
    :site(index) => _ = @sites.remove(index)
    :camera(index) => _ = @cameras.remove(index)
    :burst(camera, index) => _ = @cameras[camera].bursts.remove(index)
  }
}

// It can't be edited, so its scripts are never out of date.
pub type FittedPlan { pub readonly plan: Plan, pub readonly scripts: List<Script> }
  claim @scripts.size == @plan.sites.size
  claim every at, site in @plan.sites { @scripts[at] == Script.new(@plan.cameras, site) }

pub fn FittedPlan.new(take plan: Plan) -> FittedPlan {
  scripts = plan.sites.map(site => Script.new(plan.cameras, site))
  FittedPlan { plan, scripts }
}
