// Which burst has the better right to the camera, and the orders in which the fit tries them.
import ./burst_times { allowed_end }
import ./camera { Camera }
import ./fit_rules { may_displace }
import ./site { Site }

// A required burst comes before any other, even another that's required. Of optional ones, the more
// valued comes first, and then the one that was entered first.
pub fn comes_first(one: Size, other: Size, camera: Camera) -> Bool {
  claim result == may_displace(one, other, camera)

  (first, second) = (camera.bursts[one], camera.bursts[other])
  first.is_required()
    or first.rank() > second.rank()
    or first.rank() == second.rank() and one < other
}

// The one that would be late soonest comes first.
pub fn required_by_urgency(camera: Camera, site: Site) -> List<Size> {
  claim result.all_distinct(index => index)
  claim every index in result {
    index < camera.bursts.size and camera.bursts[index].is_required()
  }

  claim every index, burst in camera.bursts {
    if burst.is_required() { result.has(index) }
  }

  positions(camera)
    .filter(index => camera.bursts[index].is_required())
    .sorted_by(index => allowed_end(camera.bursts[index], camera, site))
}

pub fn optional_best_first(camera: Camera) -> List<Size> {
  claim result.all_distinct(index => index)
  claim every index in result {
    index < camera.bursts.size and not camera.bursts[index].is_required()
  }

  claim every index, burst in camera.bursts { burst.is_required() or result.has(index) }
  claim every later, index in result {
    every earlier in 0..later { may_displace(result[earlier], index, camera) }
  }

  var optional = positions(camera).filter(index => not camera.bursts[index].is_required())
  optional.sort_with((one, other) => comes_first(one, other, camera))
  optional
}

fn positions(camera: Camera) -> List<Size> { List.filled_by(camera.bursts.size, index => index) }
