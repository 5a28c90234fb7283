import ./camera { Burst }
import ./every_order { Demand }
import ./helpers { Few, burst, crowded_camera, site_with, whole }
import ./times { Seconds }

test "the quick fit's order is only changed for a better one" (seed: u64, required_count: Few) {
  camera = crowded_camera(seed, required_count * 2)
  site = site_with(90)
  quick = fit_quickly(camera, site)
  chosen = fit_required(camera, site)
  expect chosen.jobs == quick.jobs or score(chosen, camera, site).beats(score(quick, camera, site))
}

// Returns whether some order takes every required burst with no more than this much lateness each.
fn has_order(camera: Camera, site: Site, most_late: Seconds) -> Bool {
  required = camera.bursts.filter(wish => wish.is_required())
  every_order.can_meet(required.map(wish => Demand { burst: wish, most_late }), camera, site)
}

// Expects every required burst if some order takes them all, and none late if none need be.
fn expect_all_that_can_be(fitted: Camera, crowded: Camera, site: Site) {
  found = score(fit_required(fitted, site), fitted, site)
  is_whole = found.taken == fitted.bursts.count(wish => wish.is_required())
  expect is_whole or not has_order(crowded, site, most_late: 9999)
  expect is_whole and found.lateness == 0 or not has_order(crowded, site, most_late: 0)
}

test "with nine or ten required bursts, all are taken if some order takes them" {
  (count, totality) = each((9, 70), (9, 90), (9, 120), (10, 90))
  for seed in 0..300 {
    camera = crowded_camera(u64(seed), count)
    expect_all_that_can_be(camera, camera, site_with(whole(totality)))
  }
}

test "required bursts that are far from totality don't shut out or hold up those in it" {
  (count, totality, more_wait) = each((4, 36, 0), (6, 50, 0), (8, 70, 0), (5, 90, 12), (7, 90, 24))
  partials = List.filled_by(20, at => Burst {
    ..burst("Partial", :middle, whole(at * 400 - 3800), 1, :required),
    light: :filter_on,
  })

  for seed in 0..300 {
    var crowded = crowded_camera(u64(seed), count)
    crowded.body.card_gb = 64
    for edit wish in crowded.bursts { wish.may_wait += whole(more_wait) }
    camera = Camera { ..crowded, bursts: partials + crowded.bursts }
    expect_all_that_can_be(camera, crowded, site_with(whole(totality)))
  }
}
