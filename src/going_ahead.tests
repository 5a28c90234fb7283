import random
import ./burst_times
import ./every_order
import ./helpers { burst, crowded_camera, quick_body, site_with, slow_body }

// Takes the bursts in the order given, and returns the order once no wait is needless.
fn improved(bursts: [Burst], body: Body = quick_body) -> List<Size> {
  jobs =
    List.filled_by(bursts.size, at => Job { burst: at, earliest: bursts[at].offset, deadline: 120 })
  draft = Draft.of(jobs, body, bursts) else panic("the order works")
  without_needless_waits(draft, bursts).jobs.map(job => job.burst)
}

test "a burst only goes ahead if it holds nothing up, by the shutter or by the buffer" {
  (later, earlier) = (burst("Later", :beginning, 10, 2), burst("Earlier", :beginning, 7, 3))
  expect improved([later, earlier]) == [1, 0]
  expect improved([later, Burst { ..earlier, offset: 7.001 }]) == [0, 1]
  expect improved([later, earlier], slow_body) == [0, 1]
}

test "of two bursts that could have the same gap, the more valued gets it" {
  (first, low) = (burst("First", :beginning, 10, 1), burst("Low", :beginning, 7, 2))
  high = Burst { ..low, priority: each(:optional(6), :required) }
  expect improved([first, low, high]) == [2, 0, 1]
}

test "whatever the order, just the needless waits are ended, and no shot is any later" {
  site = site_with(each(600, 60))
  for seed in 0..2000 {
    var camera = crowded_camera(u64(seed), 4), rng = random.new(u64(seed))
    camera.body.card_gb = 64
    for edit wish in camera.bursts { wish.priority = :required }

    var jobs = List
      .filled_by(7, index => index)
      .filter_map(index => burst_times.widest_job(camera, site, index))
    rng.shuffle(edit jobs)
    draft = Draft.of(jobs, camera.body, camera.bursts) else continue
    before = draft.jobs.map(job => job.burst)
    after = without_needless_waits(draft, camera.bursts).jobs.map(job => job.burst)
    expect (after != before) == every_order.has_needless_wait(before, camera, site)
    expect not every_order.has_needless_wait(after, camera, site)
    (some(earlier), some(later)) = (
      every_order.closing_times(after, camera, site),
      every_order.closing_times(before, camera, site),
    ) else panic("both orders work")
    expect every_order.is_no_later(earlier, later)
  }
}
