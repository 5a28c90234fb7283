import ./helpers { Setup, burst, quick_body, whole }

// Adds bursts that are each given as (frames, earliest, deadline), and returns their order.
fn order_of(wishes: [(Int, Seconds, Seconds)]) -> List<Size>? {
  bursts = wishes.map(wish => burst("Corona", :beginning, 0, wish.0))
  var draft = Draft.empty(quick_body)
  for at, (_, earliest, deadline) in wishes {
    draft = try draft.adding_with_one_move(Job { burst: at, earliest, deadline }, bursts)
  }

  draft.jobs.map(job => job.burst)
}

test "bursts that don't meet are taken in order of time" {
  expect order_of([(2, 20, 22), (2, 0, 2), (2, 10, 12)]) == [1, 2, 0]
}

test "a burst waits its turn if it can" { expect order_of([(5, 0, 20), (5, 1, 20)]) == [0, 1] }

test "a burst that can't wait goes ahead of one that can" {
  expect order_of([(5, 0, 20), (5, 1, 6)]) == [1, 0]
}

test "a patient burst waits for a gap that's long enough" {
  expect order_of([(2, 1, 3), (2, 5, 7), (4, 0, 20)]) == [0, 1, 2]
}

test "no burst is pushed past its deadline" { expect order_of([(5, 0, 5), (5, 1, 6)]) is none }

test "a patient burst gives up its place in the order" {
  // The third has to come before the second, and then the first only fits after both.
  expect order_of([(5, 0, 30), (5, 4, 11), (5, 0, 5)]) == [2, 1, 0]
}

test "no place in the order that would work for a burst is passed over" (setup: Setup) {
  camera = setup.camera()
  var draft = Draft.empty(camera.body)
  for index, wish in camera.bursts {
    job = Job {
      burst: index,
      earliest: wish.offset,
      deadline: wish.offset + whole(wish.repeats) + wish.may_wait,
    }

    places = draft.places_for(job, camera.bursts)
    for place in 0..=draft.jobs.size {
      var jobs = copy draft.jobs
      jobs.insert(place, job)
      expect places.has(place) or lay_out(camera.body, camera.bursts, jobs) is none
    }

    if draft.adding_with_one_move(job, camera.bursts) is some(next) { draft = next }
  }
}
