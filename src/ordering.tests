import ./helpers { burst, quick_body }
import ./times { Seconds }

// Adds bursts that are each given as (frames, earliest, deadline), and returns their order.
fn order_of(wishes: [(Int, Seconds, Seconds)]) -> List<Size>? {
  bursts = wishes.map(wish => burst("Corona", :beginning, 0, wish.0))
  var draft = Draft.empty(quick_body)
  for at, (_, earliest, deadline) in wishes {
    draft = try draft.adding(Job { burst: at, earliest, deadline }, quick_body, bursts)
  }

  draft.jobs.map(job => job.burst)
}

test "bursts that don't meet are taken in order of time" {
  expect order_of([(2, 20, 22), (2, 0, 2), (2, 10, 12)]) == [1, 2, 0]
}

test "a burst waits its turn if it can" { expect order_of([(5, 0, 20), (5, 1, 20)]) == [0, 1] }

test "a burst that can't wait goes ahead of one that can" {
  expect order_of([(5, 0, 20), (5, 1, 6)]) == [1, 0]
}

test "a patient burst waits for a gap that's long enough" {
  expect order_of([(2, 1, 3), (2, 5, 7), (4, 0, 20)]) == [0, 1, 2]
}

test "no burst is pushed past its deadline" { expect order_of([(5, 0, 5), (5, 1, 6)]) is none }

test "a patient burst gives up its place in the order" {
  // The third has to come before the second, and then the first only fits after both.
  expect order_of([(5, 0, 30), (5, 4, 11), (5, 0, 5)]) == [2, 1, 0]
}
