import ./helpers { burst, quick_body, slow_body }

// Returns when each shot opens, for bursts that are each given as (frames, earliest, deadline).
fn openings(body: Body, wishes: [(Int, Seconds, Seconds)]) -> List<Seconds>? {
  bursts = wishes.map(wish => burst("Corona", :beginning, 0, wish.0))
  jobs = List.filled_by(wishes.size, at => Job {
    burst: at,
    earliest: wishes[at].1,
    deadline: wishes[at].2,
  })

  layout = try lay_out(body, bursts, jobs)
  layout.timeline.shots.map(shot => shot.opens)
}

test "a shot waits for the one before it, and for the gap between frames" {
  body = Body { ..quick_body, frame_gap: 0.5 }
  expect openings(body, [(2, 0, 99), (1, 1, 99), (1, 9, 99)]) == [0, 1.5, 3, 9]
}

test "with a full buffer, shots go at the pace of the card" {
  expect openings(slow_body, [(6, 0, 99)]) == [0, 1, 2, 5, 9, 13]
}

test "the buffer empties between bursts" {
  expect openings(slow_body, [(3, 0, 99), (3, 13, 99)]) == [0, 1, 2, 13, 14, 15]
  expect openings(slow_body, [(3, 0, 99), (3, 6, 99)]) == [0, 1, 2, 6, 9, 13]
}

test "a burst may end at its deadline, but not after" {
  expect openings(quick_body, [(2, 0, 2)]) == [0, 1]
  expect openings(quick_body, [(2, 0, 1.999)]) is none
}

test "the card can be filled, but not overfilled" {
  body = Body { ..quick_body, card_gb: 0.03 }
  expect openings(body, [(2, 0, 99), (1, 0, 99)]) == [0, 1, 2]
  expect openings(body, [(2, 0, 99), (2, 0, 99)]) is none
}

test "a frame is in the buffer from its opening until it's stored" {
  jobs = [Job { burst: 0, earliest: 0, deadline: 99 }]
  layout = lay_out(slow_body, [burst("Corona", :beginning, 0, 3)], jobs) else panic("it fits")
  times: List<Seconds> = [-1, 0, 2, 4.999, 5, 13]
  expect times.map(time => layout.timeline.buffered_at(time)) == [0, 1, 3, 3, 2, 0]
}
