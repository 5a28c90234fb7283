import ./helpers { burst, crowded_camera, slow_body }
import ./timeline { Job, lay_out }

test "a burst is slowed by the frames that are still in the buffer" {
  pace = Pace(burst("Corona", :beginning, 0, 3), slow_body)
  expect pace.after(Load.idle_at(0)) == Load { free_at: 3, written_at: 13 }
  expect pace.after(Load { free_at: 6, written_at: 13 }) == Load { free_at: 14, written_at: 25 }
}

test "a pace gives the same times as laying out every shot" (seed: u64) {
  camera = crowded_camera(seed, 5)
  body = Body { ..camera.body, card_gb: 64 }
  var load = Load.idle_at(-99), jobs = List<Job>()
  for index, wish in camera.bursts {
    // Some follow the one before at once, and some find the buffer partly or wholly written.
    earliest = max(load.free_at, 0) + wish.offset.div(4, :down)
    jobs.push(Job { burst: index, earliest, deadline: 9999 })
    load = Pace(wish, body).after(Load { ..load, free_at: max(load.free_at, earliest) })

    layout = lay_out(body, camera.bursts, jobs) else panic("there's time and room")
    last = layout.timeline.shots.last() else panic("a burst has a frame")
    expect load == Load { free_at: last.closes + body.frame_gap, written_at: last.stored }
  }
}
