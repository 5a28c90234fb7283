import ./helpers { burst, quick_body, slow_body }

test "memory is counted in whole frames" {
  body = Body { ..quick_body, frame_mb: 45, buffer_mb: 1000, card_gb: 1 }
  expect body.buffer_frames() == 22 and body.card_frames() == 22
}

test "the time to write a frame is rounded up" {
  expect slow_body.write_time() == 4
  expect Body { ..quick_body, write_mb_per_second: 30 }.write_time() == 0.334
}

test "a burst goes through its exposures once for each repeat" {
  bracket = Burst { ..burst("Corona", :middle, 0, 3), exposures: [:one_over(4), :seconds(2)] }
  expect bracket.frame_count() == 6 and bracket.exposure(4) == :one_over(4)
  expect bracket.length(Body { ..quick_body, frame_gap: 0.1 }) == 7.25
}
