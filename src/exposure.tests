test "a shutter speed is a fraction or a number of seconds" {
  expect Exposure.read("1/250") == :one_over(250)
  expect Exposure.read("0.5") == :seconds(0.5)
  expect Exposure.read(each("", "0", "-1", "1/0", "1/", "2/3", "1/2.5", "fast")) is none
}

test "an exposure's length is rounded up to a millisecond" {
  expect Exposure.one_over(8000).length() == 0.001
  expect Exposure.one_over(60).length() == 0.017
}

test "a shutter speed reads back" (exposure: Exposure) {
  expect Exposure.read("{exposure}") == exposure
}
