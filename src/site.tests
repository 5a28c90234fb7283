test "the middle is halfway between the contacts" {
  site = Site.between("Ridge", 1000, 1125) else panic("that's a site")
  expect Anchor.all.map(anchor => site.time_of(anchor)) == [0, 62.5, 125]
  expect site.clock_at(-10) == 990
}

test "totality can run past midnight" {
  site = Site.between("Ship", day - 30, 90) else panic("that's a site")
  expect site.totality == 120
  expect site.clock_at(31) == 1
}

test "contacts that are equal, or the wrong way round, aren't a site" {
  expect Site.between("Edge", 1000, 1000) is none
  expect Site.between("Swapped", 1120, 1000) is none
}
