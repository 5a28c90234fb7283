import ./helpers { burst, filter, site_with }

test "the filter goes back on by each site's own end of totality" {
  expect removal(filter) == Period { start: -15, end: -12 }
  expect replacement(filter, site_with(120)) == Period { start: 130, end: 133 }
  expect replacement(filter, site_with(45)) == Period { start: 55, end: 58 }
}

test "the filter is never put back before it's off" {
  hasty = Filter { ..filter, off_at: -3, on_at: -10 }
  expect replacement(hasty, site_with(2)) == Period { start: 0, end: 3 }
}

test "the filter has to be off by totality, but not long before" {
  expect removal_fault(Filter { ..filter, off_at: each(-20, -3) }) is none
  expect removal_fault(Filter { ..filter, off_at: -21 }) == :too_early(1)
  expect removal_fault(Filter { ..filter, off_at: -2.5 }) == :too_late(0.5)
}

test "the filter has to be back on within the camera's limit" {
  expect replacement_fault(Filter { ..filter, on_at: 17 }, site_with(120)) is none
  expect replacement_fault(Filter { ..filter, on_at: 19 }, site_with(120)) == :too_late(2)
}

test "each kind of light has its period" {
  site = site_with(120)
  corona = burst("Corona", :middle, 0, 1)
  ring = Burst { ..corona, light: :filter_off }
  before = Burst { ..corona, anchor: :beginning, offset: -16, light: :filter_on }
  after = Burst { ..before, anchor: :end, offset: 60 }
  expect lit_period(corona, filter, site) == Period { start: 0, end: 120 }
  expect lit_period(ring, filter, site) == Period { start: -12, end: 130 }
  expect lit_period(before, filter, site) == Period { start: -endless, end: -15 }
  expect lit_period(after, filter, site) == Period { start: 133, end: endless }
  expect lit_period(before, none, site) is none
}
