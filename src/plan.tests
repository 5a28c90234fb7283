import ./example

test "an offset changes no script, even when the plan is fitted again" (offset: UtcOffset) {
  before = FittedPlan.new(example.plan())
  var fitted = copy before
  fitted.set_offset(1, offset)
  expect fitted.plan.sites.map(site => site.utc_offset) == [none, offset, none]
  expect FittedPlan.new(fitted.plan).scripts == before.scripts
}
