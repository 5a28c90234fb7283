// When a camera's filter comes off and goes back on at a site, and what light that leaves it.
//
// These times depend only on the filter and the site, so no burst can move them.
import ./camera { Burst, Filter, Light }
import ./site { Site }
import ./times { Seconds }

// The end of a period that has none. No burst is long enough to reach it.
const endless: Seconds = 1_000_000_000_000_000

pub data Period { start: Seconds, end: Seconds }

pub fn removal(filter: Filter) -> Period {
  claim result.start == filter.off_at and result.end - result.start == filter.change_time

  Period { start: filter.off_at, end: filter.off_at + filter.change_time }
}

// Where totality is very short, this may have to wait until the filter is off.
pub fn replacement(filter: Filter, site: Site) -> Period {
  claim result.start >= removal(filter).end and result.end - result.start == filter.change_time
  claim result.start == site.totality + filter.on_at
    or result.start == removal(filter).end and result.start > site.totality + filter.on_at

  start = max(site.totality + filter.on_at, removal(filter).end)
  Period { start, end: start + filter.change_time }
}

// Each case holds how much the change misses by.
pub type FilterFault = too_early(Seconds) | too_late(Seconds)

pub fn removal_fault(filter: Filter) -> FilterFault? {
  claim (result is none) == (-filter.bare_sun_limit <= filter.off_at <= -filter.change_time)

  period = removal(filter)
  if period.start < -filter.bare_sun_limit {
    :too_early(-filter.bare_sun_limit - period.start)
  } else if period.end > 0 {
    :too_late(period.end)
  } else {
    none
  }
}

pub fn replacement_fault(filter: Filter, site: Site) -> FilterFault? {
  claim (result is none) == (replacement(filter, site).end <= site.totality + filter.bare_sun_limit)

  excess = replacement(filter, site).end - site.totality - filter.bare_sun_limit
  if excess > 0 { :too_late(excess) } else { none }
}

// A shot between these times has this light, and nobody's hands are on the filter.
pub spec fn is_lit(light: Light, filter: Filter?, site: Site, from: Seconds, to: Seconds) -> Bool {
  is_bare = if filter is some(fitted) {
    removal(fitted).end <= from and to <= replacement(fitted, site).start
  } else {
    true
  }

  match light {
    :totality => is_bare and 0 <= from and to <= site.totality
    :filter_off => is_bare
    :filter_on => filter is some(fitted)
      and (to <= removal(fitted).start or replacement(fitted, site).end <= from)
  }
}

// A burst that needs the filter on is taken before it comes off just if it's due before the middle.
spec fn is_on_its_side(burst: Burst, filter: Filter?, site: Site, period: Period) -> Bool {
  if burst.light != :filter_on { return true }
  fitted = filter else return false
  if site.time_of(burst.anchor) + burst.offset < site.time_of(:middle) {
    period.end <= removal(fitted).start
  } else {
    replacement(fitted, site).end <= period.start
  }
}

// When the burst is meant to begin at this site.
pub fn due(burst: Burst, site: Site) -> Seconds { site.time_of(burst.anchor) + burst.offset }

// Returns the period that has the burst's light, or none if it needs a filter and there's none.
pub fn lit_period(burst: Burst, filter: Filter?, site: Site) -> Period? {
  claim (result is none) == (burst.light == :filter_on and filter is none)
  claim if result is some(period) { is_lit(burst.light, filter, site, period.start, period.end) }

  // None of that light is left out, but for what's on the other side of totality.
  claim if result is some(period) {
    every other: Period {
      if is_lit(burst.light, filter, site, other.start, other.end)
          and is_on_its_side(burst, filter, site, other)
          and -endless <= other.start <= other.end <= endless {
        period.start <= other.start and other.end <= period.end
      }
    }
  }

  claim if result is some(period) { is_on_its_side(burst, filter, site, period) }

  bare = if filter is some(fitted) {
    Period { start: removal(fitted).end, end: replacement(fitted, site).start }
  } else {
    Period { start: -endless, end: endless }
  }

  match burst.light {
    :totality => Period { start: max(bare.start, 0), end: min(bare.end, site.totality) }
    :filter_off => bare
    :filter_on => filtered_period(try filter, site, due(burst, site))
  }
}

// A picture of the partial eclipse is never put off to the other side of totality.
fn filtered_period(filter: Filter, site: Site, due_at: Seconds) -> Period {
  if due_at < site.time_of(:middle) {
    Period { start: -endless, end: removal(filter).start }
  } else {
    Period { start: replacement(filter, site).end, end: endless }
  }
}
