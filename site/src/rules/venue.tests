import ./layout { layout_of, random_code }

test "a venue's code leads back to it" (venue: Venue) { expect Venue.parse(venue.code()) == venue }

test "a home-made market's code leads back to it" (seed: u32) {
  venue = Venue.own(layout_of(random_code(seed)))
  expect Venue.parse(venue.code()) == venue
}

test "a home-made market that doesn't pass has no puzzle" {
  expect Venue.own(layout_of("own-dry-xxoo-o2sc-oxoo-oooo")).puzzle() fails Flaw.never_braked
}

test "a damaged code leads nowhere" {
  code =
    each("", "Curd", "2027-02-30", "mild-dry", "mild-snowy-1", "mild-dry--1", "mild-dry-4294967296")
  expect Venue.parse(code) is none
}

test "every town's market can be generated" {
  town = each(Town.all)
  expect Venue.town(town).puzzle().par() == town.par
}

test "fresh markets turn up at every level, in both weathers" {
  set_time_limit(2m)
  level = each(Level.all)
  expect Venue.fresh(level, each(Weather.all), u32(each(0..20))).puzzle().par() == level.par
}
