import ./samples { periods_on, span }

// The period is 2027-05-10 08:00-09:30.
fn allows(limits: Limits) -> Bool { limits.allow(periods_on([0])[0]) }

expect allows(Limits {})

test "an only span has to hold the whole period" {
  (from, to, holds) = each(
    ("2027-05-10 08:00", "2027-05-10 09:30", true),
    ("2027-05-10", "2027-05-10", true),
    ("0001-01-01", "9999-12-31", true),
    ("2027-05-10 08:01", "2027-05-10", false),
    ("2027-05-10", "2027-05-10 09:29:59.999", false),
  )

  expect allows(Limits { only: [span(from, to)] }) == holds
}

test "any one of the only spans will do, but two aren't joined" {
  early = span("2027-05-10", "2027-05-10 09:00")
  expect allows(Limits { only: [early, span("2027-05-09", "2027-05-11")] })
  expect not allows(Limits { only: [early, span("2027-05-10 09:00", "2027-05-10")] })
}

test "a period may touch a never span, but not overlap it, whatever the only spans say" {
  (from, to, is_clear) = each(
    ("2027-05-09", "2027-05-10 08:00", true),
    ("2027-05-10 09:30", "2027-05-10", true),
    ("2027-05-09", "2027-05-09", true),
    ("2027-05-09", "2027-05-10 08:01", false),
    ("2027-05-10 09:29", "2027-05-10", false),
    ("2027-05-10 08:30", "2027-05-10 08:31", false),
    ("2027-05-09", "2027-05-10", false),
  )

  only = [span("2027-05-10", "2027-05-10")].first_items(each(0, 1))
  expect allows(Limits { only, never_in: [span(from, to)] }) == is_clear
}

expect allows(Limits { minutes: 90 }) and not allows(Limits { minutes: 91 })

test "an edge is a date, or a date and a time" {
  good = each("2027-05-10", "2027-05-10 09:00", "2028-02-29 23:59:30")
  expect Edge.read(good).map(edge => "{edge}") == good
}

test "nothing else is an edge" {
  bad = each(
    "",
    "09:00",
    "10/05/2027",
    "2027-5-10",
    "2027-02-29",
    "2027-05-10T09:00",
    "2027-05-10  09:00",
    "2027-05-10 9:00",
    "2027-05-10 24:00",
    "2027-05-10 09:00 pm",
  )

  expect Edge.read(bad) is none
}
