import ./fixtures { date }

const winter = Season {
  first: MonthDay { month: 11, day: 1 },
  last: MonthDay { month: 4, day: 15 },
}

const summer = Season { first: MonthDay { month: 5, day: 1 }, last: MonthDay { month: 9, day: 30 } }

test "a winter season runs over New Year, and includes both of its ends" {
  for day in ["2026-11-01", "2026-12-31", "2027-01-01", "2028-02-29", "2027-04-15"] {
    expect winter.has(date(day))
  }

  for day in ["2026-10-31", "2027-04-16", "2027-07-01"] { expect not winter.has(date(day)) }
}

test "a summer season includes both of its ends" {
  expect summer.has(date("2027-05-01")) and summer.has(date("9999-09-30"))
  expect not summer.has(date("2027-04-30")) and not summer.has(date("2027-10-01"))
}

test "a term cuts its season short" {
  term = Term { first: date("2025-12-01"), last: date("2027-01-31"), season: winter }
  expect term.has(date("2025-12-01")) and term.has(date("2027-01-31"))
  for day in ["2025-11-30", "2026-07-01", "2027-02-01"] { expect not term.has(date(day)) }
}
