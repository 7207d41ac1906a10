fn day(text: Str) -> Date { Date.read(text) else panic("that's a date") }

test "a member is seated from the first day of a term through its last, in any order of terms" {
  member = Member {
    name: "Ann",
    terms: [
      Term { from: day("2027-01-01"), through: none },
      Term { from: day("2020-05-01"), through: day("2024-04-30") },
    ],
  }

  for date in ["2020-05-01", "2024-04-30", "2027-01-01", "9999-12-31"] {
    expect member.is_seated_on(day(date))
  }

  for date in ["2020-04-30", "2024-05-01", "2026-12-31"] {
    expect not member.is_seated_on(day(date))
  }
}

expect not Member { name: "Ann", terms: [] }.is_seated_on(day("2027-01-01"))
