fn misfit(availability: Str, date: Str = "2027-06-12", guests: Guests = 100) -> Misfit? {
  wedding = Wedding { date: Date.read(date) else panic("that's a date"), guests, needs: ["venue"] }
  json.decode<Availability>(availability).misfit(wedding)
}

test "a package with no limits takes any wedding" {
  expect misfit(`{}`, each("1999-01-01", "9999-12-31"), each(1, 10_000)) is none
}

test "guest limits include their ends" {
  limits = `{"min_guests":50,"max_guests":120}`
  expect misfit(limits, guests: 49) == :too_few_guests
  expect misfit(limits, guests: each(50, 120)) is none
  expect misfit(limits, guests: 121) == :too_many_guests
}

test "a season includes its first and last dates" {
  season = `{"first_date":"2027-05-01","last_date":"2027-09-30"}`
  expect misfit(season, each("2027-05-01", "2027-09-30")) is none
  expect misfit(season, each("2027-04-30", "2027-10-01", "2028-06-12")) == :out_of_season
}

test "a package may be for some weekdays only" {
  weekend = `{"weekdays":["sunday","saturday"]}`
  expect misfit(weekend, each("2027-06-12", "2027-06-13")) is none
  expect misfit(weekend, each("2027-06-11", "2027-06-14")) == :wrong_weekday
}

test "a closed date is refused, and the next day isn't" {
  closed = `{"closed_on":["2027-08-01","2027-06-12"]}`
  expect misfit(closed, "2027-06-12") == :closed_that_day
  expect misfit(closed, "2027-06-13") is none
}

test "limits that no wedding could meet are refused" {
  impossible = each(
    `{"min_guests":51,"max_guests":50}`,
    `{"first_date":"2027-05-02","last_date":"2027-05-01"}`,
    `{"weekdays":[]}`,
  )
  expect misfit(impossible) fails json.Error { .. }
}
