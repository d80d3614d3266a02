// The dates and guest counts that a package takes.
import json { Json }
import time { Date }
import ./wedding { Guests, Wedding }

pub table Weekday | number: Int {
  monday          | 1
  tuesday         | 2
  wednesday       | 3
  thursday        | 4
  friday          | 5
  saturday        | 6
  sunday          | 7
}

pub type Weekdays = List<Weekday> where 1 <= it.size <= 7, "must have 1 to 7 days"
pub type Dates = List<Date> where it.size <= 2000, "may have at most 2000 dates"

// Each limit includes its own value, and one that's left out limits nothing.
pub data Availability {
  min_guests: Guests? = none,
  max_guests: Guests? = none,
  first_date: Date? = none,
  last_date: Date? = none,
  weekdays: Weekdays? = none,
  closed_on: Dates = [],
}
  where not (min_guests is some(least) and max_guests is some(most) and least > most),
    "has a min_guests that's over its max_guests",
    not (first_date is some(first) and last_date is some(last) and first > last),
    "has a first_date that's after its last_date"

pub Availability is Json

pub type Misfit = too_few_guests | too_many_guests | out_of_season | wrong_weekday | closed_that_day
pub Misfit is Json

pub spec fn Availability.takes(self, wedding: Wedding) -> Bool {
  (@min_guests else wedding.guests) <= wedding.guests <= (@max_guests else wedding.guests)
    and (@first_date else wedding.date) <= wedding.date <= (@last_date else wedding.date)
    and (if @weekdays is some(days) {
      any day in days { day.number == wedding.date.weekday() }
    })
    and every closed in @closed_on { closed != wedding.date }
}

pub spec fn Misfit.is_true_of(self, limits: Availability, wedding: Wedding) -> Bool {
  match self {
    :too_few_guests => limits.min_guests is some(least) and wedding.guests < least
    :too_many_guests => limits.max_guests is some(most) and wedding.guests > most
    :out_of_season => not ((limits.first_date else wedding.date)
      <= wedding.date
      <= (limits.last_date else wedding.date))
    :wrong_weekday => limits.weekdays is some(days)
      and every day in days { day.number != wedding.date.weekday() }
    :closed_that_day => limits.closed_on.has(wedding.date)
  }
}

// Returns the first reason why this wedding can't have the package, if there is one.
pub fn Availability.misfit(self, wedding: Wedding) -> Misfit? {
  claim (result is none) == @takes(wedding)
  claim if result is some(reason) { reason.is_true_of(self, wedding) }

  if @min_guests is some(least) and wedding.guests < least { return :too_few_guests }
  if @max_guests is some(most) and wedding.guests > most { return :too_many_guests }
  if @first_date is some(first) and wedding.date < first { return :out_of_season }
  if @last_date is some(last) and wedding.date > last { return :out_of_season }
  if @weekdays is some(days) and not days.any(day => day.number == wedding.date.weekday()) {
    return :wrong_weekday
  }

  if @closed_on.has(wedding.date) { :closed_that_day } else { none }
}
