// The quantities that the rules work with. All of them are exact, so no verdict turns on rounding.
import time { Date }

// A date, as the number of days since 1970-01-01.
pub type Day = time.DayNumber

pub fn date_of(day: Day) -> Date {
  claim result.day_number() == day

  Date.from_day_number(day)
}

// This is 0000-01-01, where the calendar begins.
pub const earliest_day = -719_528

// All the days of the calendar that come before this one.
pub spec fn days_before(day: Int) -> [Day] {
  claim every each in result { each < day }
  claim result.size <= max(day - earliest_day, 0)

  range_list(earliest_day, day).filter_map(each => Day.of(each))
}

pub proof fn days_go_by(day: Day) { claim days_before(day + 1) == days_before(day) + [day] }

// The length of a period. The upper limit is the length of the calendar, from year 0 to 9999.
pub type Days = Int where 0 <= it <= 3_652_425

// The time between two repeats of something.
pub type Interval = Days where it >= 1

pub type Hundredths = Decimal(2)
pub type Percent = Hundredths where 0 <= it <= 100

// Four places hold any percentage of a whole number of people exactly.
pub type People = Decimal(4)

// The most people whose count fits in `People`. It limits the sum of an obligation's districts too.
pub const max_population = 922_337_203_685_477

pub type Population = Int where 0 <= it <= max_population

pub fn share_of(population: Population, percent: Percent) -> People {
  claim result.units == population * percent.units

  People.units(population * percent.units)
}

expect share_of(3, 50) == 1.5
expect share_of(1, 0.01) == 0.0001
expect share_of(max_population, 100) == 922_337_203_685_477
