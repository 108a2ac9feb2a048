// The quantities that the rules work with. All of them are exact, so no verdict turns on rounding.
import time

// A date, as the number of days since 1970-01-01.
pub type Day = time.DayNumber

// The length of a period. The upper limit is the length of the calendar, from year 0 to 9999.
pub type Days = Int where 0 <= it <= 3_652_425
