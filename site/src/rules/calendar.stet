// The rules count in day numbers, so that no clock, time zone or leap year can shift a sum.
import time

// The number of days since January 1, 1970.
pub type Day = time.DayNumber

// Nobody's service is older than the depot.
pub const opening_day: Day = day("1975-01-01")

// The cut takes effect on this day, so the day before it is the last that counts.
pub const cut_day: Day = day("2027-03-01")

// Reads a date that's written in the source.
pub fn day(text: Str) -> Day {
  date = time.Date.parse(text) else panic("not a date")
  date.day_number()
}

// Spells a day as the agreement does, whatever the reader's time zone.
pub fn spell(number: Day) -> Text {
  date = time.Date.from_day_number(number)
  "{time.month_names[date.month - 1][..3]} {date.day}, {date.year}"
}

expect day("2024-03-01") - day("2024-02-28") == 2
expect day("2100-03-01") - day("2100-02-28") == 1
expect spell(cut_day) == "Mar 1, 2027"

test "every date from the opening to the cut is one day after the last" {
  var expected = 5 * 365 + 1
  for year in 1975..=2027 {
    lengths = [31, if year % 4 == 0 { 29 } else { 28 }, 31, 30, 31, 30, 31, 31, 30, 31, 30, 31]
    for month, length in lengths {
      for date in 1..=length {
        expect day("{year}-{(month + 1).zero_pad(2)}-{date.zero_pad(2)}") == expected
        expected += 1
      }
    }
  }
}
