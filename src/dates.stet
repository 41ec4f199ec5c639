// The date that a build puts in its serial numbers.

import time

// A day from 2000-01-01 to 2099-12-31.
pub type SerialDate { pub readonly date: time.Date }
  claim 2000 <= @date.year <= 2099

SerialDate is Equal

pub data BadDate { text: Text }

pub BadDate is Shown {
  fn text(self) -> Text {
    "\"{@text}\" isn't a date from 2000-01-01 to 2099-12-31, written as YYYY-MM-DD"
  }
}

// Reads a date such as 2027-01-09, which is also how a `time.Date` prints.
pub fn SerialDate.new(text: Str) -> SerialDate fails BadDate {
  claim succeeds == (time.Date.parse(text) is some(day) and 2000 <= day.year <= 2099)
  claim if succeeds { time.Date.parse(text) == result.date }
  claim if fails bad { bad.text == text }

  date = time.Date.parse(text) else fail BadDate { text }
  if date.year is not 2000..=2099 { fail BadDate { text } }
  SerialDate { date }
}
