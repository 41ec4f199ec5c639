test "a real date from 2000 to 2099 is read" {
  text = each("2000-01-01", "2000-02-29", "2027-01-09", "2028-02-29", "2099-12-31")
  expect "{SerialDate(text).date}" == text
}

test "any other date is refused, with a message that shows it" {
  text = each(
    each("2027-02-29", "2027-04-31", "2027-13-01", "2027-00-09", "2027-01-00"),
    each("1999-12-31", "2100-01-01"),
    each("2027-1-9", "20270109", "2027/01/09", "+027-01-09", "2027-+1-09", "２０２７-01-09", ""),
    each(" 2027-01-09", "2027-01-09\n", "2027-01-09T00:00:00Z"),
  )
  expect SerialDate(text) fails BadDate { text: shown } and shown == text
  expect "{BadDate { text }}"
    == "\"{text}\" isn't a date from 2000-01-01 to 2099-12-31, written as YYYY-MM-DD"
}

test "just the 36,525 days of the century are accepted" {
  var accepted = 0
  for year in 1998..=2101 {
    for month in 0..=13 {
      for day in 0..=32 {
        _ = SerialDate("{year}-{month.zero_pad(2)}-{day.zero_pad(2)}") catch _ { continue }
        accepted += 1
      }
    }
  }

  expect accepted == 36_525
}
