const calendar = Calendar { first_day: time.Date { year: 2026, month: 12, day: 30 } }

test "times are read only if they're on the hour" {
  expect parse_time_on_the_hour("1970-01-02 03:00") == 27 * ms_an_hour
  expect parse_time_on_the_hour("1970-01-02T03:00:00") == 27 * ms_an_hour
  expect parse_time_on_the_hour("1969-12-31") == -24 * ms_an_hour
  expect parse_time_on_the_hour("1970-01-02 03:30") is none
  expect parse_time_on_the_hour("2/1/1970") is none
}

test "a time that's just past the hour, or has a zone, isn't taken for that hour" {
  expect parse_time_on_the_hour("1970-01-02 03:00:00.000") == 27 * ms_an_hour
  expect parse_time_on_the_hour(
    "1970-01-02 {each("03:00:01", "03:00:00.5", "03:00Z", "03:00+02:00", "03:00 PM")}"
  ) is none
}

test "a period is named by its first and last days" {
  expect calendar.days(Span { from: 0, until: 24 }) == "30 Dec 2026"
  expect calendar.days(Span { from: 0, until: 48 }) == "30 Dec – 31 Dec 2026"
  expect calendar.days(Span { from: 0, until: 49 }) == "30 Dec 2026 – 1 Jan 2027"
  expect calendar.moment(-1) == "29 Dec 2026 23:00"
}

test "no two hours in two years of records read the same" {
  moments = List.filled_by(731 * 24, hour => calendar.moment(hour))
  expect Set.of(moments).size == moments.size
}
