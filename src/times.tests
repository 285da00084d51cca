import tzdata

fn is_on_time(received: Str, due: Str) -> Bool {
  london = tzdata.load("Europe/London") else panic("the zone is built in")
  (arrival(received, london) else panic("it's a time")).moment
    <= (deadline(due, london) else panic("it's a deadline"))
}

test "a deadline lasts to the end of the day, minute or second that it names" {
  expect is_on_time("2027-01-05 23:59:59.999", "2027-01-05")
  expect not is_on_time("2027-01-06 00:00", "2027-01-05")
  expect is_on_time("2027-01-05 17:00:59", "2027-01-05 17:00")
  expect not is_on_time("2027-01-05 17:01", "2027-01-05 17:00")
  expect is_on_time("2027-01-05 17:00:00.5", "2027-01-05 17:00:00")
  expect not is_on_time("2027-01-05 17:00:01", "2027-01-05 17:00:00")
  expect not is_on_time("2027-01-05 17:00:00.6", "2027-01-05 17:00:00.5")
}

test "an extension may run to the last day there is" {
  expect is_on_time("2027-01-05 10:00", "9999-12-31")
}

test "an offset overrides the zone" {
  expect is_on_time("2027-06-05T22:59:00Z", "2027-06-05")
  expect not is_on_time("2027-06-05T23:00:00Z", "2027-06-05")
  expect is_on_time("2027-06-05 17:30", "2027-06-05 12:00-05:00")
}

test "an hour that happens twice favors the student" {
  expect is_on_time("2027-10-31 01:45", "2027-10-31 01:15")
}

test "an hour that's skipped favors the student" {
  expect is_on_time("2027-03-28 02:15", "2027-03-28 01:30")
  expect is_on_time("2027-03-28 01:30", "2027-03-28 00:45")
}

test "a time that could be misread is refused" {
  text = each("05/01/2027 10:00", "2027-02-30 10:00", "2027-01-05 10", "2027-01-05 5:00 PM", "")
  expect deadline(text, Zone.new_utc()) is none
  expect arrival(text, Zone.new_utc()) is none
}

test "a stamp's length in other letters isn't a stamp" {
  expect is_stamp("2027-01-05_140309")
  expect not is_stamp(each("2027-01-08_marked", "2027-01-08_1é309", "2027-01-0é140309"))
}

test "an arrival needs its time of day, and is stamped as it was written" {
  expect arrival("2027-01-05", Zone.new_utc()) is none
  expect arrival("2027-01-05T14:03:09+09:00", Zone.new_utc())?.stamp == "2027-01-05_140309"
}
