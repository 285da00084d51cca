// Reads deadlines and arrival times. One with no offset is in the assignment's zone, and where a
// clock change gives it two meanings, it has the one that favors the student.
import time
import zone { Zone }

pub data Arrival {
  moment: Moment,
  stamp: Text,  // the time as it was written, in a form that suits a file's name
}

// Returns the last instant that's on time. A deadline lasts to the end of the day, the minute or
// the second that it names.
pub fn deadline(written: Str, local: Zone) -> Moment? {
  text = if time.Date.parse(written) is none { Text(written) } else { "{written} 23:59" }
  start = match (try parse(text)).moment_in(local) {
    :unique(moment) | :ambiguous(_, moment) | :skipped(_, moment) => moment
  }

  has_seconds = text.get(16) == ':'
  has_fraction = has_seconds and text.get(19) is some('.' | ',')
  if has_fraction { start } else if has_seconds { start + 1s - 1us } else { start + 1m - 1us }
}

pub fn arrival(text: Str, local: Zone) -> Arrival? {
  parsed = try parse(text)
  moment = match parsed.moment_in(local) {
    :unique(moment) | :ambiguous(moment, _) | :skipped(moment, _) => moment
  }

  written = parsed.local_time()
  Arrival { moment, stamp: zone.format("%F_%H%M%S", written.date.at(written.time)) }
}

// The code doesn't read every time in every zone, so a proof can't suppose that each call returns.
pub spec fn is_no_later(received: Str, local: Zone, due: Moment) -> Bool {
  opaque
  arrival(received, local) returns _
    and arrival(received, local) is some(came)
    and came.moment <= due
}

pub fn came_by(received: Str, local: Zone, due: Moment) -> Bool {
  claim result == is_no_later(received, local, due)

  arrival(received, local) is some(came) and came.moment <= due
}

// Whether some arrival has this stamp.
pub fn is_stamp(text: Str) -> Bool { read_stamp(text, Zone.new_utc())?.stamp == text }

// A stamp keeps no offset, so this reads it as a time in the zone.
pub fn read_stamp(text: Str, local: Zone) -> Arrival? {
  if text.size != 17 or not text.is_ascii() { return none }
  arrival("{text[..10]} {text[11..13]}:{text[13..15]}:{text[15..]}", local)
}

// Accepts only the forms that begin with a date, an hour and a minute, as in 2027-01-05 14:03.
fn parse(text: Str) -> zone.ParsedTime? {
  if text.get(7) != '-' or text.get(13) != ':' { return none }
  zone.parse_iso8601(text)
}
