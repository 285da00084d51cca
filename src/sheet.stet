// Writes the sheet for the gradebook.
import codec
import csv
import sha256
import ./filing
import ./work { Work }

pub const path = "gradebook.csv"

// No assignment's id can begin with an underscore.
pub const archive = "history/_sheets"

// Each sheet is also kept under a name that depends on its bytes. So a sheet that has no copy in
// the archive is one that somebody has edited.
pub fn archived_path(contents: [u8]) -> Text {
  "{archive}/gradebook_{codec.hex(sha256.sha256(contents)[..8])}.csv"
}

const header: List<Text> = [
  "assignment", "student", "name", "status", "due", "received", "minutes_late", "late_pieces",
  "missing_pieces", "alternatives", "marked", "mark",
]

pub fn text(works: [Work]) -> Text {
  var writer = csv.Writer.for_people(',')
  writer.write_row(header)
  for work in works { writer.write_row(cells(work)) }

  // Without the byte-order mark, Excel garbles accented names.
  "\u{feff}{writer.take_text()}"
}

fn cells(work: Work) -> List<Text> {
  last = work.pieces.filter_map(piece => piece.counted?.upload.received).max()
  minutes_late = if last is some(moment) and moment > work.due {
    "{(moment - work.due).micros().ceil_div(1m.micros())}"
  } else {
    ""
  }

  [
    work.assignment,
    work.student.id,
    work.student.name,
    work.status().name,
    work.zone.format("%F %H:%M", work.due),
    last.map(moment => work.zone.format("%F %H:%M", moment)) else "",
    minutes_late,
    work.pieces.filter(piece => piece.is_late()).map(piece => piece.name).join("; "),
    work.pieces.filter(piece => piece.counted is none).map(piece => piece.name).join("; "),
    filing.offered(work).join("; "),
    if work.is_marked { "yes" } else { "no" },
    work.mark else "",
  ]
}
