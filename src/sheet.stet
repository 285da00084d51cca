// Writes the sheet for the gradebook.
import codec
import csv
import sha256
import ./course { Course }
import ./filing
import ./folders { Holdings }
import ./work { Work, assemble_all }

pub const path = "gradebook.csv"

// No assignment's id can begin with an underscore.
pub const archive = "history/_sheets"

// Each sheet is also kept under a name that depends on its bytes. So a sheet that has no copy in
// the archive is one that somebody has edited.
pub fn archived_path(contents: [u8]) -> Text {
  "{archive}/gradebook_{codec.hex(sha256.sha256(contents)[..8])}.csv"
}

const header: List<Text> = [
  "assignment", "student", "name", "status", "due", "received", "minutes_late", "late_pieces",
  "missing_pieces", "alternatives", "marked", "mark", "doubtful",
]

pub fn text(works: [Work]) -> Text {
  claim reads_as(csv.rows(result, ','), [header] + rows(works))

  csv_of([header] + rows(works))
}

// Every student has exactly one row for each assignment, and there are no other rows.
pub proof fn lists_everyone_once(course: Course, holdings: Holdings) {
  claim rows(assemble_all(course, holdings)).size == course.assignments.size * course.students.size
  claim every assignment in course.assignments {
    every student in course.students {
      rows(assemble_all(course, holdings))
          .count(row => row.get(0) == assignment.id and row.get(1) == student.id)
        == 1
    }
  }
}

fn rows(works: [Work]) -> List<List<Text>> {
  claim result.size == works.size
  claim every at, work in works { is_row_of(result[at], work) }

  works.map(work => cells(work))
}

spec fn is_row_of(row: [Text], work: Work) -> Bool {
  row.size == header.size
    and row[0] == work.assignment
    and row[1] == work.student.id
    and row[3] == work.status().name
}

// What's read has the same cells, apart from the ' that keeps one from running as a formula.
spec fn reads_as(found: [List<Text>], lines: [List<Text>]) -> Bool {
  found.size == lines.size and every at, line in found {
    line.size == lines[at].size
      and every column, cell in line { csv.reads_back_as(cell, lines[at][column], true) }
  }
}

fn csv_of(lines: [List<Text>]) -> Text {
  proved require every line in lines { line.size == header.size }
  claim reads_as(csv.rows(result, ','), lines)

  var writer = csv.Writer.for_people(',')
  for at, line in lines {
    // What has been written reads back as the lines so far.
    invariant csv.is_written_table(writer.pending_text(), lines[..at], ',', true)

    spec before = writer.pending_text()
    writer.write_row(line)
    proof csv.written_table_grows(writer.pending_text(), before, lines, at, writer)
  }

  proof csv.written_table_reads_back(writer.pending_text(), lines, ',', true)

  // Without the byte-order mark, Excel garbles accented names.
  "\u{feff}{writer.take_text()}"
}

fn cells(work: Work) -> List<Text> {
  claim is_row_of(result, work)

  last = work.pieces.filter_map(piece => piece.counted?.upload.received).max()
  minutes_late = if last is some(moment) and moment > work.due {
    "{(moment - work.due).micros().ceil_div(1m.micros())}"
  } else {
    ""
  }

  [
    work.assignment,
    work.student.id,
    work.student.name,
    work.status().name,
    work.zone.format("%F %H:%M", work.due),
    last.map(moment => work.zone.format("%F %H:%M", moment)) else "",
    minutes_late,
    work.pieces.filter(piece => piece.is_late()).map(piece => piece.name).join("; "),
    work.pieces.filter(piece => piece.counted is none).map(piece => piece.name).join("; "),
    filing.offered(work).join("; "),
    if work.is_marked { "yes" } else { "no" },
    work.mark else "",
    work.doubts.map(doubt => doubt.file).join("; "),
  ]
}
