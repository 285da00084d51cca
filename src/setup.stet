// Reads the teacher's tables of assignments, extensions and marks.
import tzdata
import unicode
import zone { Zone }
import ./course { Assignment, Extension, Mark }
import ./folders
import ./roster { Roster }
import ./tables { Row }
import ./times

pub fn assignments(contents: [u8]) -> List<Assignment> {
  var found = List<Assignment>()
  for row in tables.rows("assignments.csv", contents, ["id", "due", "zone", "pieces"]) {
    id = row.required("id")
    pieces = row.items("pieces")
    if pieces.is_empty() { fail row.refusal("pieces is blank") }
    for name in [Text(id)] + pieces {
      if not folders.is_usable_name(name) { fail row.refusal("\"{name}\" {folders.naming_rule}") }
    }

    if find_assignment(found, id) is not none {
      fail row.refusal("\"{id}\" is on an earlier row too")
    }

    if Set.of(pieces.map(piece => unicode.name_key(piece))).size < pieces.size {
      fail row.refusal("two pieces have the same name")
    }

    zone_name = row.required("zone")
    local = tzdata.load(zone_name)
      else fail row.refusal("\"{zone_name}\" isn't a time zone, such as Europe/London or UTC")
    found.push(Assignment { id, pieces, due: due_in(row, local), zone: local })
  }

  found
}

pub fn extensions(contents: [u8], roster: Roster, all: [Assignment]) -> List<Extension> {
  tables.rows("extensions.csv", contents, ["student", "assignment", "due"]).map(row => {
    assignment = assignment_in(row, all)
    Extension {
      student: roster.student_in(row),
      assignment: assignment.id,
      due: due_in(row, assignment.zone),
    }
  })
}

// A row with a blank mark is skipped, so the file can be a list that's filled in over time.
pub fn marks(contents: [u8], roster: Roster, all: [Assignment]) -> List<Mark> {
  var found = Map<(Text, Text), Mark>()
  for row in tables.rows("marks.csv", contents, ["student", "assignment", "mark"]) {
    if row.cell("mark").is_empty() { continue }
    student = roster.student_in(row)
    assignment = assignment_in(row, all).id
    if found.has((student, assignment)) {
      fail row.refusal("{student} already has a mark for {assignment}")
    }

    found[(student, assignment)] = Mark { student, assignment, mark: row.cell("mark") }
  }

  found.values()
}

pub fn find_assignment(all: [Assignment], id: Str) -> read Assignment? {
  key = unicode.name_key(id)
  all.first_where(assignment => unicode.name_key(assignment.id) == key)
}

// Returns the piece's name as assignments.csv spells it.
pub fn find_piece(pieces: [Text], name: Str) -> Text? {
  key = unicode.name_key(name)
  pieces.first_where(piece => unicode.name_key(piece) == key)
}

fn assignment_in(row: Row, all: [Assignment]) -> read Assignment {
  id = row.required("assignment")
  find_assignment(all, id) else fail row.refusal("there's no assignment called \"{id}\"")
}

fn due_in(row: Row, local: Zone) -> Moment {
  text = row.required("due")
  times.deadline(text, local)
    else fail row.refusal("\"{text}\" isn't a deadline, such as 2027-01-05 or 2027-01-05 17:00")
}
