// Reads the teacher's tables of assignments, extensions and marks.
import tzdata
import unicode
import zone { Zone }
import ./course { Assignment, Extension, Mark }
import ./folders
import ./roster { Roster }
import ./tables { Row }
import ./times

pub fn assignments(contents: [u8]) -> List<Assignment> {
  var found = List<Assignment>()
  for row in tables.rows("assignments.csv", contents, ["id", "due", "zone", "pieces"]) {
    id = row.required("id")
    pieces = row.items("pieces")
    if pieces.is_empty() { fail row.refusal("pieces is blank") }
    for name in [Text(id)] + pieces {
      if not folders.is_usable_name(name) { fail row.refusal("\"{name}\" {folders.naming_rule}") }
    }

    if find_assignment(found, id) is not none {
      fail row.refusal("\"{id}\" is on an earlier row too")
    }

    if Set.of(pieces.map(piece => unicode.name_key(piece))).size < pieces.size {
      fail row.refusal("two pieces have the same name")
    }

    zone_name = row.required("zone")
    local = tzdata.load(zone_name)
      else fail row.refusal("\"{zone_name}\" isn't a time zone, such as Europe/London or UTC")
    due = deadline_in(row, "due", local)
    found.push(Assignment { id, pieces, due, closes: closes_in(row, due, local), zone: local })
  }

  found
}

fn extension_rows(contents: [u8]) -> List<Row> {
  tables.rows("extensions.csv", contents, ["student", "assignment", "due"])
}

spec fn grants(row: Row, roster: Roster, all: [Assignment], granted: Extension) -> Bool {
  roster.find(row.cell("student")) == granted.student
    and find_assignment(all, row.cell("assignment")) is some(assignment)
    and assignment.id == granted.assignment
    and times.deadline(row.cell("due"), assignment.zone) == granted.due
}

pub fn extensions(contents: [u8], roster: Roster, all: [Assignment]) -> List<Extension> {
  claim if succeeds {
    result.size == extension_rows(contents).size
      and every at, row in extension_rows(contents) { grants(row, roster, all, result[at]) }
  }

  extension_rows(contents).map(row => extension_in(row, roster, all))
}

fn extension_in(row: Row, roster: Roster, all: [Assignment]) -> Extension {
  claim if succeeds { grants(row, roster, all, result) }

  assignment = assignment_in(row, all)
  Extension {
    student: roster.student_in(row),
    assignment: assignment.id,
    due: deadline_in(row, "due", assignment.zone),
  }
}

fn mark_rows(contents: [u8]) -> List<Row> {
  tables.rows("marks.csv", contents, ["student", "assignment", "mark"])
}

spec fn gives(row: Row, roster: Roster, all: [Assignment], given: Mark) -> Bool {
  roster.find(row.cell("student")) == given.student
    and find_assignment(all, row.cell("assignment"))?.id == given.assignment
    and row.cell("mark") == given.mark
    and given.mark != ""
}

// A row with a blank mark is skipped, so the file can be a list that's filled in over time.
pub fn marks(contents: [u8], roster: Roster, all: [Assignment]) -> List<Mark> {
  claim if succeeds {
    every given in result {
      any row in mark_rows(contents) { gives(row, roster, all, given) }
    }
  }

  claim if succeeds {
    every row in mark_rows(contents) {
      row.cell("mark") == "" or any given in result { gives(row, roster, all, given) }
    }
  }

  var found = Map<(Text, Text), Mark>()
  rows = mark_rows(contents)
  for at, row in rows {
    invariant every _, given in found {
      any source in rows { gives(source, roster, all, given) }
    }

    invariant every i in 0..at {
      rows[i].cell("mark") == "" or any _, given in found { gives(rows[i], roster, all, given) }
    }

    if row.cell("mark").is_empty() { continue }
    student = roster.student_in(row)
    assignment = assignment_in(row, all).id
    if found.has((student, assignment)) {
      fail row.refusal("{student} already has a mark for {assignment}")
    }

    mark = Mark { student, assignment, mark: row.cell("mark") }
    prove gives(row, roster, all, mark)
    found[(student, assignment)] = mark
  }

  found.values()
}

pub fn find_assignment(all: [Assignment], id: Str) -> read Assignment? {
  key = unicode.name_key(id)
  all.first_where(assignment => unicode.name_key(assignment.id) == key)
}

// Returns the piece's name as assignments.csv spells it.
pub fn find_piece(pieces: [Text], name: Str) -> Text? {
  claim if result is some(piece) {
    pieces.has(piece) and unicode.name_key(piece) == unicode.name_key(name)
  }

  key = unicode.name_key(name)
  pieces.first_where(piece => unicode.name_key(piece) == key)
}

pub fn assignment_in(row: Row, all: [Assignment]) -> read Assignment {
  id = row.required("assignment")
  find_assignment(all, id) else fail row.refusal("there's no assignment called \"{id}\"")
}

fn closes_in(row: Row, due: Moment, local: Zone) -> Moment? {
  if row.cell("closes").is_empty() { return none }
  closes = deadline_in(row, "closes", local)
  if closes < due { fail row.refusal("closes is earlier than due") }
  closes
}

fn deadline_in(row: Row, column: Str, local: Zone) -> Moment {
  text = row.required(column)
  times.deadline(text, local)
    else fail row.refusal("\"{text}\" isn't a deadline, such as 2027-01-05 or 2027-01-05 17:00")
}
