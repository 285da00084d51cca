// Reads corrections.csv, whose cells replace those of uploads.csv and outlast a new download.
part of uploads

fn correction_rows(contents: [u8]) -> List<Row> {
  tables.rows("corrections.csv", contents, ["file"])
}

// Returns the rows of uploads.csv as if the teacher had typed the corrections there.
fn corrected_rows(
  contents: [u8],
  corrections: [u8],
  downloads: Map<Text, Download>,
  roster: Roster,
  assignments: [Assignment],
) -> List<Row> {
  var rows = tables.rows("uploads.csv", contents, columns), positions = Map<Text, Size>()
  for at, row in rows { positions[file_in(row, name => downloads.has(name))] = at }

  var problems = List<Text>(), corrected = Set<Size>()
  for correction in correction_rows(corrections) {
    {
      file = file_in(correction, name => positions.has(name))
      at = positions.get(file)
        else fail correction.refusal("\"{file}\" isn't listed in uploads.csv")
      if not corrected.add(at) {
        fail correction.refusal("\"{file}\" is on an earlier row too")
      }

      rows[at].correct(correction)
      confirm_correction(correction, rows[at], roster, assignments)
    } catch refusal {
      problems.extend(refusal.problems)
    }
  }

  if not problems.is_empty() { fail Refusal { problems } }
  rows
}

// What would only set a student's upload aside is refused, if it's the teacher who wrote it.
fn confirm_correction(correction: Row, corrected: Row, roster: Roster, assignments: [Assignment]) {
  if correction.cell("assignment") != "" { _ = setup.assignment_in(correction, assignments) }
  for who in correction.items("members") {
    if roster.find(who) is none { fail correction.refusal(roster.doubt(who)) }
  }

  if correction.items("pieces").is_empty() or corrected.is_withdrawn { return }
  assignment = told_assignment(corrected, assignments) else return
  _ = pieces_in(corrected, assignment) catch SetAside(aside) {
    fail correction.refusal(aside.reason)
  }
}
