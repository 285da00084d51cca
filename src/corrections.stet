// Reads corrections.csv, whose cells replace those of uploads.csv and outlast a new download.
part of uploads

fn correction_rows(contents: [u8]) -> List<Row> {
  tables.rows("corrections.csv", contents, ["file"])
}

fn listed_rows(contents: [u8]) -> List<Row> { tables.rows("uploads.csv", contents, columns) }

// The correction is for the listed row's file, and has been typed into it.
spec fn applies(correction: Row, listed: Row, row: Row) -> Bool {
  opaque
  (names_file(listed, correction.written("file")) or names_file(listed, correction.cell("file")))
    and tables.is_corrected(row, listed, correction)
}

// Returns the rows of uploads.csv as if the teacher had typed the corrections there.
fn corrected_rows(
  contents: [u8],
  corrections: [u8],
  downloads: Map<Text, Download>,
  roster: Roster,
  assignments: [Assignment],
) -> List<Row> {
  claim if succeeds {
    result.size == listed_rows(contents).size and every at, row in listed_rows(contents) {
      identical(result[at], row)
        or any correction in correction_rows(corrections) { applies(correction, row, result[at]) }
    }
  }

  // No correction is dropped.
  claim if succeeds {
    every correction in correction_rows(corrections) {
      any at, row in listed_rows(contents) { applies(correction, row, result[at]) }
    }
  }

  var rows = listed_rows(contents), positions = Map<Text, Size>()
  spec listed = rows
  for at, row in rows {
    invariant every file, i in positions { i < rows.size and names_file(rows[i], file) }

    positions[downloaded_file(row, downloads)] = at
  }

  var problems = List<Text>(), corrected = Set<Size>()
  all = correction_rows(corrections)
  for done, correction in all {
    invariant rows.size == listed.size
    invariant every at, row in listed {
      identical(rows[at], row)
        or (corrected.has(at) and any one in all { applies(one, row, rows[at]) })
    }

    invariant if problems.is_empty() {
      every i in 0..done {
        any at, row in listed { corrected.has(at) and applies(all[i], row, rows[at]) }
      }
    }

    {
      file = correction.required_name("file", name => positions.has(name))
      at = positions.get(file)
        else fail correction.refusal("\"{file}\" isn't listed in uploads.csv")
      if not corrected.add(at) {
        fail correction.refusal("\"{file}\" is on an earlier row too")
      }

      rows[at].correct(correction)
      prove applies(correction, listed[at], rows[at])
      confirm_correction(correction, rows[at], roster, assignments)
    } catch refusal {
      problems.extend(refusal.problems)
    }
  }

  if not problems.is_empty() { fail Refusal { problems } }
  rows
}

// What would only set a student's upload aside is refused, if it's the teacher who wrote it.
fn confirm_correction(correction: Row, corrected: Row, roster: Roster, assignments: [Assignment]) {
  if correction.cell("assignment") != "" { _ = setup.assignment_in(correction, assignments) }
  for who in correction.items("members") {
    if roster.find(who) is none { fail correction.refusal(roster.why_not_found(who)) }
  }

  if correction.items("pieces").is_empty() or corrected.is_withdrawn { return }
  assignment = told_assignment(corrected, assignments) else return
  _ = pieces_or_set_aside(corrected, assignment) catch SetAside(aside) {
    fail correction.refusal(aside.reason)
  }
}
