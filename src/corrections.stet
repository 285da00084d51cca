// Reads corrections.csv, whose cells replace those of uploads.csv and outlast a new download.
part of uploads

fn correction_rows(contents: [u8]) -> List<Row> {
  tables.rows("corrections.csv", contents, ["file"])
}

fn listed_rows(contents: [u8]) -> List<Row> { tables.rows("uploads.csv", contents, columns) }

// The correction is for the listed row's file, and has been typed into it.
spec fn applies(correction: Row, listed: Row, row: Row) -> Bool {
  opaque
  (names_file(listed, correction.written("file")) or names_file(listed, correction.cell("file")))
    and tables.is_corrected(row, listed, correction)
}

data CorrectedList {
  rows: List<Row>,
  ignored: Set<Size>,  // the positions of the rows that a correction ignores
}

fn ignores_its_file(row: Row) -> Bool { row.cell("pieces") == "-" }

// Returns the rows of uploads.csv as if the teacher had typed the corrections there.
fn corrected_list(
  contents: [u8],
  corrections: [u8],
  downloads: Map<Text, Download>,
  roster: Roster,
  assignments: [Assignment],
) -> CorrectedList {
  claim if succeeds {
    result.rows.size == listed_rows(contents).size and every at, row in listed_rows(contents) {
      identical(result.rows[at], row) or any correction in correction_rows(corrections) {
        applies(correction, row, result.rows[at])
      }
    }
  }

  // No correction is dropped.
  claim if succeeds {
    every correction in correction_rows(corrections) {
      any at, row in listed_rows(contents) { applies(correction, row, result.rows[at]) }
    }
  }

  var rows = listed_rows(contents), positions = Map<Text, Size>()
  spec listed = rows
  for at, row in rows {
    invariant every file, i in positions { i < rows.size and names_file(rows[i], file) }

    positions[downloaded_file(row, downloads)] = at
  }

  var problems = List<Text>(), corrected = Set<Size>(), ignored = Set<Size>()
  all = correction_rows(corrections)
  for done, correction in all {
    invariant rows.size == listed.size
    invariant every at, row in listed {
      identical(rows[at], row)
        or (corrected.has(at) and any one in all { applies(one, row, rows[at]) })
    }

    invariant if problems.is_empty() {
      every i in 0..done {
        any at, row in listed { corrected.has(at) and applies(all[i], row, rows[at]) }
      }
    }

    {
      file = correction.required_name("file", name => positions.has(name))
      at = positions.get(file)
        else fail correction.refusal("\"{file}\" isn't listed in uploads.csv")
      if not corrected.add(at) {
        fail correction.refusal("\"{file}\" is on an earlier row too")
      }

      rows[at].correct(correction)
      prove applies(correction, listed[at], rows[at])
      confirm_correction(correction, rows[at], roster, assignments)
      if ignores_its_file(correction) { _ = ignored.add(at) }
    } catch refusal {
      problems.extend(refusal.problems)
    }
  }

  if not problems.is_empty() { fail Refusal { problems } }
  CorrectedList { rows, ignored }
}

// What would only set a student's upload aside is refused, if it's the teacher who wrote it.
fn confirm_correction(correction: Row, corrected: Row, roster: Roster, assignments: [Assignment]) {
  if correction.cell("assignment") != "" { _ = setup.assignment_in(correction, assignments) }
  for who in correction.items("members") {
    if roster.find(who) is none { fail correction.refusal(roster.why_not_found(who)) }
  }

  if correction.items("pieces").is_empty() or ignores_its_file(correction) { return }
  assignment = told_assignment(corrected, assignments) else return
  _ = pieces_or_set_aside(corrected, assignment) catch SetAside(aside) {
    fail correction.refusal(aside.reason)
  }
}

// Nothing is asked of a file that's ignored. If it can't account for its copies, it's left out, and
// they're found to be a lost upload's.
fn Heap.add_ignored(
  edit self,
  row: Row,
  downloads: Map<Text, Download>,
  roster: Roster,
  assignments: [Assignment],
) {
  file = downloaded_file(row, downloads)
  digest = downloads.get(file)?.digest else return
  told = told_assignment(row, assignments)
  local = told?.zone else assignments.first()?.zone else return
  arrival = times.arrival(row.cell("received"), local) else return
  tag = copy_names.tag_for(arrival.stamp, digest, file)
  if @has_other_bytes(tag, digest) { return }
  if told is some(assignment) and @has_other_offset(assignment.id, tag, arrival.moment) { return }

  @digests[tag] = digest
  @ignored.push(Ignored {
    file,
    sender: sender_in(row, roster),
    received: arrival.moment,
    written_time: row.cell("received"),
    students: listed_members(row).filter_map(who => roster.find(who)),
    digest,
    tag,
  })
}
