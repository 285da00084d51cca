// Reads uploads.csv, which says who sent each file and when, and what it's for.
part corrections

import zone { Zone }
import ./copy_names
import ./course { Assignment, Doubt, Ignored, Need, Upload }
import ./file_names
import ./roster { Roster }
import ./setup
import ./tables { Refusal, Row }
import ./times { Arrival }

// A file that was found in uploads/.
pub data Download { size: Int, digest: [u8; 32] }

pub type Heap {
  pub readonly uploads: List<Upload> = [],
  pub readonly ignored: List<Ignored> = [],
  pub readonly doubts: List<Doubt> = [],
  pub readonly warnings: List<Text> = [],       // what doesn't count, and why
  digests: Map<Text, [u8; 32]> = Map(),         // by tag
  arrivals: Map<(Text, Text), Moment> = Map(),  // the first listed, by assignment and tag
}
  // A tag stands for one file's bytes, so the rest of the program can tell copies by their names.
  claim every upload in @uploads { @digests.get(upload.tag) == upload.digest }
  claim every one in @ignored { @digests.get(one.tag) == one.digest }

// A student's mistake, which keeps one upload from counting but doesn't stop the run.
data SetAside {
  reason: Text,
  needs: Need? = none,  // none if no correction could make it count
}

const columns: [Str; 3] = ["file", "sender", "received"]

// The row names this student among its members, or has none and names them as its sender.
spec fn names_member(row: Row, roster: Roster, student: Str) -> Bool {
  if row.items("members").is_empty() {
    roster.find(row.cell("sender")) == student
  } else {
    any who in row.items("members") { roster.find(who) == student }
  }
}

spec fn are_members(members: [Text], row: Row, roster: Roster) -> Bool {
  every student: Text { members.has(student) == names_member(row, roster, student) }
}

pub spec fn names_file(row: Row, file: Str) -> Bool {
  file == row.written("file") or file == row.cell("file")
}

// The upload has the row's file and members, and its time, read in the assignment's zone.
spec fn is_from(upload: Upload, row: Row, roster: Roster, assignments: [Assignment]) -> Bool {
  names_file(row, upload.file)
    and are_members(upload.members, row, roster)
    and any assignment in assignments {
      assignment.id == upload.assignment
        and times.arrival(row.cell("received"), assignment.zone)?.moment == upload.received
    }
}

spec fn is_covered(row: Row, uploads: [Upload], roster: Roster, assignments: [Assignment]) -> Bool {
  row.cell("pieces") == "-" or any upload in uploads { is_from(upload, row, roster, assignments) }
}

// The doubt has the row's file, time and members.
spec fn is_about(doubt: Doubt, row: Row, roster: Roster) -> Bool {
  names_file(row, doubt.file)
    and doubt.written_time == row.cell("received")
    and are_members(doubt.members, row, roster)
}

// A row whose file or time is lost is refused and not skipped, as it may be an on-time piece that a
// late one would then displace.
pub fn read(
  contents: [u8],
  corrections: [u8],
  downloads: Map<Text, Download>,
  roster: Roster,
  assignments: [Assignment],
) -> Heap {
  claim if succeeds {
    every upload in result.uploads {
      any row in corrected_list(contents, corrections, downloads, roster, assignments).rows {
        is_from(upload, row, roster, assignments)
      }
    }
  }

  // A row is never dropped without a word, unless it says to ignore its file.
  claim if succeeds and result.warnings.is_empty() {
    every row in corrected_list(contents, corrections, downloads, roster, assignments).rows {
      is_covered(row, result.uploads, roster, assignments)
    }
  }

  claim if succeeds {
    every doubt in result.doubts {
      any row in corrected_list(contents, corrections, downloads, roster, assignments).rows {
        is_about(doubt, row, roster)
      }
    }
  }

  // A doubtful file gives no credit, since only uploads do.
  claim if succeeds {
    every doubt in result.doubts {
      every upload in result.uploads { upload.file != doubt.file }
    }
  }

  var heap = Heap {}, problems = List<Text>(), listed = Set<Text>()
  CorrectedList { rows, ignored } =
    corrected_list(contents, corrections, downloads, roster, assignments)
  for at, row in rows {
    invariant if problems.is_empty() and heap.warnings.is_empty() {
      every i in 0..at { is_covered(rows[i], heap.uploads, roster, assignments) }
    }

    file = downloaded_file(row, downloads)
    if not listed.add(file) {
      problems.push(row.remark("\"{file}\" is on an earlier row too"))
    } else if not ignores_its_file(row) {
      heap.add_or_set_aside(row, downloads, roster, assignments) catch refusal {
        problems.extend(refusal.problems)
      }
    }
  }

  if not problems.is_empty() { fail Refusal { problems } }
  for at, row in rows {
    if ignored.has(at) { heap.add_ignored(row, downloads, roster, assignments) }
  }

  heap.warnings.append(rows.flat_map(row => stray_names(row, roster)))
  for file, _ in downloads {
    if not listed.has(file) {
      heap.warnings.push("uploads/{file} isn't listed in uploads.csv")
    }
  }

  heap
}

const stray_name = "is under a blank heading, so it gives no credit. List partners under members"

// A cell with no heading is usually a note, but one that names a student may be a partner.
fn stray_names(row: Row, roster: Roster) -> List<Text> {
  row.unheaded
    .filter(cell => tables.items_in(cell).any(who => roster.knows(who)))
    .map(cell => row.remark("\"{cell}\" {stray_name}"))
}

fn Heap.add_or_set_aside(
  edit self,
  row: Row,
  downloads: Map<Text, Download>,
  roster: Roster,
  assignments: [Assignment],
) {
  // The row gives an upload, a doubt or neither.
  claim @uploads == old @uploads
    or (@uploads.last() is some(added)
      and @uploads == old @uploads + [added]
      and added.file == downloaded_file(row, downloads)
      and is_from(added, row, roster, assignments)
      and @doubts == old @doubts)
  claim @doubts == old @doubts
    or (@doubts.last() is some(added)
      and @doubts == old @doubts + [added]
      and added.file == downloaded_file(row, downloads)
      and is_about(added, row, roster))
  claim @warnings.size >= old @warnings.size
  claim if succeeds and @warnings.is_empty() { @uploads != old @uploads }
  claim if fails Refusal(refusal) { not refusal.problems.is_empty() }

  @add(row, downloads, roster, assignments) catch SetAside(aside) {
    file = downloaded_file(row, downloads)
    @warnings.push(row.remark("\"{file}\" is set aside: {aside.reason}"))
    if aside.needs is some(needs) and downloads.get(file)?.size != 0 {
      @doubts.push(doubt_in(row, file, needs, roster, assignments))
    }
  }
}

fn doubt_in(row: Row, file: Str, needs: Need, roster: Roster, assignments: [Assignment]) -> Doubt {
  _ = arrival_in(row, Zone.new_utc())  // A time that's readable in one zone is so in all.
  Doubt {
    file,
    sender: row.cell("sender"),
    written_time: row.cell("received"),
    assignment: told_assignment(row, assignments)?.id,
    members: listed_members(row).filter_map(who => roster.find(who)),
    needs,
  }
}

fn Heap.add(
  edit self,
  row: Row,
  downloads: Map<Text, Download>,
  roster: Roster,
  assignments: [Assignment],
) {
  claim if fails {
    @uploads == old @uploads
  } else {
    @uploads.last() is some(added)
      and @uploads == old @uploads + [added]
      and added.file == downloaded_file(row, downloads)
      and is_from(added, row, roster, assignments)
  }

  claim @doubts == old @doubts
  claim @warnings.size >= old @warnings.size
  claim if fails Refusal(refusal) { not refusal.problems.is_empty() }

  file = downloaded_file(row, downloads)
  if file_names.is_clutter(file) {
    fail SetAside { reason: "it's named like a file manager's own" }
  }

  download = downloads.get(file) else fail row.refusal("\"{file}\" isn't a file in uploads/")
  assignment = assignment_or_set_aside(row, assignments)
  arrival = arrival_in(row, assignment.zone)
  if download.size == 0 { fail SetAside { reason: "it's empty" } }
  pieces = pieces_or_set_aside(row, assignment)
  members = @members_or_set_aside(row, roster)

  upload = Upload {
    file,
    sender: sender_in(row, roster),
    received: arrival.moment,
    written_time: row.cell("received"),
    assignment: assignment.id,
    pieces,
    members,
    digest: download.digest,
    tag: copy_names.tag_for(arrival.stamp, download.digest, file),
  }

  @push(row, upload)
}

fn sender_in(row: Row, roster: Roster) -> Text {
  roster.find(row.cell("sender")) else row.cell("sender")
}

const name_clash = "differ in bytes or offset, but their copies would have one name. Change either's time by a second"

// A tag has only 32 bits of the hash, so a student can easily make two files that share it. Nor has
// it an offset, or the fraction of a second that may lie between two clicks.
fn Heap.push(edit self, row: Row, take upload: Upload) {
  has_other_bytes = @has_other_bytes(upload.tag, upload.digest)
  if has_other_bytes or @has_other_offset(upload.assignment, upload.tag, upload.received) {
    other = @uploads.first_where(
      earlier => earlier.tag == upload.tag
        and (has_other_bytes or earlier.assignment == upload.assignment)
    ) else panic("each tag came from an upload")
    fail row.refusal("\"{upload.file}\" and \"{other.file}\" {name_clash}")
  }

  _ = @arrivals.get_or_insert((upload.assignment, Text(upload.tag)), upload.received)
  @digests[upload.tag] = upload.digest
  @uploads.push(upload)
}

fn Heap.has_other_bytes(self, tag: Str, digest: [u8; 32]) -> Bool {
  @digests.get(tag) is some(other) and other != digest
}

fn Heap.has_other_offset(self, assignment: Str, tag: Str, received: Moment) -> Bool {
  first = @arrivals.get((Text(assignment), Text(tag))) else return false
  not (first - 1s < received < first + 1s)
}

fn downloaded_file(row: Row, downloads: Map<Text, Download>) -> Text {
  row.required_name("file", name => downloads.has(name))
}

fn arrival_in(row: Row, local: Zone) -> Arrival {
  received = row.required("received")
  times.arrival(received, local)
    else fail row.refusal("\"{received}\" isn't a time, such as 2027-01-05 14:03")
}

fn assignment_or_set_aside(row: Row, assignments: [Assignment]) -> read Assignment {
  var id = Text(row.cell("assignment"))
  if id.is_empty() {
    id = file_names.assignment_of(row.cell("file"), assignments) else fail SetAside {
      reason: "its name doesn't say which assignment it's for",
      needs: :assignment,
    }
  }

  setup.find_assignment(assignments, id)
    else fail SetAside { reason: "there's no assignment called \"{id}\"", needs: :assignment }
}

fn told_assignment(row: Row, assignments: [Assignment]) -> read Assignment? {
  assignment_or_set_aside(row, assignments) catch SetAside(_) { return none }
}

fn pieces_or_set_aside(row: Row, assignment: Assignment) -> List<Text> {
  names = row.items("pieces")
  if names.is_empty() {
    piece = file_names.piece_of(row.cell("file"), assignment) else fail SetAside {
      reason: "its name doesn't say which piece of {assignment.id} it is",
      needs: :pieces,
    }

    return [piece]
  }

  names.map(name => {
    setup.find_piece(assignment.pieces, name) else fail SetAside {
      reason: "{assignment.id} has no piece called \"{name}\"",
      needs: :pieces,
    }
  })
}

// An upload counts for the members that it lists, or if it lists none, for its sender.
fn listed_members(row: Row) -> List<Text> {
  var listed = row.items("members")
  if listed.is_empty() { listed.push(row.cell("sender")) }
  listed
}

fn Heap.members_or_set_aside(edit self, row: Row, roster: Roster) -> List<Text> {
  claim if succeeds { are_members(result, row, roster) }
  claim @warnings.size >= old @warnings.size

  listed = listed_members(row)
  members = listed.filter_map(who => roster.find(who))
  unknown = listed.filter(who => roster.find(who) is none).map(who => roster.why_not_found(who))
  if members.is_empty() {
    fail SetAside { reason: unknown.join(", and "), needs: :members }
  }

  for reason in unknown {
    @warnings.push(row.remark("{reason}, so it counts only for the others"))
  }

  members
}
