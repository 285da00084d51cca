// Decides which copies stop a run, and what the teacher is told about each.
//
// The copies of lost uploads and of former pieces show in the folders, so `confirm_found` refuses
// them first. Misplaced and displaced copies show in what a sort would do, so `confirm_plans`
// refuses those.
import io
import ./copy_names { joined, stem_of }
import ./course { Assignment, Course, Ignored, Upload, deadline }
import ./filing { Plan }
import ./folders { Held, Holdings }
import ./record { Filed, Listing, Record }
import ./shelving { starts_with_file }
import ./tables { Refusal }
import ./times
import ./work { Piece, Work }

const lost_upload = "is from an upload that's no longer listed, or has changed. Restore it, or take this copy out of the course"
const former_piece = "is a copy of a piece that's been renamed or dropped. Restore the piece in assignments.csv, or take this copy out"
const displaced_copy = "came on time but no longer counts here, and a late upload would take its place. Restore its upload, choose the late one, or take this copy out"
const misplaced_copy = "is a copy that no sort filed for this work and piece. Undo your change, or correct the upload in corrections.csv"

// `has_digest` reads the file at a path, so it's only asked where a name leaves the question open.
pub fn confirm_found(
  course: Course,
  holdings: Holdings,
  record: Record?,
  has_digest: fn(Str, [u8; 32]) -> Bool fails io.Error,
) {
  var lost = Set.of(lost_by_name(course, holdings, record is not none, has_digest))
  var former = List<Text>()
  if record is some(earlier) {
    // It takes both searches to notice a loss. Names work without a record, and for a copy that's
    // older than it. But only the record knows a copy that's been renamed or is outside marking/,
    // and can tell a lost upload from a listed twin, whose copy has the same name.
    all = folders_of(course, holdings)
    lost.extend(lost_by_record(course, all, earlier))
    former = all.flat_map(folders => former_copies(course, folders, earlier, has_digest))
  }

  refuse_any(lost.map(path => "{path} {lost_upload}") + former.map(path => "{path} {former_piece}"))
}

pub fn confirm_plans(course: Course, record: Record?, plans: [Plan]) {
  claim if succeeds and record is some(earlier) {
    every plan in plans { takes_out_only_filed(earlier, plan) }
  }

  claim if succeeds {
    every plan in plans { not displaces_a_copy(course, plan.work) }
  }

  claim last misplaced_copies returned paths
    and fails == (not paths.is_empty() or any plan in plans { displaces_a_copy(course, plan.work) })

  refuse_any(misplaced_copies(record, plans).map(path => "{path} {misplaced_copy}"))
  displaced = plans.flat_map(plan => displaced_copies(course, plan.work))
  refuse_any(displaced.map(path => "{path} {displaced_copy}"))
}

fn refuse_any(take problems: List<Text>) {
  if not problems.is_empty() { fail Refusal { problems } }
}

// One work's folders, on every shelf.
data Folders { assignment: read Assignment, student: Str, held: [Held] }

// Leaves out the works that have no files.
fn folders_of(course: Course, holdings: Holdings) -> List<Folders> {
  var all = List<Folders>()
  for assignment in course.assignments {
    for student in course.students {
      held = holdings.get((assignment.id, student.id)) else continue
      all.push(Folders { assignment, student: student.id, held })
    }
  }

  all
}

fn Folders.path_of(self, file: Held) -> Text {
  "{file.place.shelf.folder(@assignment.id, @student)}/{file.place.name}"
}

fn Folders.has_in_marking(self, name: Str) -> Bool {
  @held.any(file => file.place.shelf is :marking and file.place.name == name)
}

// The files that make the work marked, unless they turn out not to be the teacher's.
fn Folders.signs_of_marking(self) -> List<Held> {
  @held.filter(file => file.place.shelf is :marking and not file.is_exact_copy)
}

// What's listed, by the time and hash in its copies' names.
data ByStem { uploads: Map<Text, List<Upload>>, ignored: Map<Text, List<Ignored>> }

// Returns the paths of the files in marking folders whose names show that their uploads may be
// lost. If such a piece were forgotten, a late one could take its place.
pub fn lost_by_name(
  course: Course,
  holdings: Holdings,
  has_record: Bool,
  has_digest: fn(Str, [u8; 32]) -> Bool fails io.Error,
) -> List<Text> {
  marked = folders_of(course, holdings).filter(folders => not folders.signs_of_marking().is_empty())
  if marked.is_empty() { return [] }
  by_stem = ByStem {
    uploads: course.uploads.group_by(upload => Text(stem_of(upload.tag))),
    ignored: course.ignored.group_by(one => Text(stem_of(one.tag))),
  }

  marked.flat_map(folders => {
    folders.signs_of_marking()
      .filter(file => looks_lost(folders, file, by_stem, has_record, has_digest))
      .map(file => folders.path_of(file))
  })
}

// A file that doesn't look lost is the teacher's: no copy could have its name, or it's a listed
// upload's copy that was edited, or saved under another ending.
fn looks_lost(
  folders: Folders,
  file: Held,
  by_stem: ByStem,
  has_record: Bool,
  has_digest: fn(Str, [u8; 32]) -> Bool fails io.Error,
) -> Bool {
  (piece, tag) = copy_names.split(file.place.name, folders.assignment.pieces) else return false

  // A file that has a listed copy's very name finds itself in the folder.
  uploads: [Upload] = by_stem.uploads.get(stem_of(tag)) else []
  belongs_here = uploads.any(upload => {
    upload.is_for(folders.assignment.id, folders.student, piece)
      or folders.has_in_marking(upload.copy_name(piece))
  })

  // An ignored upload's row may no longer name the student, and a record would show a twin's loss.
  ignored: [Ignored] = by_stem.ignored.get(stem_of(tag)) else []
  is_ignored = ignored.any(one => {
    has_record
      or one.students.has(folders.student)
      or folders.has_in_marking(copy_names.join(piece, one.tag))
  })

  if belongs_here or is_ignored or not copy_names.is_tag(tag) { return false }

  // Partners may send the same bytes at the same time, so one's upload can't vouch for what may be
  // the copy of the other's.
  digests = uploads.map(upload => upload.digest) + ignored.map(one => one.digest)
  digests.is_empty() or digests.any(digest => has_digest(folders.path_of(file), digest))
}

// Returns the paths of the files in marking folders that are, or stand for, a lost upload's copy,
// and of the copies on other shelves that are all that's left of a student's on-time piece.
fn lost_by_record(course: Course, all: [Folders], record: Record) -> List<Text> {
  listing = Listing(course, record)
  var paths = List<Text>(), by_assignment = Map<Text, List<Upload>>()
  for folders in all {
    Folders { assignment, student, held } = folders
    for one in record.filed_for(assignment.id, student) {
      if not assignment.pieces.has(one.piece) or listing.find(one.origin) is not none { continue }
      uploads = by_assignment.get_or_insert_by(assignment.id, () => {
        course.uploads.filter(upload => upload.assignment == assignment.id)
      })

      attempts = uploads.filter(upload => upload.is_for(assignment.id, student, one.piece))
      due = deadline(assignment, student, course.extensions)
      is_needed = times.came_by(one.origin.written_time, assignment.zone, due)
        and attempts.all(upload => upload.received > due)
        and not record.was_ignored(one)
      for file in held {
        stops_run = match file.place.shelf {
          :marking => is_or_stands_for(folders, file, one, attempts)
          :alternatives | :history => is_needed and file.place.name == one.name()
          :spares => false
        }

        if stops_run { paths.push(folders.path_of(file)) }
      }
    }
  }

  paths
}

// A file of the teacher's only stands for a copy if no version of the piece has its own name there.
fn is_or_stands_for(folders: Folders, file: Held, one: Filed, attempts: [Upload]) -> Bool {
  own_names = [one.name()] + attempts.map(upload => upload.copy_name(one.piece))
  if own_names.any(name => folders.has_in_marking(name)) { return file.place.name == one.name() }
  not file.is_exact_copy
    and copy_names.is_named_after(file.place.name, one.piece, one.tag, folders.assignment.pieces)
}

// Returns the paths of the unchanged copies of former pieces, if they're all that would make the
// work marked. Only the record tells them from copies that the teacher renamed.
fn former_copies(
  course: Course,
  folders: Folders,
  record: Record,
  has_digest: fn(Str, [u8; 32]) -> Bool fails io.Error,
) -> List<Text> {
  Folders { assignment, student, .. } = folders
  former =
    record.filed_for(assignment.id, student).filter(one => not assignment.pieces.has(one.piece))
  if former.is_empty()
      or course.marks.any(given => given.student == student and given.assignment == assignment.id) {
    return []
  }

  signs = folders.signs_of_marking()
  are_all_former = signs.all(file => former.any(one => {
    one.name() == file.place.name and has_digest(folders.path_of(file), one.origin.digest)
  }))

  if are_all_former { signs.map(file => folders.path_of(file)) } else { [] }
}

// Whatever the plan takes out of its marking folder is an attempt's copy, or one that an earlier
// sort filed for that work or was already taking out.
pub spec fn takes_out_only_filed(record: Record, plan: Plan) -> Bool {
  every step in plan.steps {
    if step is :move(from, _) and from.shelf is :marking {
      plan.work.has_attempt_named(from.name)
        or record.find(plan.work, from.name) is not none
        or record.leaving.has(plan.work.path_of(from))
    }
  }
}

// Returns the paths of the copies that the plans would take out of marking folders, though it was
// the teacher who gave them to that work and piece. Without a record, those can't be told
// from the copies that a sort filed.
pub fn misplaced_copies(record: Record?, plans: [Plan]) -> List<Text> {
  if record is some(earlier) { unfiled_copies(earlier, plans) } else { [] }
}

fn unfiled_copies(record: Record, plans: [Plan]) -> List<Text> {
  claim if result.is_empty() {
    every plan in plans { takes_out_only_filed(record, plan) }
  }

  claim result.is_empty() or any plan in plans {
    any step in plan.steps {
      step is :move(from, to)
        and from.shelf is :marking
        and (to.shelf is :spares or record.find(plan.work, from.name) is none)
    }
  }

  var vanished = Set<[u8; 32]>()  // the digests of the copies that would be made again
  for plan in plans {
    for step in plan.steps {
      if step is :add(upload, to) and record.find(plan.work, to.name) is not none {
        _ = vanished.add(upload.digest)
      }
    }
  }

  var paths = List<Text>()
  for plan in plans {
    for step in plan.steps {
      :move(from, to) = step else continue
      copy_path = plan.work.path_of(from)
      if from.shelf is not :marking or record.leaving.has(copy_path) { continue }
      is_misplaced = match record.find(plan.work, from.name) {
        none => not plan.work.has_attempt_named(from.name)
        // The copy that a sort filed is on another shelf, so this is one that vanished, renamed.
        some(one) => to.shelf is :spares and vanished.has(one.origin.digest)
      }

      if is_misplaced { paths.push(copy_path) }
    }
  }

  paths
}

// The marking folder has a copy with this tag, though none of the piece's attempts has it, and what
// counts now is late and wasn't chosen.
spec fn gives_way_to_late(work: Work, piece: Piece, tag: Str) -> Bool {
  piece.counted is some(counted)
    and counted.is_late()
    and not counted.is_chosen
    and starts_with_file(work, :marking, joined(piece.name, tag))
    and piece.attempts.all(attempt => attempt.upload.tag != tag)
}

pub spec fn has_displaced_copy(course: Course, work: Work, piece: Piece) -> Bool {
  (any upload in course.uploads {
    gives_way_to_late(work, piece, upload.tag) and looks_on_time(work, upload)
  })
    or any one in course.ignored {
      gives_way_to_late(work, piece, one.tag)
        and times.is_no_later(one.written_time, work.zone, work.due)
    }
}

pub spec fn displaces_a_copy(course: Course, work: Work) -> Bool {
  opaque
  not work.is_marked and any piece in work.pieces { has_displaced_copy(course, work, piece) }
}

// Returns the paths of the on-time copies in a marking folder that no longer count for their piece,
// and that a late upload would replace without the teacher's choice. The download may have lost
// such a copy's upload, and only list someone else's with the same time and bytes.
fn displaced_copies(course: Course, work: Work) -> List<Text> {
  claim result.is_empty() != displaces_a_copy(course, work)

  if work.is_marked { return [] }
  work.pieces.flat_map(piece => displaced_in(course, work, piece))
}

fn displaced_in(course: Course, work: Work, piece: Piece) -> List<Text> {
  claim result.is_empty() != has_displaced_copy(course, work, piece)

  counted = piece.counted else return []
  if not counted.is_late() or counted.is_chosen { return [] }
  work.held
    .filter(
      file => file.place.shelf is :marking
        and is_on_time_stray(course, work, piece, file.place.name)
    )
    .map(file => work.path_of(file.place))
}

// Whether this is the name of a copy that looks on time, but is none of the piece's attempts'.
fn is_on_time_stray(course: Course, work: Work, piece: Piece, name: Str) -> Bool {
  claim result
    == (piece.attempts.all(attempt => name != joined(piece.name, attempt.upload.tag))
      and ((any upload in course.uploads {
        name == joined(piece.name, upload.tag) and looks_on_time(work, upload)
      })
        or any one in course.ignored {
          name == joined(piece.name, one.tag)
            and times.is_no_later(one.written_time, work.zone, work.due)
        }))

  tag = copy_names.after_piece(name, piece.name) else return false
  if piece.attempts.any(attempt => attempt.upload.tag == tag) { return false }

  // An ignored upload may no longer say which assignment it was for, so its time is read in the
  // work's zone.
  course.uploads.any(upload => upload.tag == tag and looks_on_time(work, upload))
    or course.ignored.any(
      one => one.tag == tag and times.came_by(one.written_time, work.zone, work.due)
    )
}

// Whether a copy with this upload's tag may have come on time for this work. Another assignment may
// have another zone, in which the same written time is later.
fn looks_on_time(work: Work, upload: Upload) -> Bool {
  claim if upload.received <= work.due { result }
  claim if upload.assignment == work.assignment { result == (upload.received <= work.due) }

  if upload.received <= work.due { return true }
  upload.assignment != work.assignment
    and times.read_stamp(copy_names.stamp_of(upload.tag), work.zone) is some(arrival)
    and arrival.moment <= work.due
}
