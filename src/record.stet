// Remembers which upload each copy was made from. A copy's name can't tell that from another with
// the same time and bytes.
import bytes { Bytes }
import unicode
import ./copy_names
import ./course { Assignment, Course, Upload, deadline }
import ./filing { Plan }
import ./folders { Held, Holdings }
import ./tables { Refusal }
import ./times
import ./work { Work }

pub const path = ".filed"

// What tells one upload from another. Its assignment, pieces and members may all be corrected.
pub data Origin { file: Text, sender: Text, written_time: Text, received: Moment, digest: [u8; 32] }

pub data Filed {
  piece: Text,
  tag: Text,
  origin: Origin,
  // Whether a correction ignored the upload in the last sort that listed it. Older records lack it.
  was_ignored: Bool? = none,
}

pub data Record {
  // The copies in each work's folders, by the keys of its assignment's and its student's ids.
  copies: Map<(Text, Text), List<Filed>> = Map(),
  // The files that were withdrawn or doubtful, which may have no copies to be known by.
  uncounted: Set<Text> = Set(),
  // The paths of the copies that an unfinished sort was taking out of marking folders. What it left
  // half done can look like the teacher's renaming.
  leaving: Set<Text> = Set(),
}

pub Record is Bytes { is_saved = true }

pub fn Record.read(contents: [u8]) -> Record {
  bytes.try_decode<Record>(contents)
    else fail Refusal { problems: ["{path} is damaged. Restore it, or take it out to start anew"] }
}

pub fn Record.contents(self) -> List<u8> { bytes.encode(self) }

pub fn Filed.name(self) -> Text { copy_names.join(@piece, @tag) }

fn key_of(assignment: Str, student: Str) -> (Text, Text) {
  (unicode.name_key(assignment), unicode.name_key(student))
}

fn origin_of(upload: Upload) -> Origin {
  Origin {
    file: upload.file,
    sender: unicode.name_key(upload.sender),
    written_time: upload.written_time,
    received: upload.received,
    digest: upload.digest,
  }
}

// The uploads that count now, or are withdrawn.
type Listing {
  by_file: Map<Text, Origin>,
  by_sender: Map<(Text, [u8; 32]), List<Origin>>,  // and by their bytes
  recorded_files: Set<Text>,
}

fn Listing.new(uploads: [Upload], record: Record) -> Listing {
  var recorded_files = Set<Text>()
  for _, copies in record.copies { recorded_files.extend(copies.map(one => one.origin.file)) }
  var listing = Listing { by_file: Map(), by_sender: Map(), recorded_files }
  for upload in uploads {
    origin = origin_of(upload)
    listing.by_file[origin.file] = origin

    // A withdrawn upload may be an earlier one, renamed, but it can't make up for a twin's loss.
    is_new = not listing.recorded_files.has(origin.file) and not record.uncounted.has(origin.file)
    if is_new or not upload.is_withdrawn() {
      listing.by_sender.get_or_insert((origin.sender, origin.digest), []).push(origin)
    }
  }

  listing
}

// Returns the upload as it's listed now, or none if it's lost: no row has its time and bytes
// together with either its file's name or its sender.
fn Listing.find(self, earlier: Origin) -> Origin? {
  if @by_file.get(earlier.file) is some(origin)
      and origin.digest == earlier.digest
      and keeps_time(origin, earlier) {
    return origin
  }

  // A file that's new may be this one, renamed. Any other was a separate upload all along, so it
  // needs the very same moment, and a blank isn't a sender that they share.
  others = try @by_sender.get((earlier.sender, earlier.digest))
  others.first_where(other => not @recorded_files.has(other.file) and keeps_time(other, earlier))
    else others.first_where(other => other.received == earlier.received and other.sender != "")
}

// A corrected assignment or zone gives the same written time another moment.
fn keeps_time(origin: Origin, earlier: Origin) -> Bool {
  origin.received == earlier.received or origin.written_time == earlier.written_time
}

// An older record kept no lost upload's copy outside marking/, so its list of files tells as much.
fn Record.was_ignored(self, one: Filed) -> Bool {
  one.was_ignored else @uncounted.has(one.origin.file)
}

// Returns the paths of the files in marking folders that are, or stand for, a lost upload's copy,
// and of the copies on other shelves that are all that's left of a student's on-time piece.
pub fn Record.lost_copies(self, course: Course, holdings: Holdings) -> List<Text> {
  listing = Listing(course.uploads, self)
  var paths = List<Text>()
  for assignment in course.assignments {
    uploads = course.uploads.filter(upload => upload.assignment == assignment.id)
    for student in course.students {
      copies = @copies.get(key_of(assignment.id, student.id)) else continue
      held = holdings.get((assignment.id, student.id)) else continue
      for one in copies {
        if not assignment.pieces.has(one.piece) or listing.find(one.origin) is not none { continue }
        attempts = uploads.filter(upload => upload.is_for(assignment.id, student.id, one.piece))
        due = deadline(assignment, student.id, course.extensions)
        is_needed = times.came_by(one.origin.written_time, assignment.zone, due)
          and attempts.all(upload => upload.received > due)
          and not @was_ignored(one)
        marking = held.filter(file => file.place.shelf is :marking)
        for file in held {
          stops_run = match file.place.shelf {
            :marking => is_or_stands_for(file, one, marking, attempts, assignment)
            :alternatives | :history => is_needed and file.place.name == one.name()
            :spares => false
          }

          if stops_run {
            paths.push("{file.place.shelf.folder(assignment.id, student.id)}/{file.place.name}")
          }
        }
      }
    }
  }

  paths
}

fn is_or_stands_for(
  file: Held,
  one: Filed,
  marking: [Held],
  attempts: [Upload],
  assignment: Assignment,
) -> Bool {
  own_names = [one.name()] + attempts.map(upload => upload.copy_name(one.piece))
  has_own_name = marking.any(there => own_names.has(there.place.name))
  if has_own_name { return file.place.name == one.name() }
  not file.is_exact_copy
    and copy_names.is_named_after(file.place.name, one.piece, one.tag, assignment.pieces)
}

// Returns the copies that were made for pieces that the assignment no longer has.
pub fn Record.former_copies(self, assignment: Assignment, student: Str) -> List<Filed> {
  copies = @copies.get(key_of(assignment.id, student)) else return []
  copies.filter(one => not assignment.pieces.has(one.piece))
}

fn Record.find(self, work: Work, name: Str) -> Filed? {
  copies = try @copies.get(key_of(work.assignment, work.student.id))
  copies.first_where(one => one.name() == name)
}

// Whatever the plan takes out of its marking folder is an attempt's copy, or one that an earlier
// sort filed for that work or was already taking out.
pub spec fn takes_out_only_filed(record: Record, plan: Plan) -> Bool {
  every step in plan.steps {
    if step is :move(from, _) and from.shelf is :marking {
      plan.work.has_attempt_named(from.name)
        or record.find(plan.work, from.name) is not none
        or record.leaving.has(plan.work.path_of(from))
    }
  }
}

// Returns the paths of the copies that the plans would take out of marking folders, though it was
// the teacher who gave them to that work and piece.
pub fn Record.misplaced_copies(self, plans: [Plan]) -> List<Text> {
  claim if result.is_empty() {
    every plan in plans { takes_out_only_filed(self, plan) }
  }

  claim result.is_empty() or any plan in plans {
    any step in plan.steps {
      step is :move(from, to)
        and from.shelf is :marking
        and (to.shelf is :spares or @find(plan.work, from.name) is none)
    }
  }

  var vanished = Set<[u8; 32]>()  // the digests of the copies that would be made again
  for plan in plans {
    for step in plan.steps {
      if step is :add(upload, to) and @find(plan.work, to.name) is not none {
        _ = vanished.add(upload.digest)
      }
    }
  }

  var paths = List<Text>()
  for plan in plans {
    for step in plan.steps {
      :move(from, to) = step else continue
      copy_path = plan.work.path_of(from)
      if from.shelf is not :marking or @leaving.has(copy_path) { continue }
      is_misplaced = match @find(plan.work, from.name) {
        none => not plan.work.has_attempt_named(from.name)
        // The copy that a sort filed is on another shelf, so this is one that vanished, renamed.
        some(one) => to.shelf is :spares and vanished.has(one.origin.digest)
      }

      if is_misplaced { paths.push(copy_path) }
    }
  }

  paths
}

// Returns the record for a sort to leave. It has every attempt's copy, and each earlier copy that's
// still there, so it also holds if the sort is cut short.
pub fn Record.updated(self, course: Course, holdings: Holdings) -> Record {
  listing = Listing(course.uploads, self)
  var copies = copy @copies

  // A work that's no longer listed keeps its record, as it does its folders.
  for assignment in course.assignments {
    for student in course.students {
      edit earlier = copies.get(key_of(assignment.id, student.id)) else continue
      held = holdings.get((assignment.id, student.id)) else []
      earlier.retain(one => {
        name = one.name()
        held.any(file => file.place.name == name)
      })
    }
  }

  withdrawn =
    Set.of(course.uploads.filter(upload => upload.is_withdrawn()).map(upload => upload.file))

  // A row's sender and its file's name may both change, in two sorts.
  for _, edit kept in copies {
    for edit one in kept {
      if listing.find(one.origin) is some(origin) {
        one.origin = origin
        one.was_ignored = withdrawn.has(origin.file)
      } else {
        one.was_ignored = @was_ignored(one)
      }
    }
  }

  for upload in course.uploads {
    origin = origin_of(upload)
    for member in upload.members {
      edit all = copies.get_or_insert(key_of(upload.assignment, member), [])
      for piece in upload.pieces {
        // A lost twin is forgotten, since its copy is this upload's now, and may go into marking/.
        all.retain(
          one => one.tag != upload.tag or one.piece != piece or listing.find(one.origin) is not none
        )
        all.push_unique(Filed { piece, tag: upload.tag, origin, was_ignored: false })
      }
    }
  }

  Record { copies, uncounted: withdrawn.union(Set.of(course.doubts.map(doubt => doubt.file))) }
}
