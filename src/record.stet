// Remembers which upload each copy was made from. A copy's name can't tell that from another with
// the same time and bytes.
import bytes { Bytes }
import unicode
import ./copy_names
import ./course { Course, Ignored, Upload }
import ./folders { Holdings }
import ./tables { Refusal }
import ./work { Work }

pub const path = ".filed"

// What tells one upload from another. Its assignment, pieces and members may all be corrected.
pub data Origin { file: Text, sender: Text, written_time: Text, received: Moment, digest: [u8; 32] }

pub data Filed {
  piece: Text,
  tag: Text,
  origin: Origin,
  // Whether the upload was ignored in the last sort that listed it, which outlasts its loss. Older
  // records lack this, so ask `Record.was_ignored`.
  was_ignored: Bool? = none,
}

pub data Record {
  // The copies in each work's folders, by the keys of its assignment's and its student's ids.
  copies: Map<(Text, Text), List<Filed>> = Map(),
  // The files that were ignored or doubtful. They may have no copies to be known by, and mustn't
  // later pass for new names of other uploads.
  uncounted: Set<Text> = Set(),
  // The paths of the copies that an unfinished sort was taking out of marking folders. What it left
  // half done can look like the teacher's renaming.
  leaving: Set<Text> = Set(),
}

pub Record is Bytes { is_saved = true }

pub fn Record.read(contents: [u8]) -> Record {
  bytes.try_decode<Record>(contents)
    else fail Refusal { problems: ["{path} is damaged. Restore it, or take it out to start anew"] }
}

pub fn Record.contents(self) -> List<u8> { bytes.encode(self) }

pub fn Filed.name(self) -> Text { copy_names.join(@piece, @tag) }

fn key_of(assignment: Str, student: Str) -> (Text, Text) {
  (unicode.name_key(assignment), unicode.name_key(student))
}

fn origin_of(upload: Upload) -> Origin {
  Origin {
    file: upload.file,
    sender: unicode.name_key(upload.sender),
    written_time: upload.written_time,
    received: upload.received,
    digest: upload.digest,
  }
}

fn origin_of_ignored(ignored: Ignored) -> Origin {
  Origin {
    file: ignored.file,
    sender: unicode.name_key(ignored.sender),
    written_time: ignored.written_time,
    received: ignored.received,
    digest: ignored.digest,
  }
}

// The uploads that are listed now, including those that a correction ignores.
pub type Listing {
  by_file: Map<Text, Origin>,
  by_sender: Map<(Text, [u8; 32]), List<Origin>>,  // and by their bytes
  recorded_files: Set<Text>,
  ignored_files: Set<Text>,
}

pub fn Listing.new(course: Course, record: Record) -> Listing {
  var recorded_files = Set<Text>()
  for _, copies in record.copies { recorded_files.extend(copies.map(one => one.origin.file)) }
  ignored_files = Set.of(course.ignored.map(one => one.file))
  var listing = Listing { by_file: Map(), by_sender: Map(), recorded_files, ignored_files }
  for upload in course.uploads { listing.add(origin_of(upload), may_stand_in: true) }

  // An ignored upload may be an earlier one, renamed, but it can't make up for a twin's loss.
  for one in course.ignored {
    is_new = not listing.recorded_files.has(one.file) and not record.uncounted.has(one.file)
    listing.add(origin_of_ignored(one), may_stand_in: is_new)
  }

  listing
}

// An upload that may stand in for one with another file's name is found by its sender too.
fn Listing.add(edit self, take origin: Origin, may_stand_in: Bool) {
  @by_file[origin.file] = origin
  if may_stand_in {
    @by_sender.get_or_insert((origin.sender, origin.digest), []).push(origin)
  }
}

// Returns the upload as it's listed now, or none if it's lost: no row has its time and bytes
// together with either its file's name or its sender.
pub fn Listing.find(self, earlier: Origin) -> Origin? {
  if @by_file.get(earlier.file) is some(origin)
      and origin.digest == earlier.digest
      and keeps_time(origin, earlier) {
    return origin
  }

  // A file that's new may be this one, renamed. Any other was a separate upload all along, so it
  // needs the very same moment, and a blank isn't a sender that they share.
  others = try @by_sender.get((earlier.sender, earlier.digest))
  others.first_where(other => not @recorded_files.has(other.file) and keeps_time(other, earlier))
    else others.first_where(other => other.received == earlier.received and other.sender != "")
}

// A corrected assignment or zone gives the same written time another moment.
fn keeps_time(origin: Origin, earlier: Origin) -> Bool {
  origin.received == earlier.received or origin.written_time == earlier.written_time
}

// An older record kept no lost upload's copy outside marking/, so its list of files tells as much.
pub fn Record.was_ignored(self, one: Filed) -> Bool {
  one.was_ignored else @uncounted.has(one.origin.file)
}

// The copies that sorts have made for this work.
pub fn Record.filed_for(self, assignment: Str, student: Str) -> [Filed] {
  @copies.get(key_of(assignment, student)) else []
}

pub fn Record.find(self, work: Work, name: Str) -> Filed? {
  @filed_for(work.assignment, work.student.id).first_where(one => one.name() == name)
}

// Returns the record for a sort to leave. It has every attempt's copy, and each earlier copy that's
// still there, so it also holds if the sort is cut short.
pub fn Record.updated(self, course: Course, holdings: Holdings) -> Record {
  listing = Listing(course, self)
  var next = Record { copies: @copies }
  next.forget_absent_copies(course, holdings)
  next.follow_uploads(listing, self)
  next.add_attempts(course.uploads, listing)
  next.uncounted = listing.ignored_files.union(Set.of(course.doubts.map(doubt => doubt.file)))
  next
}

// A work that's no longer listed keeps its record, as it does its folders.
fn Record.forget_absent_copies(edit self, course: Course, holdings: Holdings) {
  for assignment in course.assignments {
    for student in course.students {
      edit filed = @copies.get(key_of(assignment.id, student.id)) else continue
      held = holdings.get((assignment.id, student.id)) else []
      filed.retain(one => {
        name = one.name()
        held.any(file => file.place.name == name)
      })
    }
  }
}

// Notes how each copy's upload is listed now, since a row's sender and its file's name may both
// change, in two sorts.
fn Record.follow_uploads(edit self, listing: Listing, earlier: Record) {
  for _, edit filed in @copies {
    for edit one in filed {
      if listing.find(one.origin) is some(origin) {
        one.origin = origin
        one.was_ignored = listing.ignored_files.has(origin.file)
      } else {
        one.was_ignored = earlier.was_ignored(one)
      }
    }
  }
}

fn Record.add_attempts(edit self, uploads: [Upload], listing: Listing) {
  for upload in uploads {
    origin = origin_of(upload)
    for member in upload.members {
      edit filed = @copies.get_or_insert(key_of(upload.assignment, member), [])
      for piece in upload.pieces {
        // A lost twin is forgotten, since its copy is this upload's now, and may go into marking/.
        filed.retain(
          one => one.tag != upload.tag or one.piece != piece or listing.find(one.origin) is not none
        )
        filed.push_unique(Filed { piece, tag: upload.tag, origin, was_ignored: false })
      }
    }
  }
}
