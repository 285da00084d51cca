// Reads a course's folder: the teacher's tables, the download, and what has been filed so far.
// Whether a copy that's found there stops the run is for blockers to say.
import io
import sha256
import unicode
import ./blockers
import ./choices
import ./copy_names
import ./course { Assignment, Course, Doubt, name_of_copy }
import ./file_names
import ./folders { Held, Holdings, Place, Shelf }
import ./record { Record }
import ./roster { Roster }
import ./setup
import ./sheet
import ./tables { Refusal }
import ./uploads { Download, Heap }

pub data Survey { course: Course, holdings: Holdings, record: Record?, warnings: List<Text> }

// A file only passes for the program's own if a listed upload's copy could have its name. So a lost
// upload's copy never moves, unless a listed one has the same tag.
spec fn trusts_only_listed(course: Course, holdings: Holdings) -> Bool {
  every _, files in holdings {
    every file in files {
      if file.is_exact_copy { is_listed_name(course, file.place.name) }
    }
  }
}

spec fn is_listed_name(course: Course, name: Str) -> Bool {
  any assignment in course.assignments {
    any piece in assignment.pieces {
      (any upload in course.uploads { name == name_of_copy(upload, piece) })
        or any one in course.ignored { name == copy_names.joined(piece, one.tag) }
    }
  }
}

pub fn take_survey(root: io.Folder) -> Survey {
  // The course has all that was read from each table, and no warning is dropped.
  claim if succeeds {
    last Roster.read returned class and result.course.students == class.students
  }

  claim if succeeds {
    last uploads.read returned sent
      and result.course.uploads == sent.uploads
      and result.course.ignored == sent.ignored
      and result.course.doubts == sent.doubts
      and result.warnings == sent.warnings
  }

  claim if succeeds {
    last setup.assignments returned set and result.course.assignments == set
  }

  claim if succeeds {
    last setup.extensions returned granted and result.course.extensions == granted
  }

  claim if succeeds {
    last choices.read returned chosen and result.course.choices == chosen
  }

  claim if succeeds {
    last setup.marks returned given and result.course.marks == given
  }

  claim if succeeds { trusts_only_listed(result.course, result.holdings) }

  confirm_sheet(root)
  roster = Roster.read(root.read("roster.csv"))
  assignments = setup.assignments(root.read("assignments.csv"))
  heap = read_heap(root, roster, assignments)
  course = Course {
    students: roster.students,
    assignments,
    uploads: heap.uploads,
    ignored: heap.ignored,
    doubts: heap.doubts,
    extensions: setup.extensions(read_optional(root, "extensions.csv"), roster, assignments),
    choices: choices.read(read_optional(root, "choices.csv"), roster, heap.uploads),
    marks: setup.marks(read_optional(root, "marks.csv"), roster, assignments),
  }

  confirm_spellings(root, course)
  kept = read_record(root)
  holdings = read_holdings(root, course)
  blockers.confirm_found(course, holdings, kept, (path, digest) => has_digest(root, path, digest))
  Survey { course, holdings, record: kept, warnings: heap.warnings }
}

// Reads no more than it needs, so that the teacher can get the list while a sort is refused.
pub fn read_doubts(root: io.Folder) -> List<Doubt> {
  roster = Roster.read(root.read("roster.csv"))
  read_heap(root, roster, setup.assignments(root.read("assignments.csv"))).doubts
}

fn read_heap(root: io.Folder, roster: Roster, assignments: [Assignment]) -> Heap {
  list = root.read("uploads.csv")
  corrections = read_optional(root, "corrections.csv")
  uploads.read(list, corrections, read_downloads(root), roster, assignments)
}

fn read_record(root: io.Folder) -> Record? {
  contents = root.read(record.path) catch io.Error { reason: :missing, .. } { return none }
  Record.read(contents)
}

const marked_meanwhile = "some work was marked or moved during the sort. Run it again"

// Refuses to go on if the teacher has marked anything since the survey.
pub fn confirm_marking(root: io.Folder, found: Survey) {
  roster = Roster.read(root.read("roster.csv"))
  marks = setup.marks(read_optional(root, "marks.csv"), roster, found.course.assignments)
  holdings = read_holdings(root, found.course)

  // The holdings don't show new bytes in a file of the teacher's, which may make it look lost.
  lost = blockers.lost_by_name(
    found.course,
    holdings,
    found.record is not none,
    (path, digest) => has_digest(root, path, digest),
  )
  if marks != found.course.marks or holdings != found.holdings or not lost.is_empty() {
    fail Refusal { problems: [marked_meanwhile] }
  }
}

// What shows of a work's marking without reading any file: names, sizes and times.
pub type Glance { marks: io.Stat?, files: List<io.Entry> }

pub fn glance(root: io.Folder, marking_folder: Str) -> Glance {
  Glance { marks: root.stat("marks.csv"), files: list_files(root, marking_folder) }
}

pub fn confirm_glance(root: io.Folder, marking_folder: Str, earlier: Glance) {
  if glance(root, marking_folder) != earlier { fail Refusal { problems: [marked_meanwhile] } }
}

// Refuses to go on if the teacher has written in the sheet, since that may be the only record of
// what has been marked.
pub fn confirm_sheet(root: io.Folder) {
  contents = read_optional(root, sheet.path)
  if not contents.is_empty() and not root.exists(sheet.archived_path(contents)) {
    fail Refusal {
      problems: ["{sheet.path} has been edited. Put any marks in marks.csv, and then rename it"],
    }
  }
}

// Ids ignore case, but a disk may not. Marked work would be overlooked under an old spelling.
fn confirm_spellings(root: io.Folder, course: Course) {
  top = Shelf.marking.name
  var problems = old_spellings(root, top, course.assignments.map(assignment => assignment.id))
  students = course.students.map(student => student.id)
  for assignment in course.assignments {
    problems.append(old_spellings(root, "{top}/{assignment.id}", students))
  }

  if not problems.is_empty() { fail Refusal { problems } }
}

fn old_spellings(root: io.Folder, folder: Str, ids: [Text]) -> List<Text> {
  by_key = Map.of(ids, id => (unicode.name_key(id), id))
  list_files(root, folder).filter_map(entry => {
    id = try by_key.get(unicode.name_key(entry.name))
    if root.exists("{folder}/{id}") { return none }
    "{folder}/{entry.name} has an id's old spelling. Rename it to {id}"
  })
}

fn read_optional(root: io.Folder, name: Str) -> List<u8> {
  root.read(name) catch io.Error { reason: :missing, .. } { [] }
}

fn read_downloads(root: io.Folder) -> Map<Text, Download> {
  var downloads = Map<Text, Download>()
  for entry in root.walk("uploads", _ => true) {
    if entry.stat.kind is :file and not file_names.is_clutter(entry.name) {
      digest = digest_of(root, "uploads/{entry.name}")
      downloads[entry.name] = Download { size: entry.stat.size, digest }
    }
  }

  downloads
}

fn read_holdings(root: io.Folder, course: Course) -> Holdings {
  claim if succeeds { trusts_only_listed(course, result) }

  var digests = Map.of(course.uploads, upload => (Text(upload.tag), upload.digest))
  for one in course.ignored { digests[one.tag] = one.digest }
  prove every tag, _ in digests {
    (any upload in course.uploads { upload.tag == tag })
      or any one in course.ignored { one.tag == tag }
  }

  var holdings: Holdings = Map()
  for assignment in course.assignments {
    invariant trusts_only_listed(course, holdings)

    for student in course.students {
      for shelf in Shelf.all {
        folder = shelf.folder(assignment.id, student.id)
        for entry in list_files(root, folder) {
          digest = listed_digest(entry.name, assignment, digests)
          prove digest is none or is_listed_name(course, entry.name)

          is_exact_copy = digest is some(listed)
            and entry.stat.kind is :file
            and digest_of(root, "{folder}/{entry.name}") == listed
          held = Held { place: Place { shelf, name: entry.name }, is_exact_copy }
          holdings.get_or_insert((assignment.id, student.id), []).push(held)
        }
      }
    }
  }

  holdings
}

// Returns the digest of the listed upload whose copy would have this very name.
fn listed_digest(name: Str, assignment: Assignment, digests: Map<Text, [u8; 32]>) -> [u8; 32]? {
  claim if result is not none {
    any piece in assignment.pieces {
      any tag, _ in digests { name == copy_names.joined(piece, tag) }
    }
  }

  (_, tag) = try copy_names.split(name, assignment.pieces)
  digests.get(tag)
}

fn list_files(root: io.Folder, folder: Str) -> List<io.Entry> {
  entries = root.list(folder) catch io.Error { reason: :missing, .. } { return [] }
  entries.filter(entry => not file_names.is_clutter(entry.name))
}

fn has_digest(root: io.Folder, path: Str, digest: [u8; 32]) -> Bool {
  root.stat(path)?.kind == :file and digest_of(root, path) == digest
}

fn digest_of(root: io.Folder, path: Str) -> [u8; 32] {
  var hash = sha256.Sha256.new()
  root.open(path).read_with(chunk => hash.add(chunk))
  hash.digest()
}
