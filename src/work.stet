// Assembles each student's version of each assignment.
part work_spec, work_proofs

import zone { Zone }
import ./copy_names
import ./course { Assignment, Choice, Course, Doubt, Student, Upload, deadline, name_of_copy }
import ./folders { Held, Holdings, Place }
import ./pieces { Attempt, Timing }
import ./times

pub type Piece {
  pub readonly name: Text,
  pub readonly attempts: List<Attempt>,
  pub readonly counted: Attempt?,
  pub readonly alternatives: List<Attempt>,
  pub readonly renamed: List<Upload>,  // those whose copy a file of the teacher's stands for
}
  claim pieces.is_counted(@counted, @attempts)
  claim @alternatives == pieces.alternatives(@attempts)

// One student's work on one assignment.
pub type Work {
  pub readonly student: Student,
  pub readonly assignment: Text,
  pub readonly due: Moment,  // with any extension
  pub readonly closes: Moment?,
  pub readonly zone: Zone,
  pub readonly pieces: List<Piece>,
  pub readonly doubts: List<Doubt>,  // those that concern it
  pub readonly held: List<Held>,
  pub readonly mark: Text?,
  pub readonly is_marked: Bool,
}
  claim every j in 0..@pieces.size {
    every i in 0..j { @pieces[i].name != @pieces[j].name }
  }
  claim @is_marked or every file in @held { file.is_exact_copy or file.place.shelf is not :marking }

pub type Status = complete | late | missing | check

pub fn Piece.is_late(self) -> Bool { @counted is some(attempt) and attempt.is_late() }

pub fn Work.path_of(self, place: Place) -> Text {
  "{place.shelf.folder(@assignment, @student.id)}/{place.name}"
}

pub fn Work.has_attempt_named(self, copy_name: Str) -> Bool {
  @pieces.any(piece => {
    piece.attempts.any(attempt => attempt.upload.copy_name(piece.name) == copy_name)
  })
}

pub fn Work.status(self) -> Status {
  claim (result is :missing)
    == (@doubts.is_empty() and any piece in @pieces { piece.counted is none })
  claim (result is :complete)
    == every piece in @pieces { piece.counted is some(attempt) and not attempt.is_late() }
  claim if result is not :complete and every piece in @pieces { piece.counted is not none } {
    (result is :check)
      == any doubt in @doubts { times.is_no_later(doubt.written_time, @zone, @due) }
  }

  if @pieces.any(piece => piece.counted is none) {
    return if @doubts.is_empty() { :missing } else { :check }
  }

  if not @pieces.any(piece => piece.is_late()) { return :complete }
  if @doubts.any(doubt => times.came_by(doubt.written_time, @zone, @due)) { :check } else { :late }
}

// Returns one Work for each assignment and student, in the order that the teacher listed them.
pub fn assemble_all(course: Course, holdings: Holdings) -> List<Work> {
  // Every student appears exactly once for each assignment, and nobody else appears.
  claim every assignment in course.assignments {
    every student in course.students {
      result.count(work => work.assignment == assignment.id and work.student.id == student.id) == 1
    }
  }

  claim result.size == course.assignments.size * course.students.size
  claim every work in result { is_true_to(course, work) }
  claim every work in result {
    course.students.has(work.student)
      and is_as_found(course, holdings, work)
      and any assignment in course.assignments { is_set_by(course, assignment, work) }
  }

  var works = List<Work>()
  for done, assignment in course.assignments {
    invariant every a in course.assignments {
      every s in course.students {
        works.count(work => work.assignment == a.id and work.student.id == s.id)
          == course.assignments[..done].count(other => other.id == a.id)
      }
    }

    works.append(assemble_class(course, assignment, holdings))
  }

  works
}

fn assemble_class(course: Course, assignment: Assignment, holdings: Holdings) -> List<Work> {
  claim result.size == course.students.size
  claim every work in result { work.assignment == assignment.id }
  claim every student in course.students {
    result.count(work => work.student.id == student.id) == 1
  }

  claim every work in result {
    course.students.has(work.student)
      and is_true_to(course, work)
      and is_as_found(course, holdings, work)
      and is_set_by(course, assignment, work)
  }

  uploads = course.uploads.filter(upload => upload.assignment == assignment.id)
  doubts = course.doubts.filter(doubt => doubt.may_be_for(assignment.id))
  course.students.map(student => {
    held = holdings.get((assignment.id, student.id)) else []
    assemble(course, assignment, student, uploads, doubts, held)
  })
}

fn assemble(
  course: Course,
  assignment: Assignment,
  student: Student,
  uploads: [Upload],
  doubts: [Doubt],
  held: [Held],
) -> Work {
  proved require uploads == course.uploads.filter(upload => upload.assignment == assignment.id)
  proved require doubts == course.doubts.filter(doubt => doubt.may_be_for(assignment.id))
  claim result.student == student and result.held == held
  claim is_set_by(course, assignment, result) and is_true_to(course, result)
  claim result.is_marked
    == (course.marks.any(given => given.student == student.id and given.assignment == assignment.id)
      or held.any(file => file.place.shelf is :marking and not file.is_exact_copy))

  due = deadline(assignment, student.id, course.extensions)
  closes = assignment.closes
  mark = course.marks.first_where(
    given => given.student == student.id and given.assignment == assignment.id
  )?.mark
  in_marking = held.filter(file => file.place.shelf is :marking)
  is_marked = mark is not none or in_marking.any(file => not file.is_exact_copy)
  marked = if is_marked { in_marking } else { [] }
  choices = course.choices.filter(choice => choice.student == student.id)
  own = uploads.filter(upload => upload.members.has(student.id))

  work = Work {
    student,
    assignment: assignment.id,
    due,
    closes,
    zone: assignment.zone,
    pieces: assignment.pieces.map(name => {
      renamed = renamed_in(marked, name, assignment.pieces, own)
      assemble_piece(name, own, due, closes, choices, marked, renamed)
    }),
    doubts: doubts.filter(doubt => doubt.members.has(student.id)),
    held,
    mark,
    is_marked,
  }

  prove every piece in work.pieces { finds_renamed(course, work, piece) } by {
    renamed_are_found(course, work, piece, own, marked)
  }

  proof attempts_are_listed(course, work, own, choices, marked)
  proof ranking_honors_uploads(course, work)
  proof filters_find_doubts(course.doubts, work)
  work
}

fn assemble_piece(
  name: Text,
  uploads: [Upload],
  due: Moment,
  closes: Moment?,
  choices: [Choice],
  marked: [Held],
  renamed: [Upload],
) -> Piece {
  claim result.name == name and result.renamed == renamed
  claim every upload in uploads {
    if upload.pieces.has(name) and timing_of(upload.received, due, closes) is not :too_late {
      result.counted is some(attempt)
        and if upload.received <= due {
          attempt.upload.received <= due
            or attempt.is_marked
            or any choice in choices { choice.file == attempt.upload.file and choice.piece == name }
        }
    }
  }

  claim has_attempts_from(result, uploads, due, closes, choices, marked)

  attempts = uploads.filter(upload => upload.pieces.has(name)).map(upload => Attempt {
    upload,
    timing: timing_of(upload.received, due, closes),
    is_chosen: choices.any(choice => choice.file == upload.file and choice.piece == name),
    is_marked: renamed.has(upload) or has_copy(marked, upload, name),
    is_edited: renamed.has(upload)
      or marked.any(file => file.place.name == upload.copy_name(name) and not file.is_exact_copy),
  })

  Piece {
    name,
    attempts,
    counted: pieces.counted(attempts),
    alternatives: pieces.alternatives(attempts),
    renamed,
  }
}

fn timing_of(received: Moment, due: Moment, closes: Moment?) -> Timing {
  if received <= due { return :on_time }
  if closes is some(last) and received > last { :too_late } else { :late }
}

fn has_copy(files: [Held], upload: Upload, piece: Str) -> Bool {
  claim result == any file in files { file.place.name == name_of_copy(upload, piece) }

  name = upload.copy_name(piece)
  files.any(file => file.place.name == name)
}

// Returns the uploads whose copy of this piece a file of the teacher's stands for. The names are
// those of all the assignment's pieces.
fn renamed_in(marked: [Held], piece: Str, names: [Text], uploads: [Upload]) -> List<Upload> {
  claim every upload: Upload {
    result.has(upload) == is_renamed_in(marked, piece, names, uploads, upload)
  }

  sent = uploads.filter(upload => upload.pieces.has(piece))
  if sent.any(upload => has_copy(marked, upload, piece)) { return [] }

  sent.filter(upload => marked.any(file => is_made_from(file, upload, piece, names)))
}

// Whether this is a file of the teacher's that's named after the upload's copy of this piece.
fn is_made_from(file: Held, upload: Upload, piece: Str, names: [Text]) -> Bool {
  not file.is_exact_copy and copy_names.is_named_after(file.place.name, piece, upload.tag, names)
}
