// Assembles each student's version of each assignment.
import zone { Zone }
import ./copy_names
import ./course { Assignment, Choice, Course, Doubt, Student, Upload, deadline, name_of_copy }
import ./folders { Held, Holdings, Place }
import ./pieces { Attempt, Timing }
import ./times

pub type Piece {
  pub readonly name: Text,
  pub readonly attempts: List<Attempt>,
  pub readonly counted: Attempt?,
  pub readonly alternatives: List<Attempt>,
  pub readonly renamed: List<Upload>,  // those whose copy a file of the teacher's stands for
}
  claim pieces.is_counted(@counted, @attempts)
  claim @alternatives == pieces.alternatives(@attempts)

// One student's work on one assignment.
pub type Work {
  pub readonly student: Student,
  pub readonly assignment: Text,
  pub readonly due: Moment,  // with any extension
  pub readonly closes: Moment?,
  pub readonly zone: Zone,
  pub readonly pieces: List<Piece>,
  pub readonly doubts: List<Doubt>,  // those that concern it
  pub readonly held: List<Held>,
  pub readonly mark: Text?,
  pub readonly is_marked: Bool,
}
  claim every j in 0..@pieces.size {
    every i in 0..j { @pieces[i].name != @pieces[j].name }
  }
  claim @is_marked or every file in @held { file.is_exact_copy or file.place.shelf is not :marking }

pub type Status = complete | late | missing | check

pub fn Piece.is_late(self) -> Bool { @counted is some(attempt) and attempt.is_late() }

pub fn Work.path_of(self, place: Place) -> Text {
  "{place.shelf.folder(@assignment, @student.id)}/{place.name}"
}

pub fn Work.has_attempt_named(self, copy_name: Str) -> Bool {
  @pieces.any(piece => {
    piece.attempts.any(attempt => attempt.upload.copy_name(piece.name) == copy_name)
  })
}

pub fn Work.status(self) -> Status {
  claim (result is :missing)
    == (@doubts.is_empty() and any piece in @pieces { piece.counted is none })
  claim (result is :complete)
    == every piece in @pieces { piece.counted is some(attempt) and not attempt.is_late() }
  claim if result is not :complete and every piece in @pieces { piece.counted is not none } {
    (result is :check)
      == any doubt in @doubts { times.is_no_later(doubt.written_time, @zone, @due) }
  }

  if @pieces.any(piece => piece.counted is none) {
    return if @doubts.is_empty() { :missing } else { :check }
  }

  if not @pieces.any(piece => piece.is_late()) { return :complete }
  if @doubts.any(doubt => times.came_by(doubt.written_time, @zone, @due)) { :check } else { :late }
}

pub spec fn was_sent_for(upload: Upload, work: Work, piece: Piece) -> Bool {
  upload.assignment == work.assignment
    and upload.members.has(work.student.id)
    and upload.pieces.has(piece.name)
}

fn timing_of(received: Moment, due: Moment, closes: Moment?) -> Timing {
  if received <= due { return :on_time }
  if closes is some(last) and received > last { :too_late } else { :late }
}

pub spec fn came_too_late(upload: Upload, work: Work) -> Bool {
  upload.received > work.due and work.closes is some(closes) and upload.received > closes
}

// A piece is only ever filled from an upload that lists the student.
spec fn counts_only_own(course: Course, work: Work) -> Bool {
  every piece in work.pieces {
    if piece.counted is some(attempt) {
      course.uploads.has(attempt.upload)
        and was_sent_for(attempt.upload, work, piece)
        and attempt.is_late() == (attempt.upload.received > work.due)
    }
  }
}

pub spec fn was_chosen(course: Course, work: Work, piece: Piece, upload: Upload) -> Bool {
  course.choices.has(Choice { student: work.student.id, file: upload.file, piece: piece.name })
}

spec fn has_own_name(work: Work, piece: Piece, upload: Upload) -> Bool {
  work.is_marked and any file in work.held {
    file.place.shelf is :marking and file.place.name == name_of_copy(upload, piece.name)
  }
}

pub spec fn was_marked(work: Work, piece: Piece, upload: Upload) -> Bool {
  has_own_name(work, piece, upload) or (work.is_marked and piece.renamed.has(upload))
}

spec fn was_edited(work: Work, piece: Piece, upload: Upload) -> Bool {
  (work.is_marked and piece.renamed.has(upload)) or any file in work.held {
    file.place.shelf is :marking
      and file.place.name == name_of_copy(upload, piece.name)
      and not file.is_exact_copy
  }
}

// The teacher accepted this late upload. It isn't enough that it lies beside an on-time one.
pub spec fn teacher_took(course: Course, work: Work, piece: Piece, upload: Upload) -> Bool {
  was_chosen(course, work, piece, upload)
    or (was_marked(work, piece, upload) and every other in course.uploads {
      if was_sent_for(other, work, piece)
          and other.received <= work.due
          and was_marked(work, piece, other) {
        was_edited(work, piece, upload) and not was_edited(work, piece, other)
      }
    })
}

// A piece's attempts are the uploads that were sent for it, and each says truly whether it's late,
// too late, chosen, marked or edited.
pub spec fn lists_attempts(course: Course, work: Work) -> Bool {
  every piece in work.pieces {
    (every attempt in piece.attempts {
      course.uploads.has(attempt.upload)
        and was_sent_for(attempt.upload, work, piece)
        and attempt.is_late() == (attempt.upload.received > work.due)
        and (attempt.timing is :too_late) == came_too_late(attempt.upload, work)
        and attempt.is_chosen == was_chosen(course, work, piece, attempt.upload)
        and attempt.is_marked == was_marked(work, piece, attempt.upload)
        and attempt.is_edited == was_edited(work, piece, attempt.upload)
    })
      and every upload in course.uploads {
        if was_sent_for(upload, work, piece) {
          any attempt in piece.attempts { attempt.upload == upload }
        }
      }
  }
}

// A piece that was sent isn't missing, unless it came too late, and one that came on time gives way
// to a late one only at the teacher's word.
spec fn honors_uploads(course: Course, work: Work) -> Bool {
  opaque
  every piece in work.pieces {
    every upload in course.uploads {
      if was_sent_for(upload, work, piece) and not came_too_late(upload, work) {
        piece.counted is some(attempt)
          and if upload.received <= work.due {
            attempt.upload.received <= work.due or teacher_took(course, work, piece, attempt.upload)
          }
      }
    }
  }
}

proof fn ranking_honors_uploads(course: Course, work: Work) {
  require lists_attempts(course, work)
  claim honors_uploads(course, work)
}

// The code doesn't ask this of every file, so a proof can't suppose that each call returns.
spec fn has_its_name(file: Held, upload: Upload, piece: Str, names: [Text]) -> Bool {
  is_made_from(file, upload, piece, names) returns _ and is_made_from(file, upload, piece, names)
}

spec fn piece_names(work: Work) -> List<Text> { work.pieces.map(piece => piece.name) }

spec fn has_other_name(work: Work, piece: Piece, upload: Upload) -> Bool {
  any file in work.held {
    file.place.shelf is :marking and has_its_name(file, upload, piece.name, piece_names(work))
  }
}

// A file of the teacher's stands for an attempt's copy exactly when it's named after it, and no
// version of the piece is in the folder under its own name.
spec fn finds_renamed(course: Course, work: Work, piece: Piece) -> Bool {
  opaque
  every upload: Upload {
    piece.renamed.has(upload)
      == (course.uploads.has(upload)
        and was_sent_for(upload, work, piece)
        and has_other_name(work, piece, upload)
        and not any other in course.uploads {
          was_sent_for(other, work, piece) and has_own_name(work, piece, other)
        })
  }
}

spec fn lies_in_marking(work: Work, piece: Piece, upload: Upload) -> Bool {
  has_own_name(work, piece, upload) or has_other_name(work, piece, upload)
}

// If a marked folder has any version of a piece, under whatever name, one that it has counts. So
// renaming its only version can't change the piece's lateness.
pub proof fn marked_version_counts(course: Course, holdings: Holdings, work: Work, piece: Piece) {
  require assemble_all(course, holdings).has(work), work.pieces.has(piece)
  claim every upload in course.uploads {
    if was_sent_for(upload, work, piece) and lies_in_marking(work, piece, upload) {
      piece.counted is some(counted) and lies_in_marking(work, piece, counted.upload)
    }
  }

  marked_version_outranks(course, work, piece)
}

proof fn marked_version_outranks(course: Course, work: Work, piece: Piece) {
  require lists_attempts(course, work), finds_renamed(course, work, piece), work.pieces.has(piece)
  claim every upload in course.uploads {
    if was_sent_for(upload, work, piece) and lies_in_marking(work, piece, upload) {
      piece.counted is some(counted) and lies_in_marking(work, piece, counted.upload)
    }
  }

  prove every upload in course.uploads {
    if was_sent_for(upload, work, piece) and lies_in_marking(work, piece, upload) {
      any other in course.uploads {
        was_sent_for(other, work, piece) and was_marked(work, piece, other)
      }
    }
  }

  prove every upload in course.uploads {
    if was_sent_for(upload, work, piece) and was_marked(work, piece, upload) {
      piece.counted is some(counted) and was_marked(work, piece, counted.upload)
    }
  }
}

// The work has this assignment's pieces and closing time, and its student's own deadline.
spec fn is_set_by(course: Course, assignment: Assignment, work: Work) -> Bool {
  work.assignment == assignment.id
    and work.due == deadline(assignment, work.student.id, course.extensions)
    and work.closes == assignment.closes
    and work.pieces.map(piece => piece.name) == assignment.pieces
}

// The work holds what was found in its own folders. It's marked exactly when it has a mark, or its
// marking folder has a file that the teacher changed or added.
spec fn is_as_found(course: Course, holdings: Holdings, work: Work) -> Bool {
  has_mark = course.marks.any(
    given => given.student == work.student.id and given.assignment == work.assignment
  )
  work.held == (holdings.get((work.assignment, work.student.id)) else [])
    and work.is_marked
      == (has_mark
        or work.held.any(file => file.place.shelf is :marking and not file.is_exact_copy))
}

pub spec fn concerns(doubt: Doubt, work: Work) -> Bool {
  doubt.members.has(work.student.id) and if doubt.assignment is some(id) { id == work.assignment }
}

pub spec fn lists_doubts(course: Course, work: Work) -> Bool {
  opaque
  work.doubts == course.doubts.filter(doubt => concerns(doubt, work))
}

proof fn filters_find_doubts(doubts: [Doubt], work: Work) {
  claim doubts
      .filter(doubt => doubt.may_be_for(work.assignment))
      .filter(doubt => doubt.members.has(work.student.id))
    == doubts.filter(doubt => concerns(doubt, work))

  if not doubts.is_empty() { filters_find_doubts(doubts[..doubts.size - 1], work) }
}

// Returns one Work for each assignment and student, in the order that the teacher listed them.
pub fn assemble_all(course: Course, holdings: Holdings) -> List<Work> {
  // Every student appears exactly once for each assignment, and nobody else appears.
  claim every assignment in course.assignments {
    every student in course.students {
      result.count(work => work.assignment == assignment.id and work.student.id == student.id) == 1
    }
  }

  claim result.size == course.assignments.size * course.students.size
  claim every work in result {
    lists_attempts(course, work) and counts_only_own(course, work) and honors_uploads(course, work)
  }

  claim every work in result {
    every piece in work.pieces { finds_renamed(course, work, piece) }
  }

  claim every work in result {
    course.students.has(work.student)
      and is_as_found(course, holdings, work)
      and any assignment in course.assignments { is_set_by(course, assignment, work) }
  }

  claim every work in result { lists_doubts(course, work) }

  var works = List<Work>()
  for done, assignment in course.assignments {
    invariant every a in course.assignments {
      every s in course.students {
        works.count(work => work.assignment == a.id and work.student.id == s.id)
          == course.assignments[..done].count(other => other.id == a.id)
      }
    }

    works.append(assemble_class(course, assignment, holdings))
  }

  works
}

fn assemble_class(course: Course, assignment: Assignment, holdings: Holdings) -> List<Work> {
  claim result.size == course.students.size
  claim every work in result { work.assignment == assignment.id }
  claim every student in course.students {
    result.count(work => work.student.id == student.id) == 1
  }

  claim every work in result {
    lists_attempts(course, work) and counts_only_own(course, work) and honors_uploads(course, work)
  }

  claim every work in result {
    every piece in work.pieces { finds_renamed(course, work, piece) }
  }

  claim every work in result {
    course.students.has(work.student)
      and is_as_found(course, holdings, work)
      and is_set_by(course, assignment, work)
  }

  claim every work in result { lists_doubts(course, work) }

  uploads = course.uploads.filter(upload => upload.assignment == assignment.id)
  doubts = course.doubts.filter(doubt => doubt.may_be_for(assignment.id))
  course.students.map(student => {
    held = holdings.get((assignment.id, student.id)) else []
    assemble(course, assignment, student, uploads, doubts, held)
  })
}

fn assemble(
  course: Course,
  assignment: Assignment,
  student: Student,
  uploads: [Upload],
  doubts: [Doubt],
  held: [Held],
) -> Work {
  proved require uploads == course.uploads.filter(upload => upload.assignment == assignment.id)
  proved require doubts == course.doubts.filter(doubt => doubt.may_be_for(assignment.id))
  claim result.student == student and result.assignment == assignment.id
  claim result.due == deadline(assignment, student.id, course.extensions)
  claim result.closes == assignment.closes
  claim result.pieces.map(piece => piece.name) == assignment.pieces
  claim result.held == held
  claim result.is_marked
    == (course.marks.any(given => given.student == student.id and given.assignment == assignment.id)
      or held.any(file => file.place.shelf is :marking and not file.is_exact_copy))
  claim lists_attempts(course, result)
  claim lists_doubts(course, result)
  claim counts_only_own(course, result)
  claim honors_uploads(course, result)
  claim every piece in result.pieces { finds_renamed(course, result, piece) }

  due = deadline(assignment, student.id, course.extensions)
  closes = assignment.closes
  mark = course.marks.first_where(
    given => given.student == student.id and given.assignment == assignment.id
  )?.mark
  in_marking = held.filter(file => file.place.shelf is :marking)
  is_marked = mark is not none or in_marking.any(file => not file.is_exact_copy)
  marked = if is_marked { in_marking } else { [] }
  choices = course.choices.filter(choice => choice.student == student.id)
  own = uploads.filter(upload => upload.members.has(student.id))

  work = Work {
    student,
    assignment: assignment.id,
    due,
    closes,
    zone: assignment.zone,
    pieces: assignment.pieces.map(name => {
      renamed = renamed_in(marked, name, assignment.pieces, own)
      assemble_piece(name, own, due, closes, choices, marked, renamed)
    }),
    doubts: doubts.filter(doubt => doubt.members.has(student.id)),
    held,
    mark,
    is_marked,
  }

  prove every piece in work.pieces { finds_renamed(course, work, piece) } by {
    renamed_are_found(course, work, piece, own, marked)
  }

  // Taking an attempt's facts one at a time keeps the search short.
  prove every upload in own {
    course.uploads.has(upload)
      and upload.assignment == assignment.id
      and upload.members.has(student.id)
  }

  prove every piece in work.pieces {
    every attempt in piece.attempts {
      own.has(attempt.upload) and attempt.upload.pieces.has(piece.name)
    }
  }

  prove every piece in work.pieces {
    every attempt in piece.attempts {
      course.uploads.has(attempt.upload) and was_sent_for(attempt.upload, work, piece)
    }
  }

  prove every piece in work.pieces {
    every attempt in piece.attempts {
      attempt.is_chosen == was_chosen(course, work, piece, attempt.upload)
    }
  }

  prove every piece in work.pieces {
    every attempt in piece.attempts { attempt.is_marked == was_marked(work, piece, attempt.upload) }
  }

  prove every piece in work.pieces {
    every attempt in piece.attempts { attempt.is_edited == was_edited(work, piece, attempt.upload) }
  }

  proof ranking_honors_uploads(course, work)
  proof filters_find_doubts(course.doubts, work)
  work
}

fn assemble_piece(
  name: Text,
  uploads: [Upload],
  due: Moment,
  closes: Moment?,
  choices: [Choice],
  marked: [Held],
  renamed: [Upload],
) -> Piece {
  claim result.name == name and result.renamed == renamed
  claim if result.counted is some(attempt) {
    uploads.has(attempt.upload)
      and attempt.upload.pieces.has(name)
      and attempt.is_late() == (attempt.upload.received > due)
  }

  claim every upload in uploads {
    if upload.pieces.has(name) and timing_of(upload.received, due, closes) is not :too_late {
      result.counted is some(attempt)
        and if upload.received <= due {
          attempt.upload.received <= due
            or attempt.is_marked
            or any choice in choices { choice.file == attempt.upload.file and choice.piece == name }
        }
    }
  }

  claim every attempt in result.attempts {
    uploads.has(attempt.upload)
      and attempt.upload.pieces.has(name)
      and attempt.timing == timing_of(attempt.upload.received, due, closes)
      and attempt.is_chosen
        == choices.any(choice => choice.file == attempt.upload.file and choice.piece == name)
      and attempt.is_marked
        == (renamed.has(attempt.upload)
          or any file in marked { file.place.name == name_of_copy(attempt.upload, name) })
      and attempt.is_edited
        == (renamed.has(attempt.upload) or any file in marked {
          file.place.name == name_of_copy(attempt.upload, name) and not file.is_exact_copy
        })
  }

  claim every upload in uploads {
    if upload.pieces.has(name) {
      any attempt in result.attempts { attempt.upload == upload }
    }
  }

  attempts = uploads.filter(upload => upload.pieces.has(name)).map(upload => Attempt {
    upload,
    timing: timing_of(upload.received, due, closes),
    is_chosen: choices.any(choice => choice.file == upload.file and choice.piece == name),
    is_marked: renamed.has(upload) or has_copy(marked, upload, name),
    is_edited: renamed.has(upload)
      or marked.any(file => file.place.name == upload.copy_name(name) and not file.is_exact_copy),
  })

  Piece {
    name,
    attempts,
    counted: pieces.counted(attempts),
    alternatives: pieces.alternatives(attempts),
    renamed,
  }
}

fn has_copy(files: [Held], upload: Upload, piece: Str) -> Bool {
  claim result == any file in files { file.place.name == name_of_copy(upload, piece) }

  name = upload.copy_name(piece)
  files.any(file => file.place.name == name)
}

spec fn is_renamed_in(
  marked: [Held],
  piece: Str,
  names: [Text],
  uploads: [Upload],
  upload: Upload,
) -> Bool {
  uploads.has(upload)
    and upload.pieces.has(piece)
    and (any file in marked { has_its_name(file, upload, piece, names) })
    and not any other in uploads {
      other.pieces.has(piece)
        and any file in marked { file.place.name == name_of_copy(other, piece) }
    }
}

// Returns the uploads whose copy of this piece a file of the teacher's stands for. The names are
// those of all the assignment's pieces.
fn renamed_in(marked: [Held], piece: Str, names: [Text], uploads: [Upload]) -> List<Upload> {
  claim every upload: Upload {
    result.has(upload) == is_renamed_in(marked, piece, names, uploads, upload)
  }

  sent = uploads.filter(upload => upload.pieces.has(piece))
  if sent.any(upload => has_copy(marked, upload, piece)) { return [] }

  sent.filter(upload => marked.any(file => is_made_from(file, upload, piece, names)))
}

// Whether this is a file of the teacher's that's named after the upload's copy of this piece.
fn is_made_from(file: Held, upload: Upload, piece: Str, names: [Text]) -> Bool {
  not file.is_exact_copy and copy_names.is_named_after(file.place.name, piece, upload.tag, names)
}

proof fn renamed_are_found(
  course: Course,
  work: Work,
  piece: Piece,
  own: [Upload],
  marked: [Held],
) {
  require piece.renamed == renamed_in(marked, piece.name, piece_names(work), own)
  require every upload: Upload {
    own.has(upload)
      == (course.uploads.has(upload)
        and upload.assignment == work.assignment
        and upload.members.has(work.student.id))
  }

  require every file: Held {
    marked.has(file) == (work.is_marked and work.held.has(file) and file.place.shelf is :marking)
  }

  claim finds_renamed(course, work, piece)

  prove every upload: Upload {
    has_other_name(work, piece, upload)
      == any file in marked { has_its_name(file, upload, piece.name, piece_names(work)) }
  }

  prove every upload: Upload {
    has_own_name(work, piece, upload)
      == any file in marked { file.place.name == name_of_copy(upload, piece.name) }
  }
}
