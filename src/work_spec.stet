// The terms in which the claims about a Work are stated. None of this runs.
part of work

// The work's attempts, renamed copies and doubts are those that the course gives it.
spec fn is_true_to(course: Course, work: Work) -> Bool {
  lists_attempts(course, work)
    and honors_uploads(course, work)
    and lists_doubts(course, work)
    and every piece in work.pieces { finds_renamed(course, work, piece) }
}

// The work has this assignment's pieces and closing time, and its student's own deadline.
spec fn is_set_by(course: Course, assignment: Assignment, work: Work) -> Bool {
  work.assignment == assignment.id
    and work.due == deadline(assignment, work.student.id, course.extensions)
    and work.closes == assignment.closes
    and work.pieces.map(piece => piece.name) == assignment.pieces
}

// The work holds what was found in its own folders. It's marked exactly when it has a mark, or its
// marking folder has a file that the teacher changed or added.
spec fn is_as_found(course: Course, holdings: Holdings, work: Work) -> Bool {
  has_mark = course.marks.any(
    given => given.student == work.student.id and given.assignment == work.assignment
  )
  work.held == (holdings.get((work.assignment, work.student.id)) else [])
    and work.is_marked
      == (has_mark
        or work.held.any(file => file.place.shelf is :marking and not file.is_exact_copy))
}

pub spec fn was_sent_for(upload: Upload, work: Work, piece: Piece) -> Bool {
  upload.assignment == work.assignment
    and upload.members.has(work.student.id)
    and upload.pieces.has(piece.name)
}

pub spec fn came_too_late(upload: Upload, work: Work) -> Bool {
  upload.received > work.due and work.closes is some(closes) and upload.received > closes
}

pub spec fn was_chosen(course: Course, work: Work, piece: Piece, upload: Upload) -> Bool {
  course.choices.has(Choice { student: work.student.id, file: upload.file, piece: piece.name })
}

// The work is marked, and its marking folder has the upload's copy under its own name.
spec fn has_marked_copy(work: Work, piece: Piece, upload: Upload) -> Bool {
  work.is_marked and any file in work.held {
    file.place.shelf is :marking and file.place.name == name_of_copy(upload, piece.name)
  }
}

pub spec fn was_marked(work: Work, piece: Piece, upload: Upload) -> Bool {
  has_marked_copy(work, piece, upload) or (work.is_marked and piece.renamed.has(upload))
}

spec fn was_edited(work: Work, piece: Piece, upload: Upload) -> Bool {
  (work.is_marked and piece.renamed.has(upload)) or any file in work.held {
    file.place.shelf is :marking
      and file.place.name == name_of_copy(upload, piece.name)
      and not file.is_exact_copy
  }
}

// The teacher accepted this late upload. It isn't enough that it lies beside an on-time one.
pub spec fn teacher_took(course: Course, work: Work, piece: Piece, upload: Upload) -> Bool {
  was_chosen(course, work, piece, upload)
    or (was_marked(work, piece, upload) and every other in course.uploads {
      if was_sent_for(other, work, piece)
          and other.received <= work.due
          and was_marked(work, piece, other) {
        was_edited(work, piece, upload) and not was_edited(work, piece, other)
      }
    })
}

// A piece's attempts are the uploads that were sent for it, and each says truly whether it's late,
// too late, chosen, marked or edited.
pub spec fn lists_attempts(course: Course, work: Work) -> Bool {
  every piece in work.pieces {
    (every attempt in piece.attempts {
      course.uploads.has(attempt.upload)
        and was_sent_for(attempt.upload, work, piece)
        and attempt.is_late() == (attempt.upload.received > work.due)
        and (attempt.timing is :too_late) == came_too_late(attempt.upload, work)
        and attempt.is_chosen == was_chosen(course, work, piece, attempt.upload)
        and attempt.is_marked == was_marked(work, piece, attempt.upload)
        and attempt.is_edited == was_edited(work, piece, attempt.upload)
    })
      and every upload in course.uploads {
        if was_sent_for(upload, work, piece) {
          any attempt in piece.attempts { attempt.upload == upload }
        }
      }
  }
}

// What `lists_attempts` says of one piece, in terms of the student's own uploads, choices and
// marked files.
spec fn has_attempts_from(
  piece: Piece,
  uploads: [Upload],
  due: Moment,
  closes: Moment?,
  choices: [Choice],
  marked: [Held],
) -> Bool {
  opaque
  (every attempt in piece.attempts {
    upload = attempt.upload
    name = name_of_copy(upload, piece.name)
    uploads.has(upload)
      and upload.pieces.has(piece.name)
      and attempt.timing == timing_of(upload.received, due, closes)
      and attempt.is_chosen
        == choices.any(choice => choice.file == upload.file and choice.piece == piece.name)
      and attempt.is_marked
        == (piece.renamed.has(upload) or any file in marked { file.place.name == name })
      and attempt.is_edited
        == (piece.renamed.has(upload)
          or any file in marked { file.place.name == name and not file.is_exact_copy })
  })
    and every upload in uploads {
      if upload.pieces.has(piece.name) {
        any attempt in piece.attempts { attempt.upload == upload }
      }
    }
}

// A piece that was sent isn't missing, unless it came too late, and one that came on time gives way
// to a late one only at the teacher's word.
spec fn honors_uploads(course: Course, work: Work) -> Bool {
  opaque
  every piece in work.pieces {
    every upload in course.uploads {
      if was_sent_for(upload, work, piece) and not came_too_late(upload, work) {
        piece.counted is some(attempt)
          and if upload.received <= work.due {
            attempt.upload.received <= work.due or teacher_took(course, work, piece, attempt.upload)
          }
      }
    }
  }
}

// The code doesn't ask this of every file, so a proof can't suppose that each call returns.
spec fn is_known_to_be_made_from(file: Held, upload: Upload, piece: Str, names: [Text]) -> Bool {
  is_made_from(file, upload, piece, names) returns _ and is_made_from(file, upload, piece, names)
}

spec fn piece_names(work: Work) -> List<Text> { work.pieces.map(piece => piece.name) }

// The marking folder has a file of the teacher's that's named after the upload's copy.
spec fn has_file_named_after(work: Work, piece: Piece, upload: Upload) -> Bool {
  any file in work.held {
    file.place.shelf is :marking
      and is_known_to_be_made_from(file, upload, piece.name, piece_names(work))
  }
}

// A file of the teacher's stands for an attempt's copy exactly when it's named after it, and no
// version of the piece is in the folder under its own name.
spec fn finds_renamed(course: Course, work: Work, piece: Piece) -> Bool {
  opaque
  every upload: Upload {
    piece.renamed.has(upload)
      == (course.uploads.has(upload)
        and was_sent_for(upload, work, piece)
        and has_file_named_after(work, piece, upload)
        and not any other in course.uploads {
          was_sent_for(other, work, piece) and has_marked_copy(work, piece, other)
        })
  }
}

spec fn is_renamed_in(
  marked: [Held],
  piece: Str,
  names: [Text],
  uploads: [Upload],
  upload: Upload,
) -> Bool {
  uploads.has(upload)
    and upload.pieces.has(piece)
    and (any file in marked { is_known_to_be_made_from(file, upload, piece, names) })
    and not any other in uploads {
      other.pieces.has(piece)
        and any file in marked { file.place.name == name_of_copy(other, piece) }
    }
}

spec fn lies_in_marking(work: Work, piece: Piece, upload: Upload) -> Bool {
  has_marked_copy(work, piece, upload) or has_file_named_after(work, piece, upload)
}

pub spec fn concerns(doubt: Doubt, work: Work) -> Bool {
  doubt.members.has(work.student.id) and if doubt.assignment is some(id) { id == work.assignment }
}

pub spec fn lists_doubts(course: Course, work: Work) -> Bool {
  opaque
  work.doubts == course.doubts.filter(doubt => concerns(doubt, work))
}
