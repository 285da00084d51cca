// What follows from the claims about a Work, and the lemmas that prove those. None of this runs.
part of work

// A piece is only ever filled from an upload that lists the student.
pub proof fn counts_only_own(course: Course, holdings: Holdings, work: Work, piece: Piece) {
  require assemble_all(course, holdings).has(work), work.pieces.has(piece)
  claim if piece.counted is some(attempt) {
    course.uploads.has(attempt.upload)
      and was_sent_for(attempt.upload, work, piece)
      and attempt.is_late() == (attempt.upload.received > work.due)
  }
}

// If a marked folder has any version of a piece, under whatever name, one that it has counts. So
// renaming its only version can't change the piece's lateness.
pub proof fn marked_version_counts(course: Course, holdings: Holdings, work: Work, piece: Piece) {
  require assemble_all(course, holdings).has(work), work.pieces.has(piece)
  claim every upload in course.uploads {
    if was_sent_for(upload, work, piece) and lies_in_marking(work, piece, upload) {
      piece.counted is some(counted) and lies_in_marking(work, piece, counted.upload)
    }
  }

  marked_version_outranks(course, work, piece)
}

proof fn marked_version_outranks(course: Course, work: Work, piece: Piece) {
  require lists_attempts(course, work), finds_renamed(course, work, piece), work.pieces.has(piece)
  claim every upload in course.uploads {
    if was_sent_for(upload, work, piece) and lies_in_marking(work, piece, upload) {
      piece.counted is some(counted) and lies_in_marking(work, piece, counted.upload)
    }
  }

  prove every upload in course.uploads {
    if was_sent_for(upload, work, piece) and lies_in_marking(work, piece, upload) {
      any other in course.uploads {
        was_sent_for(other, work, piece) and was_marked(work, piece, other)
      }
    }
  }

  prove every upload in course.uploads {
    if was_sent_for(upload, work, piece) and was_marked(work, piece, upload) {
      piece.counted is some(counted) and was_marked(work, piece, counted.upload)
    }
  }
}

proof fn ranking_honors_uploads(course: Course, work: Work) {
  require lists_attempts(course, work)
  claim honors_uploads(course, work)
}

spec fn are_own_uploads(course: Course, work: Work, own: [Upload]) -> Bool {
  every upload: Upload {
    own.has(upload)
      == (course.uploads.has(upload)
        and upload.assignment == work.assignment
        and upload.members.has(work.student.id))
  }
}

spec fn are_marked_files(work: Work, marked: [Held]) -> Bool {
  every file: Held {
    marked.has(file) == (work.is_marked and work.held.has(file) and file.place.shelf is :marking)
  }
}

proof fn attempts_are_listed(
  course: Course,
  work: Work,
  own: [Upload],
  choices: [Choice],
  marked: [Held],
) {
  require are_own_uploads(course, work, own), are_marked_files(work, marked)
  require work.is_marked or every piece in work.pieces { piece.renamed.is_empty() }
  require choices == course.choices.filter(choice => choice.student == work.student.id)
  require every piece in work.pieces {
    has_attempts_from(piece, own, work.due, work.closes, choices, marked)
  }

  claim lists_attempts(course, work)

  // Taking an attempt's facts one at a time keeps the search short.
  prove every piece in work.pieces {
    every attempt in piece.attempts { attempt.is_marked == was_marked(work, piece, attempt.upload) }
  }

  prove every piece in work.pieces {
    every attempt in piece.attempts { attempt.is_edited == was_edited(work, piece, attempt.upload) }
  }
}

proof fn renamed_are_found(
  course: Course,
  work: Work,
  piece: Piece,
  own: [Upload],
  marked: [Held],
) {
  require piece.renamed == renamed_in(marked, piece.name, piece_names(work), own)
  require are_own_uploads(course, work, own), are_marked_files(work, marked)
  claim finds_renamed(course, work, piece)

  prove every upload: Upload {
    has_file_named_after(work, piece, upload) == any file in marked {
      is_known_to_be_made_from(file, upload, piece.name, piece_names(work))
    }
  }

  prove every upload: Upload {
    has_marked_copy(work, piece, upload)
      == any file in marked { file.place.name == name_of_copy(upload, piece.name) }
  }
}

proof fn filters_find_doubts(doubts: [Doubt], work: Work) {
  claim doubts
      .filter(doubt => doubt.may_be_for(work.assignment))
      .filter(doubt => doubt.members.has(work.student.id))
    == doubts.filter(doubt => concerns(doubt, work))

  if not doubts.is_empty() { filters_find_doubts(doubts[..doubts.size - 1], work) }
}
