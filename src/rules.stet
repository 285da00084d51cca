// The teacher's rules, said of the uploads that were read and the folders that a plan leaves. They
// don't mention how attempts are ranked, so a mistake in the ranking can't be repeated here.
import ./course { Course, Doubt, Upload, name_of_copy }
import ./filing { Plan, came_by_deadline, displaces_a_copy, is_displaced }
import ./folders { Holdings }
import ./shelving { ends_with_file, starts_with_file }
import ./times
import ./work {
  Piece, Work, assemble_all, concerns, lists_attempts, lists_doubts, teacher_took, was_chosen,
  was_sent_for,
}

// A marked folder doesn't change at all, which Plan claims.
pub spec fn keeps_rules(course: Course, plan: Plan) -> Bool {
  opaque
  copies_only_own(course, plan)
    and (plan.work.is_marked
      or every piece in plan.work.pieces { piece_keeps_rules(course, plan, piece) })
}

spec fn piece_keeps_rules(course: Course, plan: Plan, piece: Piece) -> Bool {
  files_one_own_version(course, plan, piece)
    and follows_choice(course, plan, piece)
    and if came_on_time(course, plan.work, piece) or has_on_time_copy(course, plan, piece) {
      keeps_late_out(course, plan, piece)
    }
}

// After the sort, the marking folder has a copy of this upload as this piece.
spec fn is_filed(plan: Plan, piece: Piece, upload: Upload) -> Bool {
  ends_with_file(plan.work, plan.steps, :marking, name_of_copy(upload, piece.name))
}

// An upload is only copied to the folders of its members, and for its own assignment.
spec fn copies_only_own(course: Course, plan: Plan) -> Bool {
  every step in plan.steps {
    if step is :add(upload, _) {
      course.uploads.has(upload)
        and upload.members.has(plan.work.student.id)
        and upload.assignment == plan.work.assignment
    }
  }
}

// The folder has one version of a piece that was sent for this student, and none of any other.
spec fn files_one_own_version(course: Course, plan: Plan, piece: Piece) -> Bool {
  if was_sent(course, plan.work, piece) {
    any own in course.uploads {
      was_sent_for(own, plan.work, piece) and is_filed_alone(plan, piece, own)
    }
  } else {
    every upload: Upload { not is_filed(plan, piece, upload) }
  }
}

spec fn is_filed_alone(plan: Plan, piece: Piece, upload: Upload) -> Bool {
  is_filed(plan, piece, upload) and every other: Upload {
    if is_filed(plan, piece, other) { other.tag == upload.tag }
  }
}

spec fn is_choice(course: Course, plan: Plan, piece: Piece, upload: Upload) -> Bool {
  was_sent_for(upload, plan.work, piece) and was_chosen(course, plan.work, piece, upload)
}

spec fn follows_choice(course: Course, plan: Plan, piece: Piece) -> Bool {
  if any upload in course.uploads { is_choice(course, plan, piece, upload) } {
    any upload in course.uploads {
      is_choice(course, plan, piece, upload) and is_filed(plan, piece, upload)
    }
  }
}

spec fn was_sent(course: Course, work: Work, piece: Piece) -> Bool {
  any upload in course.uploads { was_sent_for(upload, work, piece) }
}

spec fn came_on_time(course: Course, work: Work, piece: Piece) -> Bool {
  any upload in course.uploads {
    was_sent_for(upload, work, piece) and upload.received <= work.due
  }
}

// Before the sort, the folder has a copy of an upload that came by this student's deadline, whoever
// it counts for now. The copy isn't also one of a late upload of the student's own.
spec fn has_on_time_copy(course: Course, plan: Plan, piece: Piece) -> Bool {
  any upload in course.uploads {
    starts_with_file(plan.work, :marking, name_of_copy(upload, piece.name))
      and came_by_deadline(plan.work, upload)
      and every own in course.uploads {
        if was_sent_for(own, plan.work, piece) and own.tag == upload.tag {
          own.received <= plan.work.due
        }
      }
  }
}

// Whatever the folder ends up with for this piece came on time, or was chosen.
spec fn keeps_late_out(course: Course, plan: Plan, piece: Piece) -> Bool {
  every filed: Upload {
    if is_filed(plan, piece, filed) {
      any own in course.uploads {
        own.tag == filed.tag
          and was_sent_for(own, plan.work, piece)
          and (own.received <= plan.work.due or was_chosen(course, plan.work, piece, own))
      }
    }
  }
}

pub proof fn plan_keeps_rules(course: Course, plan: Plan) {
  require lists_attempts(course, plan.work), not displaces_a_copy(plan.work, course.uploads)
  claim keeps_rules(course, plan)

  // Taking the rules one at a time keeps the search short.
  prove copies_only_own(course, plan)

  if not plan.work.is_marked {
    prove every piece in plan.work.pieces { piece_keeps_rules(course, plan, piece) } by {
      filing_is_fair(course, plan, piece)
    }
  }
}

proof fn filing_is_fair(course: Course, plan: Plan, piece: Piece) {
  require lists_attempts(course, plan.work), not displaces_a_copy(plan.work, course.uploads)
  require not plan.work.is_marked, plan.work.pieces.has(piece)
  claim piece_keeps_rules(course, plan, piece)

  // What's filed is the attempt that counts, and each rule follows from how that one is ranked.
  prove every upload: Upload {
    is_filed(plan, piece, upload) == (piece.counted?.upload.tag == upload.tag)
  }

  prove files_one_own_version(course, plan, piece) and follows_choice(course, plan, piece)

  // A late attempt that wasn't chosen only counts if all of them are late, and it displaces
  // nothing.
  if piece.counted is some(counted) and counted.is_late() and not counted.is_chosen {
    prove every attempt in piece.attempts { attempt.is_late() }
    prove not came_on_time(course, plan.work, piece)
    prove every upload in course.uploads { not is_displaced(plan.work, piece, upload) }
    prove not has_on_time_copy(course, plan, piece)
  } else {
    prove keeps_late_out(course, plan, piece)
  }
}

spec fn teacher_took_late(course: Course, work: Work, piece: Piece) -> Bool {
  any upload in course.uploads {
    was_sent_for(upload, work, piece)
      and upload.received > work.due
      and teacher_took(course, work, piece, upload)
  }
}

spec fn has_gap(course: Course, work: Work) -> Bool {
  any piece in work.pieces { not was_sent(course, work, piece) }
}

pub proof fn status_is_fair(course: Course, holdings: Holdings, work: Work) {
  require assemble_all(course, holdings).has(work)
  claim (work.status() is :missing)
    == (has_gap(course, work) and not any doubt in course.doubts { concerns(doubt, work) })
  claim if work.status() is :complete {
    every piece in work.pieces { came_on_time(course, work, piece) }
  }

  // Nobody who sent every piece on time is called late, unless the teacher took a late one.
  claim work.status() is :complete or any piece in work.pieces {
    not came_on_time(course, work, piece) or teacher_took_late(course, work, piece)
  }

  prove lists_doubts(course, work)
}

spec fn may_be_on_time_work(doubt: Doubt, work: Work) -> Bool {
  concerns(doubt, work) and times.is_no_later(doubt.written_time, work.zone, work.due)
}

pub proof fn doubts_are_heeded(course: Course, holdings: Holdings, work: Work) {
  require assemble_all(course, holdings).has(work)

  // Nobody is called late or missing while something that they sent in time is in doubt.
  claim if work.status() is :late | :missing {
    every doubt in course.doubts { not may_be_on_time_work(doubt, work) }
  }

  // The teacher is only asked to check work that a doubt may change.
  claim if work.status() is :check {
    any doubt in course.doubts {
      concerns(doubt, work) and (has_gap(course, work) or may_be_on_time_work(doubt, work))
    }
  }

  claim if has_gap(course, work) { work.status() is :missing | :check }

  prove lists_doubts(course, work)
  prove has_gap(course, work) == any piece in work.pieces { piece.counted is none }
}
