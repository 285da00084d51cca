// The teacher's rules, said of the uploads that were read and the folders that a plan leaves. They
// don't mention how attempts are ranked, so a mistake in the ranking can't be repeated here.
import ./blockers { displaces_a_copy, has_displaced_copy }
import ./copy_names
import ./course { Course, Doubt, Upload, name_of_copy }
import ./filing { Plan }
import ./folders { Holdings }
import ./shelving { ends_with_file, starts_with_file }
import ./times
import ./work {
  Piece, Work, assemble_all, came_too_late, concerns, lists_attempts, lists_doubts, teacher_took,
  was_chosen, was_marked, was_sent_for,
}

// A marked folder doesn't change at all, which Plan claims.
pub spec fn keeps_rules(course: Course, plan: Plan) -> Bool {
  opaque
  copies_only_own(course, plan)
    and (every piece in plan.work.pieces { keeps_too_late_out(course, plan, piece) })
    and (plan.work.is_marked
      or every piece in plan.work.pieces { piece_keeps_rules(course, plan, piece) })
}

spec fn piece_keeps_rules(course: Course, plan: Plan, piece: Piece) -> Bool {
  files_one_own_version(course, plan, piece)
    and follows_choice(course, plan, piece)
    and if came_on_time(course, plan.work, piece) or has_on_time_copy(course, plan, piece) {
      keeps_late_out(course, plan, piece)
    }
}

// After the sort, the marking folder has a copy of this upload as this piece.
spec fn is_filed(plan: Plan, piece: Piece, upload: Upload) -> Bool {
  ends_with_file(plan.work, plan.steps, :marking, name_of_copy(upload, piece.name))
}

// An upload is only copied to the folders of its members, and for its own assignment.
spec fn copies_only_own(course: Course, plan: Plan) -> Bool {
  every step in plan.steps {
    if step is :add(upload, _) {
      course.uploads.has(upload)
        and upload.members.has(plan.work.student.id)
        and upload.assignment == plan.work.assignment
    }
  }
}

// The folder has one version of a piece that was accepted from this student, and none of any other.
spec fn files_one_own_version(course: Course, plan: Plan, piece: Piece) -> Bool {
  if any own in course.uploads { is_accepted(course, plan.work, piece, own) } {
    any own in course.uploads {
      is_accepted(course, plan.work, piece, own) and is_filed_alone(plan, piece, own)
    }
  } else {
    every upload: Upload { not is_filed(plan, piece, upload) }
  }
}

spec fn is_filed_alone(plan: Plan, piece: Piece, upload: Upload) -> Bool {
  is_filed(plan, piece, upload) and every other: Upload {
    if is_filed(plan, piece, other) { other.tag == upload.tag }
  }
}

spec fn is_choice(course: Course, plan: Plan, piece: Piece, upload: Upload) -> Bool {
  was_sent_for(upload, plan.work, piece) and was_chosen(course, plan.work, piece, upload)
}

spec fn follows_choice(course: Course, plan: Plan, piece: Piece) -> Bool {
  if any upload in course.uploads { is_choice(course, plan, piece, upload) } {
    any upload in course.uploads {
      is_choice(course, plan, piece, upload) and is_filed(plan, piece, upload)
    }
  }
}

spec fn is_accepted(course: Course, work: Work, piece: Piece, upload: Upload) -> Bool {
  was_sent_for(upload, work, piece)
    and (not came_too_late(upload, work) or was_chosen(course, work, piece, upload))
}

spec fn came_on_time(course: Course, work: Work, piece: Piece) -> Bool {
  any upload in course.uploads {
    was_sent_for(upload, work, piece) and upload.received <= work.due
  }
}

// Before the sort, the folder has a copy of an upload that came by this student's deadline, whoever
// it counts for now, and even if it's ignored.
spec fn has_on_time_copy(course: Course, plan: Plan, piece: Piece) -> Bool {
  (any upload in course.uploads {
    upload.received <= plan.work.due and starts_with_copy(course, plan, piece, upload.tag)
  })
    or any one in course.ignored {
      times.is_no_later(one.written_time, plan.work.zone, plan.work.due)
        and starts_with_copy(course, plan, piece, one.tag)
    }
}

// The marking folder has a copy with this tag, which no late upload of the student's own shares.
spec fn starts_with_copy(course: Course, plan: Plan, piece: Piece, tag: Str) -> Bool {
  starts_with_file(plan.work, :marking, copy_names.joined(piece.name, tag))
    and every own in course.uploads {
      if was_sent_for(own, plan.work, piece) and own.tag == tag { own.received <= plan.work.due }
    }
}

// Whatever the folder ends up with for this piece came on time, or was chosen.
spec fn keeps_late_out(course: Course, plan: Plan, piece: Piece) -> Bool {
  every filed: Upload {
    if is_filed(plan, piece, filed) {
      any own in course.uploads {
        own.tag == filed.tag
          and was_sent_for(own, plan.work, piece)
          and (own.received <= plan.work.due or was_chosen(course, plan.work, piece, own))
      }
    }
  }
}

// Every upload that this copy could be made from came too late, and none of them was chosen.
spec fn is_too_late_copy(course: Course, work: Work, piece: Piece, upload: Upload) -> Bool {
  was_sent_for(upload, work, piece) and every own in course.uploads {
    if own.tag == upload.tag { not is_accepted(course, work, piece, own) }
  }
}

spec fn keeps_too_late_out(course: Course, plan: Plan, piece: Piece) -> Bool {
  opaque
  every upload in course.uploads {
    if is_too_late_copy(course, plan.work, piece, upload) { is_kept_out(plan, piece, upload) }
  }
}

// The copy only ends up in a marking folder if it was there already, and the work is marked. Unless
// it was marked, it ends up in history.
spec fn is_kept_out(plan: Plan, piece: Piece, upload: Upload) -> Bool {
  name = name_of_copy(upload, piece.name)
  (if is_filed(plan, piece, upload) {
    plan.work.is_marked and starts_with_file(plan.work, :marking, name)
  })
    and (ends_with_file(plan.work, plan.steps, :history, name)
      or any own: Upload { own.tag == upload.tag and was_marked(plan.work, piece, own) })
}

proof fn closing_is_heeded(course: Course, plan: Plan, piece: Piece) {
  require lists_attempts(course, plan.work), plan.work.pieces.has(piece)
  claim keeps_too_late_out(course, plan, piece)

  prove every upload in course.uploads {
    if is_too_late_copy(course, plan.work, piece, upload) { is_kept_out(plan, piece, upload) }
  } by {
    too_late_copy_is_kept_out(course, plan, piece, upload)
  }
}

proof fn too_late_copy_is_kept_out(course: Course, plan: Plan, piece: Piece, upload: Upload) {
  require lists_attempts(course, plan.work), plan.work.pieces.has(piece)
  require course.uploads.has(upload), is_too_late_copy(course, plan.work, piece, upload)
  claim is_kept_out(plan, piece, upload)

  // Such a copy is neither offered, nor counts unless it was marked.
  prove any attempt in piece.attempts { attempt.upload == upload }
  prove every offer in piece.alternatives { is_accepted(course, plan.work, piece, offer.upload) }
  prove every offer in piece.alternatives { offer.upload.tag != upload.tag }

  counting_is_fair(course, plan.work, piece)
  prove if piece.counted is some(counted) and counted.upload.tag == upload.tag {
    was_marked(plan.work, piece, counted.upload)
  }
}

pub proof fn plan_keeps_rules(course: Course, plan: Plan) {
  require lists_attempts(course, plan.work), not displaces_a_copy(course, plan.work)
  claim keeps_rules(course, plan)

  // Taking the rules one at a time keeps the search short.
  prove copies_only_own(course, plan)
  prove every piece in plan.work.pieces { keeps_too_late_out(course, plan, piece) } by {
    closing_is_heeded(course, plan, piece)
  }

  if not plan.work.is_marked {
    prove every piece in plan.work.pieces { piece_keeps_rules(course, plan, piece) } by {
      filing_is_fair(course, plan, piece)
    }
  }
}

proof fn filing_is_fair(course: Course, plan: Plan, piece: Piece) {
  require lists_attempts(course, plan.work), not displaces_a_copy(course, plan.work)
  require not plan.work.is_marked, plan.work.pieces.has(piece)
  claim piece_keeps_rules(course, plan, piece)

  // What's filed is the attempt that counts, and each rule follows from how that one is ranked.
  prove every upload: Upload {
    is_filed(plan, piece, upload) == (piece.counted?.upload.tag == upload.tag)
  }

  prove files_one_own_version(course, plan, piece) and follows_choice(course, plan, piece)

  // A late attempt that wasn't chosen only counts if all of them are late, and it displaces
  // nothing.
  if piece.counted is some(counted) and counted.is_late() and not counted.is_chosen {
    prove every attempt in piece.attempts { attempt.is_late() }
    prove not came_on_time(course, plan.work, piece)
    prove not has_displaced_copy(course, plan.work, piece)
    prove not has_on_time_copy(course, plan, piece)
  } else {
    prove keeps_late_out(course, plan, piece)
  }
}

spec fn teacher_took_late(course: Course, work: Work, piece: Piece) -> Bool {
  any upload in course.uploads {
    was_sent_for(upload, work, piece)
      and upload.received > work.due
      and teacher_took(course, work, piece, upload)
  }
}

spec fn may_count(course: Course, work: Work, piece: Piece, upload: Upload) -> Bool {
  is_accepted(course, work, piece, upload)
    or (was_sent_for(upload, work, piece) and was_marked(work, piece, upload))
}

// A too-late upload only counts if it was chosen or marked, and any other upload fills its piece.
proof fn counting_is_fair(course: Course, work: Work, piece: Piece) {
  require lists_attempts(course, work), work.pieces.has(piece)
  claim if piece.counted is some(counted) { may_count(course, work, piece, counted.upload) }
  claim (piece.counted is none) == is_absent(course, work, piece)
}

spec fn is_absent(course: Course, work: Work, piece: Piece) -> Bool {
  every upload in course.uploads { not may_count(course, work, piece, upload) }
}

spec fn has_gap(course: Course, work: Work) -> Bool {
  any piece in work.pieces { is_absent(course, work, piece) }
}

pub proof fn status_is_fair(course: Course, holdings: Holdings, work: Work) {
  require assemble_all(course, holdings).has(work)
  claim (work.status() is :missing)
    == (has_gap(course, work) and not any doubt in course.doubts { concerns(doubt, work) })
  claim if work.status() is :complete {
    every piece in work.pieces { came_on_time(course, work, piece) }
  }

  // Nobody who sent every piece on time is called late, unless the teacher took a late one.
  claim work.status() is :complete or any piece in work.pieces {
    not came_on_time(course, work, piece) or teacher_took_late(course, work, piece)
  }

  prove lists_attempts(course, work) and lists_doubts(course, work)
  prove every piece in work.pieces {
    (piece.counted is none) == is_absent(course, work, piece)
  } by {
    counting_is_fair(course, work, piece)
  }
}

spec fn may_be_on_time_work(doubt: Doubt, work: Work) -> Bool {
  concerns(doubt, work) and times.is_no_later(doubt.written_time, work.zone, work.due)
}

pub proof fn doubts_are_heeded(course: Course, holdings: Holdings, work: Work) {
  require assemble_all(course, holdings).has(work)

  // Nobody is called late or missing while something that they sent in time is in doubt.
  claim if work.status() is :late | :missing {
    every doubt in course.doubts { not may_be_on_time_work(doubt, work) }
  }

  // The teacher is only asked to check work that a doubt may change.
  claim if work.status() is :check {
    any doubt in course.doubts {
      concerns(doubt, work) and (has_gap(course, work) or may_be_on_time_work(doubt, work))
    }
  }

  claim if has_gap(course, work) { work.status() is :missing | :check }

  prove lists_attempts(course, work) and lists_doubts(course, work)
  prove has_gap(course, work) == any piece in work.pieces { piece.counted is none }
}
