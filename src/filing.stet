// Decides where each attempt's copy belongs, and plans a student's folders to match.
import ./course { Upload, name_of_copy }
import ./folders { Place, Shelf }
import ./shelving {
  Step, Wanted, ends_with_file, is_at, respects_teachers_work, starts_with_file, steps_toward,
  uses_free_places,
}
import ./work { Piece, Work }

pub type Plan { pub readonly work: Work, pub readonly steps: List<Step> }
  // Nothing enters or leaves a marked folder, and no file that the teacher changed or added moves.
  claim every step in @steps { respects_teachers_work(@work, step) }
  // Any other marking folder ends up with a copy of each piece that counts, and nothing else.
  claim @work.is_marked or leaves_only_what_counts(@work, @steps)
  // Every attempt ends up on its shelf, unless a file of the teacher's stands for it there. Only a
  // spare or the teacher's edit of it is on another.
  claim places_every_attempt(@work, @steps)
  claim places_none_twice(@work, @steps)
  // A copy is made from the upload that it's named for, and keeps its name unless it's a spare.
  claim every step in @steps { keeps_names_true(@work, step) }
  // No step lands on another file.
  claim uses_free_places(@work, @steps)

// The paths of the copies that it takes out of the marking folder.
pub fn Plan.leaving(self) -> List<Text> {
  @steps.filter_map(step => {
    if step is :move(from, _) and from.shelf is :marking { @work.path_of(from) } else { none }
  })
}

spec fn has_stand_in(work: Work, piece: Piece, upload: Upload) -> Bool {
  work.is_marked and any other in piece.renamed { other.tag == upload.tag }
}

spec fn shelf_for(work: Work, piece: Piece, upload: Upload) -> Shelf {
  if work.is_marked and starts_with_file(work, :marking, name_of_copy(upload, piece.name)) {
    :marking
  } else if has_stand_in(work, piece, upload) {
    :marking
  } else if piece.counted is some(counted) and counted.upload.tag == upload.tag {
    if work.is_marked { :alternatives } else { :marking }
  } else if any offer in piece.alternatives { offer.upload.tag == upload.tag } {
    :alternatives
  } else {
    :history
  }
}

// Where an attempt's copy belongs.
pub fn place_for(work: Work, piece: Piece, upload: Upload) -> Place {
  claim is_at(result, shelf_for(work, piece, upload), name_of_copy(upload, piece.name))

  name = upload.copy_name(piece.name)
  counts = piece.counted is some(attempt) and attempt.upload.copy_name(piece.name) == name
  in_marking = Place { shelf: :marking, name }
  if work.is_marked {
    is_renamed = piece.renamed.any(other => other.tag == upload.tag)
    if is_renamed or work.held.any(file => file.place == in_marking) { return in_marking }
  } else if counts {
    return in_marking
  }

  is_offered = piece.alternatives.any(attempt => attempt.upload.copy_name(piece.name) == name)
  Place { shelf: if counts or is_offered { :alternatives } else { :history }, name }
}

// Names each upload that waits among the alternatives, as in "page2: scan.pdf".
pub fn offered(work: Work) -> List<Text> {
  work.pieces.flat_map(piece => {
    piece.attempts
      .filter(
        attempt => attempt.is_eligible()
          and place_for(work, piece, attempt.upload).shelf is :alternatives
      )
      .map(attempt => "{piece.name}: {attempt.upload.file}")
  })
}

spec fn is_copy_of(one: Wanted, work: Work, piece: Piece, upload: Upload) -> Bool {
  one.upload == upload
    and is_at(one.place, shelf_for(work, piece, upload), name_of_copy(upload, piece.name))
}

spec fn lists_copies(work: Work, wanted: [Wanted]) -> Bool {
  (every one in wanted {
    any piece in work.pieces {
      any attempt in piece.attempts { is_copy_of(one, work, piece, attempt.upload) }
    }
  })
    and every piece in work.pieces {
      every attempt in piece.attempts {
        any one in wanted { is_copy_of(one, work, piece, attempt.upload) }
      }
    }
}

spec fn places_every_attempt(work: Work, steps: [Step]) -> Bool {
  every piece in work.pieces {
    every attempt in piece.attempts {
      has_stand_in(work, piece, attempt.upload)
        or ends_with_file(
          work,
          steps,
          shelf_for(work, piece, attempt.upload),
          name_of_copy(attempt.upload, piece.name),
        )
    }
  }
}

spec fn places_none_twice(work: Work, steps: [Step]) -> Bool {
  every piece in work.pieces {
    every attempt in piece.attempts {
      every shelf: Shelf {
        if ends_with_file(work, steps, shelf, name_of_copy(attempt.upload, piece.name)) {
          shelf == shelf_for(work, piece, attempt.upload)
            or shelf is :spares
            or any file in work.held {
              is_at(file.place, shelf, name_of_copy(attempt.upload, piece.name))
                and not file.is_exact_copy
            }
        }
      }
    }
  }
}

spec fn leaves_only_what_counts(work: Work, steps: [Step]) -> Bool {
  every name: Text {
    ends_with_file(work, steps, :marking, name) == any piece in work.pieces {
      piece.counted is some(counted) and name == name_of_copy(counted.upload, piece.name)
    }
  }
}

spec fn keeps_names_true(work: Work, step: Step) -> Bool {
  match step {
    :add(upload, to) => any piece in work.pieces {
      to.name == name_of_copy(upload, piece.name)
        and any attempt in piece.attempts { attempt.upload == upload }
    }
    :move(from, to) => to.name == from.name or to.shelf is :spares
  }
}

pub fn plan(work: Work) -> Plan {
  claim result.work == work
  claim every step in result.steps { respects_teachers_work(work, step) }

  Plan { work, steps: steps_toward(work, wanted_copies(work)) }
}

fn wanted_copies(work: Work) -> List<Wanted> {
  claim lists_copies(work, result)

  work.pieces.flat_map(piece => {
    piece.attempts.map(attempt => Wanted {
      upload: attempt.upload,
      place: place_for(work, piece, attempt.upload),
    })
  })
}
