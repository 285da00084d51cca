// Works out the copies and moves that bring a student's folders in line with their work.
import ./course { Upload, name_of_copy }
import ./folders { Held, Place, Shelf }
import ./times
import ./work { Piece, Work }

pub type Step = add(upload: Upload, to: Place) | move(from: Place, to: Place)

pub data Plan { work: Work, steps: List<Step> }

// Where an attempt's copy belongs.
pub fn place_for(work: Work, piece: Piece, upload: Upload) -> Place {
  name = upload.copy_name(piece.name)
  counts = piece.counted is some(attempt) and attempt.upload.copy_name(piece.name) == name
  in_marking = Place { shelf: :marking, name }
  if work.is_marked {
    if work.held.any(file => file.place == in_marking) { return in_marking }
  } else if counts {
    return in_marking
  }

  is_offered = piece.alternatives.any(attempt => attempt.upload.copy_name(piece.name) == name)
  Place { shelf: if counts or is_offered { :alternatives } else { :history }, name }
}

// Names each upload that waits among the alternatives, as in "page2: scan.pdf".
pub fn offered(work: Work) -> List<Text> {
  work.pieces.flat_map(piece => {
    piece.attempts
      .filter(attempt => place_for(work, piece, attempt.upload).shelf is :alternatives)
      .map(attempt => "{piece.name}: {attempt.upload.file}")
  })
}

spec fn starts_with_file(work: Work, shelf: Shelf, name: [u8]) -> Bool {
  any file in work.held { file.place.shelf == shelf and file.place.name == name }
}

// The marking folder has what looks like an on-time copy of this upload, though none of the piece's
// attempts would have that name, and what counts now is late and wasn't chosen.
spec fn is_displaced(work: Work, piece: Piece, upload: Upload) -> Bool {
  piece.counted is some(counted)
    and counted.is_late
    and not counted.is_chosen
    and starts_with_file(work, :marking, name_of_copy(upload, piece.name))
    and piece.attempts.all(attempt => attempt.upload.tag != upload.tag)
    and looks_on_time(work, upload)
}

pub spec fn displaces_a_copy(work: Work, uploads: [Upload]) -> Bool {
  not work.is_marked and any piece in work.pieces {
    any upload in uploads { is_displaced(work, piece, upload) }
  }
}

// Returns the paths of the on-time copies in a marking folder that no longer count for their piece,
// and that a late upload would replace without the teacher's choice. The download may have lost
// such a copy's upload, and only list someone else's with the same time and bytes.
pub fn displaced(work: Work, uploads: [Upload]) -> List<Text> {
  claim result.is_empty() != displaces_a_copy(work, uploads)

  if work.is_marked { return [] }
  var paths = List<Text>()
  for piece in work.pieces {
    counted = piece.counted else continue
    if not counted.is_late or counted.is_chosen { continue }
    for file in work.held {
      if file.place.shelf is not :marking { continue }
      tag = file.place.name.strip_prefix("{piece.name}_") else continue
      if piece.attempts.any(attempt => attempt.upload.tag == tag) { continue }
      if uploads.any(upload => upload.tag == tag and looks_on_time(work, upload)) {
        paths.push("{Shelf.marking.folder(work.assignment, work.student.id)}/{file.place.name}")
      }
    }
  }

  paths
}

// Whether a copy with this upload's tag may have come on time for this work. Another assignment may
// have another zone, in which the same written time is later.
fn looks_on_time(work: Work, upload: Upload) -> Bool {
  claim if upload.received <= work.due { result }
  claim if upload.assignment == work.assignment { result == (upload.received <= work.due) }

  if upload.received <= work.due { return true }
  upload.assignment != work.assignment
    and times.read_stamp(upload.tag.first_bytes(17), work.zone) is some(arrival)
    and arrival.moment <= work.due
}

fn is_frozen(work: Work, shelf: Shelf) -> Bool { work.is_marked and shelf is :marking }

spec fn spares_teachers_work(work: Work, step: Step) -> Bool {
  match step {
    :add(_, to) => not (work.is_marked and to.shelf is :marking)
    :move(from, to) => work.held.has(Held { place: from, is_untouched: true })
      and not (work.is_marked and (from.shelf is :marking or to.shelf is :marking))
  }
}

// The moves come first, so that a marking folder never holds two versions of a piece.
pub fn plan(work: Work) -> Plan {
  // Nothing enters or leaves a marked folder, and no file that the teacher changed or added moves.
  claim result.work == work
  claim every step in result.steps { spares_teachers_work(work, step) }

  wanted = work.pieces.flat_map(piece => {
    piece.attempts.map(attempt => (attempt.upload, place_for(work, piece, attempt.upload)))
  })

  var steps = List<Step>(), taken = work.held.map(file => file.place)

  for shelf in Shelf.all {
    if is_frozen(work, shelf) or shelf is :spares { continue }
    for file in work.held {
      if file.place.shelf != shelf or not file.is_untouched { continue }
      name = file.place.name
      var to = wanted.first_where(((_, place)) => place.name == name)?.1
        else Place { shelf: :history, name }
      if to == file.place { continue }
      if taken.has(to) or is_frozen(work, to.shelf) { to = spare_place(name, taken) }

      steps.push(:move(file.place, to))
      taken.push(to)
    }
  }

  for (upload, to) in wanted {
    if taken.has(to) or is_frozen(work, to.shelf) { continue }
    steps.push(:add(upload, to))
    taken.push(to)
  }

  Plan { work, steps }
}

// A power cut during a move can leave a copy on two shelves, and so can the teacher. The second is
// kept out of history, where it would pass for a superseded attempt.
fn spare_place(name: Str, taken: [Place]) -> Place {
  var place = Place { shelf: :spares, name }, number = 1
  while taken.has(place) {
    number += 1
    place.name = "copy {number} of {name}"
  }

  place
}
