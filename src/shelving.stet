// Works out the copies and moves that give a student's folders the copies that they should have.
import ./course { Upload }
import ./folders { Held, Place, Shelf }
import ./work { Work }

pub type Step = add(upload: Upload, to: Place) | move(from: Place, to: Place)

// A copy that the folders should have.
pub data Wanted { upload: Upload, place: Place }

pub spec fn is_at(place: Place, shelf: Shelf, name: [u8]) -> Bool {
  place.shelf == shelf and place.name == name
}

pub spec fn starts_with_file(work: Work, shelf: Shelf, name: [u8]) -> Bool {
  any file in work.held { file.place.shelf == shelf and file.place.name == name }
}

pub spec fn respects_teachers_work(work: Work, step: Step) -> Bool {
  match step {
    :add(_, to) => not (work.is_marked and to.shelf is :marking)
    :move(from, to) => work.held.has(Held { place: from, is_exact_copy: true })
      and not (work.is_marked and (from.shelf is :marking or to.shelf is :marking))
  }
}

spec fn destination(step: Step) -> Place {
  match step {
    :add(_, to) | :move(_, to) => to
  }
}

spec fn leaves(steps: [Step], shelf: Shelf, name: [u8]) -> Bool {
  any step in steps { step is :move(from, _) and is_at(from, shelf, name) }
}

// The order of the steps doesn't matter here, since each uses a place that was free from the start.
pub spec fn ends_with_file(work: Work, steps: [Step], shelf: Shelf, name: [u8]) -> Bool {
  (any step in steps { is_at(destination(step), shelf, name) })
    or (starts_with_file(work, shelf, name) and not leaves(steps, shelf, name))
}

// A copy that nobody wants any longer belongs in history.
spec fn belongs(wanted: [Wanted], place: Place) -> Bool {
  (any one in wanted { one.place == place })
    or (place.shelf is :history and every one in wanted { one.place.name != place.name })
}

spec fn is_toward(wanted: [Wanted], step: Step) -> Bool {
  match step {
    :add(upload, to) => any one in wanted { one.upload == upload and one.place == to }
    :move(from, to) => not belongs(wanted, from)
      and (to.shelf is :spares or (to.name == from.name and belongs(wanted, to)))
  }
}

// The file either has a reason to stay, or leaves.
spec fn is_settled(work: Work, wanted: [Wanted], steps: [Step], file: Held) -> Bool {
  not file.is_exact_copy
    or file.place.shelf is :spares
    or (work.is_marked and file.place.shelf is :marking)
    or belongs(wanted, file.place)
    or leaves(steps, file.place.shelf, file.place.name)
}

// No step leads to a name that a file had, or that another step leads to.
pub spec fn uses_free_places(work: Work, steps: [Step]) -> Bool {
  every at, step in steps {
    (every file in work.held { file.place != destination(step) })
      and every i in 0..at { destination(steps[i]) != destination(step) }
  }
}

fn is_frozen(work: Work, shelf: Shelf) -> Bool { work.is_marked and shelf is :marking }

// The moves come first, so that a marking folder never holds two versions of a piece.
pub fn steps_toward(work: Work, wanted: [Wanted]) -> List<Step> {
  proved require every a in wanted {
    every b in wanted {
      if a.place.name == b.place.name { a.place == b.place }
    }
  }

  claim every step in result {
    respects_teachers_work(work, step) and is_toward(wanted, step)
  }

  claim every file in work.held { is_settled(work, wanted, result, file) }

  claim every one in wanted {
    (work.is_marked and one.place.shelf is :marking)
      or ends_with_file(work, result, one.place.shelf, one.place.name)
  }

  claim uses_free_places(work, result)

  var steps = List<Step>(), taken = work.held.map(file => file.place)

  for done, shelf in Shelf.all {
    if is_frozen(work, shelf) or shelf is :spares { continue }
    for at, file in work.held {
      invariant every i, other in work.held {
        if Int(other.place.shelf) < done or (other.place.shelf == shelf and i < at) {
          is_settled(work, wanted, steps, other)
        }
      }

      invariant taken == work.held.map(each => each.place) + steps.map(step => destination(step))

      if file.place.shelf != shelf or not file.is_exact_copy { continue }
      name = file.place.name
      var to = wanted.first_where(one => one.place.name == name)?.place
        else Place { shelf: :history, name }
      if to == file.place { continue }
      if taken.has(to) or is_frozen(work, to.shelf) { to = spare_place(name, taken) }

      steps.push(:move(file.place, to))
      taken.push(to)
    }
  }

  for one in wanted {
    invariant taken == work.held.map(file => file.place) + steps.map(step => destination(step))

    if taken.has(one.place) or is_frozen(work, one.place.shelf) { continue }
    steps.push(:add(one.upload, one.place))
    taken.push(one.place)
  }

  steps
}

// A power cut during a move can leave a copy on two shelves, and so can the teacher. The second is
// kept out of history, where it would pass for a superseded attempt.
fn spare_place(name: Str, taken: [Place]) -> Place {
  claim result.shelf is :spares and not taken.has(result)

  var place = Place { shelf: :spares, name }, number = 1
  while taken.has(place) {
    number += 1
    place.name = "copy {number} of {name}"
  }

  place
}
