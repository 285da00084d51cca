// Decides which of a student's attempts at one piece counts.
import ./course { Upload }

// An attempt is too late if it's late, and its assignment had closed as well.
pub type Timing = on_time | late | too_late

// One upload, as a try at one piece of one student's work.
pub data Attempt {
  upload: Upload,
  timing: Timing,
  is_chosen: Bool,  // The teacher chose it.
  is_marked: Bool,  // It's in a marking folder that has been marked.
  is_edited: Bool,  // It's in a marking folder, and the teacher has changed or renamed it there.
}

pub fn Attempt.is_late(self) -> Bool { @timing is not :on_time }

// Whether a sort may put it forward, to count or as an alternative.
pub fn Attempt.is_eligible(self) -> Bool { @is_chosen or @timing is not :too_late }

// Returns the newest of the attempts that pass the test. In a tie, that's the one listed last.
fn newest(attempts: [Attempt], passes: fn(Attempt) -> Bool) -> Attempt? {
  attempts.filter(passes).reversed().max_by(attempt => attempt.upload.received)
}

// Returns the attempt that would count if nothing had been marked.
fn preferred(attempts: [Attempt]) -> Attempt? {
  claim (result is none) == every attempt in attempts { not attempt.is_eligible() }
  claim if result is some(best) { attempts.has(best) and is_best_unmarked(best, attempts) }

  newest(attempts, attempt => attempt.is_chosen)
    else newest(attempts, attempt => not attempt.is_late())
    else newest(attempts, attempt => attempt.is_eligible())
}

// What has been marked counts, even if it came too late.
fn preferred_of_marked(attempts: [Attempt]) -> Attempt? {
  claim (result is none) == attempts.is_empty()
  claim if result is some(best) { attempts.has(best) and is_best_unmarked(best, attempts) }

  preferred(attempts) else newest(attempts, _ => true)
}

// Returns the attempt that counts.
pub fn counted(attempts: [Attempt]) -> Attempt? {
  claim (result is none) == every attempt in attempts { rank(attempt) == 0 }
  claim is_counted(result, attempts)

  // A marked folder may hold several, if the teacher dragged one in.
  preferred_of_marked(attempts.filter(attempt => attempt.is_edited))
    else preferred_of_marked(attempts.filter(attempt => attempt.is_marked))
    else preferred(attempts)
}

// Of the attempts with the highest rank, the newest counts. One of rank 0 never does.
pub spec fn is_counted(found: Attempt?, attempts: [Attempt]) -> Bool {
  winner = found else return attempts.all(attempt => rank(attempt) == 0)
  attempts.has(winner) and rank(winner) > 0 and every other in attempts {
    rank(other) < rank(winner)
      or (rank(other) == rank(winner) and other.upload.received <= winner.upload.received)
  }
}

spec fn rank(attempt: Attempt) -> Int {
  unmarked_rank(attempt) + if attempt.is_edited { 8 } else if attempt.is_marked { 4 } else { 0 }
}

spec fn unmarked_rank(attempt: Attempt) -> Int {
  if attempt.is_chosen { return 3 }
  match attempt.timing {
    :on_time => 2
    :late => 1
    :too_late => 0
  }
}

spec fn is_best_unmarked(best: Attempt, attempts: [Attempt]) -> Bool {
  every other in attempts {
    unmarked_rank(other) < unmarked_rank(best)
      or (unmarked_rank(other) == unmarked_rank(best)
        and other.upload.received <= best.upload.received)
  }
}

spec fn is_newest(attempt: Attempt, attempts: [Attempt]) -> Bool {
  every other in attempts {
    if other.is_eligible() { other.upload.received <= attempt.upload.received }
  }
}

// The teacher sees this attempt's bytes, in the one that counts or in an alternative.
spec fn is_shown(attempt: Attempt, winner: Attempt, offers: [Attempt]) -> Bool {
  attempt.upload.digest == winner.upload.digest
    or any offer in offers { offer.upload.digest == attempt.upload.digest }
}

// Returns the eligible attempts that the teacher may want in place of the one that counts: the
// newest, and one that would count but for the marking. The same bytes, sent again, aren't an
// alternative.
pub fn alternatives(attempts: [Attempt]) -> List<Attempt> {
  // Nothing else is offered, and no bytes are shown twice.
  claim every offer in result {
    attempts.has(offer)
      and offer.is_eligible()
      and (is_newest(offer, attempts) or is_best_unmarked(offer, attempts))
  }

  claim every at, offer in result {
    offer.upload.digest != counted(attempts)?.upload.digest
      and every earlier in result[..at] { earlier.upload.digest != offer.upload.digest }
  }

  // Neither of the two is ever hidden from the teacher.
  claim if counted(attempts) is some(winner) and attempts.any(attempt => attempt.is_eligible()) {
    any attempt in attempts {
      attempt.is_eligible() and is_newest(attempt, attempts) and is_shown(attempt, winner, result)
    }
  }

  claim if counted(attempts) is some(winner) and attempts.any(attempt => attempt.is_eligible()) {
    any attempt in attempts {
      is_best_unmarked(attempt, attempts) and is_shown(attempt, winner, result)
    }
  }

  var found = List<Attempt>()
  winner = counted(attempts) else return found
  candidates = [preferred(attempts), newest(attempts, attempt => attempt.is_eligible())]
  prove if attempts.any(attempt => attempt.is_eligible()) {
    candidates[1] is some(last)
      and attempts.has(last)
      and last.is_eligible()
      and is_newest(last, attempts)
  }

  for at, candidate in candidates {
    invariant every i in 0..at {
      if candidates[i] is some(seen) { is_shown(seen, winner, found) }
    }

    attempt = candidate else continue
    digest = attempt.upload.digest
    if digest != winner.upload.digest and found.all(other => other.upload.digest != digest) {
      found.push(attempt)
    }
  }

  found
}
