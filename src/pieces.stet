// Decides which of a student's attempts at one piece counts.
import ./course { Upload }

// One upload, as a try at one piece of one student's work.
pub data Attempt {
  upload: Upload,
  is_late: Bool,
  is_chosen: Bool,  // The teacher chose it.
  is_marked: Bool,  // It's in a marking folder that has been marked.
}

// Returns the newest of the attempts that pass the test. In a tie, that's the one listed last.
fn newest(attempts: [Attempt], passes: fn(Attempt) -> Bool) -> Attempt? {
  attempts.filter(passes).reversed().max_by(attempt => attempt.upload.received)
}

// Returns the attempt that would count if nothing had been marked.
fn preferred(attempts: [Attempt]) -> Attempt? {
  newest(attempts, attempt => attempt.is_chosen)
    else newest(attempts, attempt => not attempt.is_late)
    else newest(attempts, _ => true)
}

// Returns the attempt that counts.
pub fn counted(attempts: [Attempt]) -> Attempt? {
  claim (result is none) == attempts.is_empty()
  claim if result is some(winner) {
    attempts.has(winner) and every other in attempts {
      rank(other) < rank(winner)
        or (rank(other) == rank(winner) and other.upload.received <= winner.upload.received)
    }
  }

  newest(attempts, attempt => attempt.is_marked) else preferred(attempts)
}

spec fn rank(attempt: Attempt) -> Int {
  if attempt.is_marked {
    3
  } else if attempt.is_chosen {
    2
  } else if attempt.is_late {
    0
  } else {
    1
  }
}

// Returns the attempts that the teacher may want in place of the one that counts: the newest, and
// one that would count but for the marking. The same bytes, sent again, aren't an alternative.
pub fn alternatives(attempts: [Attempt]) -> List<Attempt> {
  var found = List<Attempt>()
  winner = counted(attempts) else return found
  for candidate in [preferred(attempts), newest(attempts, _ => true)] {
    attempt = candidate else continue
    digest = attempt.upload.digest
    if digest != winner.upload.digest and found.all(other => other.upload.digest != digest) {
      found.push(attempt)
    }
  }

  found
}
