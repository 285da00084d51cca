import ./samples { upload }

fn sent(file: Str, at: Int, is_chosen: Bool = false, is_marked: Bool = false) -> Attempt {
  timing: Timing = if at <= 10 { :on_time } else if at <= 20 { :late } else { :too_late }
  Attempt { upload: upload(file, at), timing, is_chosen, is_marked, is_edited: false }
}

// Shows the file that counts, and then the alternatives.
fn outcome(attempts: [Attempt]) -> Text {
  winner = counted(attempts) else return "nothing"
  ([winner.upload.file] + alternatives(attempts).map(other => other.upload.file)).join(" ")
}

test "the newest on-time attempt counts, in whatever order they're listed" {
  expect outcome([]) == "nothing"
  expect outcome([sent("b", 9), sent("a", 1)]) == "b"
}

test "of two that came together, the one listed last counts" {
  expect outcome([sent("b", 9), sent("a", 9)]) == "a"
}

test "the newest late attempt is only an alternative" {
  expect outcome([sent("a", 1), sent("c", 12), sent("b", 11)]) == "a c"
}

test "a late attempt fills a gap" { expect outcome([sent("a", 11), sent("b", 12)]) == "b" }

test "the same bytes again aren't an alternative" {
  expect outcome([sent("a", 1), sent("a", 12)]) == "a"
}

test "a choice holds against whatever comes later" {
  expect outcome([sent("a", 1), sent("b", 11, is_chosen: true)]) == "b"
  expect outcome([sent("a", 1), sent("b", 11, is_chosen: true), sent("c", 12)]) == "b c"
}

test "what was marked holds against a newer attempt, and against a choice" {
  expect outcome([sent("a", 1, is_marked: true), sent("b", 2), sent("c", 12)]) == "a b c"
  expect outcome([sent("a", 1, is_marked: true), sent("b", 11, is_chosen: true)]) == "a b"
}

test "a too-late attempt neither counts nor is offered" {
  expect outcome([sent("a", 21)]) == "nothing"
  expect outcome([sent("b", 21), sent("a", 11)]) == "a"
  expect outcome([sent("a", 1), sent("b", 11), sent("c", 21)]) == "a b"
}

test "a too-late attempt that's chosen is like a late one" {
  chosen = sent("c", 21, is_chosen: true)
  expect outcome([sent("a", 1), sent("b", 11), chosen, sent("d", 22)]) == "c"
  expect outcome([sent("a", 1, is_marked: true), sent("b", 11), chosen]) == "a c"
}

test "a too-late attempt that was marked counts, unless another was marked as much" {
  marked = sent("c", 21, is_marked: true)
  expect outcome([marked, sent("d", 22)]) == "c"
  expect outcome([sent("a", 1), sent("b", 11), marked]) == "c a b"
  expect outcome([sent("b", 11, is_marked: true), marked]) == "b"
  expect outcome([sent("b", 11, is_marked: true), Attempt { ..marked, is_edited: true }]) == "c b"
}
