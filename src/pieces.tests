import ./samples { upload }

fn sent(file: Str, at: Int, is_chosen: Bool = false, is_marked: Bool = false) -> Attempt {
  Attempt { upload: upload(file, at), is_late: at > 10, is_chosen, is_marked, is_edited: false }
}

// Shows the file that counts, and then the alternatives.
fn outcome(attempts: [Attempt]) -> Text {
  winner = counted(attempts) else return "nothing"
  ([winner.upload.file] + alternatives(attempts).map(other => other.upload.file)).join(" ")
}

test "the newest on-time attempt counts, in whatever order they're listed" {
  expect outcome([]) == "nothing"
  expect outcome([sent("b", 9), sent("a", 1)]) == "b"
}

test "of two that came together, the one listed last counts" {
  expect outcome([sent("b", 9), sent("a", 9)]) == "a"
}

test "the newest late attempt is only an alternative" {
  expect outcome([sent("a", 1), sent("c", 12), sent("b", 11)]) == "a c"
}

test "a late attempt fills a gap" { expect outcome([sent("a", 11), sent("b", 12)]) == "b" }

test "the same bytes again aren't an alternative" {
  expect outcome([sent("a", 1), sent("a", 12)]) == "a"
}

test "a choice holds against whatever comes later" {
  expect outcome([sent("a", 1), sent("b", 11, is_chosen: true)]) == "b"
  expect outcome([sent("a", 1), sent("b", 11, is_chosen: true), sent("c", 12)]) == "b c"
}

test "what was marked holds against a newer attempt, and against a choice" {
  expect outcome([sent("a", 1, is_marked: true), sent("b", 2), sent("c", 12)]) == "a b c"
  expect outcome([sent("a", 1, is_marked: true), sent("b", 11, is_chosen: true)]) == "a b"
}
