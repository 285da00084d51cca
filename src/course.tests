import ./samples { essay, hour }

fn extension(student: Str, assignment: Str, until: Int) -> Extension {
  Extension { student, assignment, due: hour(until) }
}

test "an extension covers one student and one assignment" {
  extensions = [extension("ann", "essay", 20), extension("bob", "lab", 30)]
  expect deadline(essay(), "ann", extensions) == hour(20)
  expect deadline(essay(), "bob", extensions) == hour(10)
}

test "the latest deadline wins" {
  expect deadline(essay(), "ann", [extension("ann", "essay", 5)]) == hour(10)
  expect deadline(essay(), "ann", [extension("ann", "essay", 30), extension("ann", "essay", 20)])
    == hour(30)
}
