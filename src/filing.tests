import ./folders { Held }
import ./samples { class_with, stamp, upload }
import ./work { assemble_all }

// These tests leave the stamp out of the names that they give and show.
fn held(shelf: Shelf, name: Str, is_untouched: Bool = true) -> Held {
  Held { place: Place { shelf, name: name.replace("_", "_{stamp}") }, is_untouched }
}

// Shows the steps for Ann's folders. Of her uploads, a and b came on time, and c came late.
fn steps_from(files: List<Held>) -> Text {
  course = class_with([upload("a", 1), upload("b", 2), upload("c", 11)])
  works = assemble_all(course, Map.of_pairs([((Text("essay"), Text("ann")), files)]))
  lines: List<Text> = plan(works[0]).steps.map(step => match step {
    :add(_, to) => "+{to.shelf.name}/{to.name}"
    :move(from, to) => "{from.shelf.name}>{to.shelf.name}/{to.name}"
  })

  lines.join(" ").replace(stamp, "")
}

test "each attempt is copied to one shelf, once" {
  expect steps_from([]) == "+history/p1_a +marking/p1_b +alternatives/p1_c"
  expect steps_from([held(:history, "p1_a"), held(:marking, "p1_b"), held(:alternatives, "p1_c")])
    == ""
}

test "a superseded piece leaves before the new one comes" {
  expect steps_from([held(:history, "p1_b"), held(:marking, "p1_a")])
    == "marking>history/p1_a history>marking/p1_b +alternatives/p1_c"
}

test "a marked folder stays as it is, and what's newer is offered beside it" {
  expect steps_from([held(:marking, "p1_a", is_untouched: false)])
    == "+alternatives/p1_b +alternatives/p1_c"
  expect steps_from([held(:marking, "feedback.txt", is_untouched: false)])
    == "+history/p1_a +alternatives/p1_b +alternatives/p1_c"
}

test "a file that the teacher changed stays, on any shelf" {
  expect steps_from([held(:alternatives, "p1_b", is_untouched: false)])
    == "+history/p1_a +marking/p1_b +alternatives/p1_c"
}

test "a second copy goes among the spares, under a free name" {
  files: List<Held> = [held(:marking, "p1_a"), held(:history, "p1_a"), held(:marking, "p1_b")]
  expect steps_from(files) == "marking>spares/p1_a +alternatives/p1_c"
  expect steps_from(files + [held(:spares, "p1_a")])
    == "marking>spares/copy 2 of p1_a +alternatives/p1_c"
}

test "a move that a power cut left half done doesn't put the piece that counts in history" {
  expect steps_from([held(:marking, "p1_b"), held(each(Shelf.alternatives, Shelf.history), "p1_b")])
    .ends_with(">spares/p1_b +history/p1_a +alternatives/p1_c")
}
