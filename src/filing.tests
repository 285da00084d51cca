import ./folders { Held }
import ./samples { class_with, stamp, upload }
import ./work { assemble_all }

// These tests leave the stamp out of the names that they give and show.
fn held(shelf: Shelf, name: Str, is_exact_copy: Bool = true) -> Held {
  Held { place: Place { shelf, name: name.replace("_", "_{stamp}") }, is_exact_copy }
}

// Plans Ann's folders. Of her uploads, a and b came on time, and c came late.
fn plan_from(files: List<Held>) -> Plan {
  course = class_with([upload("a", 1), upload("b", 2), upload("c", 11)])
  plan(assemble_all(course, Map.of_pairs([((Text("essay"), Text("ann")), files)]))[0])
}

fn steps_from(files: List<Held>) -> Text {
  lines: List<Text> = plan_from(files).steps.map(step => match step {
    :add(_, to) => "+{to.shelf.name}/{to.name}"
    :move(from, to) => "{from.shelf.name}>{to.shelf.name}/{to.name}"
  })

  lines.join(" ").replace(stamp, "")
}

test "each attempt is copied to one shelf, once" {
  expect steps_from([]) == "+history/p1_a +marking/p1_b +alternatives/p1_c"
  expect steps_from([held(:history, "p1_a"), held(:marking, "p1_b"), held(:alternatives, "p1_c")])
    == ""
}

test "a superseded piece leaves before the new one comes" {
  expect steps_from([held(:history, "p1_b"), held(:marking, "p1_a")])
    == "marking>history/p1_a history>marking/p1_b +alternatives/p1_c"
}

test "a marked folder stays as it is, and what's newer is offered beside it" {
  expect steps_from([held(:marking, "p1_a", is_exact_copy: false)])
    == "+alternatives/p1_b +alternatives/p1_c"
  expect steps_from([held(:marking, "feedback.txt", is_exact_copy: false)])
    == "+history/p1_a +alternatives/p1_b +alternatives/p1_c"
}

test "a copy that was made again before a renamed one stood for it goes among the spares" {
  expect steps_from([
    held(:marking, "done p1_b", is_exact_copy: false),
    held(:alternatives, "p1_b"),
  ]) == "alternatives>spares/p1_b +history/p1_a +alternatives/p1_c"
}

test "a file that the teacher changed stays, on any shelf" {
  expect steps_from([held(:alternatives, "p1_b", is_exact_copy: false)])
    == "+history/p1_a +marking/p1_b +alternatives/p1_c"
}

test "a second copy goes among the spares, under a free name" {
  files: List<Held> = [held(:marking, "p1_a"), held(:history, "p1_a"), held(:marking, "p1_b")]
  expect steps_from(files) == "marking>spares/p1_a +alternatives/p1_c"
  expect steps_from(files + [held(:spares, "p1_a")])
    == "marking>spares/copy 2 of p1_a +alternatives/p1_c"
}

test "a move that a power cut left half done doesn't put the piece that counts in history" {
  expect steps_from([held(:marking, "p1_b"), held(each(Shelf.alternatives, Shelf.history), "p1_b")])
    .ends_with(">spares/p1_b +history/p1_a +alternatives/p1_c")
}

// Takes a step as the disk would, where a rename needs its file and a free name.
fn take_step(edit files: List<Held>, step: Step) {
  to = match step {
    :add(_, place) => place
    :move(from, place) => {
      _ = files.remove(
        files.find(Held { place: from, is_exact_copy: true }) else panic("it isn't there to move")
      )
      place
    }
  }

  expect files.all(file => file.place != to)
  files.push(Held { place: to, is_exact_copy: true })
}

fn names_on(shelf: Shelf, files: [Held]) -> Text {
  names = files.filter(file => file.place.shelf == shelf).map(file => file.place.name)
  names.sorted().join(" ").replace(stamp, "")
}

// The claims say where a plan ends, and this covers the order of its steps.
test "from any arrangement of copies, the steps work in order and leave nothing to do" {
  copies = ["p1_a", "p1_b", "p1_c", "p1_others"].flat_map(name => {
    [Shelf.marking, :alternatives, :history].map(shelf => held(shelf, name))
  })

  for subset in 0..(1 << copies.size) {
    var files = List<Held>()
    for bit, file in copies {
      if ((subset >> bit) & 1) == 1 { files.push(file) }
    }

    history = if files.any(file => file.place.name.ends_with("others")) {
      "p1_a p1_others"
    } else {
      "p1_a"
    }

    for step in plan_from(files).steps {
      had_none = not names_on(:marking, files).contains("p1_b")
      take_step(edit files, step)
      if had_none and names_on(:marking, files).contains("p1_b") {
        expect names_on(:marking, files) == "p1_b"
      }
    }

    expect names_on(:marking, files) == "p1_b"
    expect names_on(:alternatives, files) == "p1_c"
    expect names_on(:history, files) == history
    expect plan_from(files).steps.is_empty()
  }
}
