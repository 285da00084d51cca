import ./course { Extension, Mark }
import ./folders { Place }
import ./samples { class_with, essay, hour, upload }
import ./setup

fn whole_essay(file: Str, at: Int, members: List<Text>) -> Upload {
  Upload { ..upload(file, at), pieces: ["p1", "p2"], members }
}

// Shows each student's status, and the file that counts for each piece.
fn outcome(course: Course, held_by_ann: List<Held> = []) -> Text {
  works = assemble_all(course, Map.of_pairs([((Text("essay"), Text("ann")), held_by_ann)]))
  works
    .map(work => {
      files = work.pieces.map(piece => piece.counted?.upload.file else "-")
      "{work.student.id} {work.status().name} {files.join(" ")}"
    })
    .join(", ")
}

test "a page that's sent again replaces only that page" {
  expect outcome(class_with([whole_essay("all", 1, ["ann"]), upload("again", 10)]))
    == "ann complete again all, bob missing - -"
}

test "work with a gap is missing" {
  expect outcome(class_with([upload("one", 1)])) == "ann missing one -, bob missing - -"
}

test "a group upload counts for its members, and not for its sender" {
  expect outcome(class_with([whole_essay("all", 1, ["bob"])]))
    == "ann missing - -, bob complete all all"
}

test "each member is judged by their own deadline" {
  var course = class_with([whole_essay("all", 11, ["ann", "bob"])])
  course.extensions.push(Extension { student: "bob", assignment: "essay", due: hour(11) })
  expect outcome(course) == "ann late all all, bob complete all all"
}

test "a doubt's time is read in each assignment's zone, unless it has an offset" {
  due = "2027-01-05 17:00"
  assignments =
    setup.assignments("id,due,zone,pieces\na,{due}Z,Asia/Tokyo,p1\nb,{due}Z,America/Lima,p1")
  late = Upload { ..upload("late", 0), received: assignments[0].due + 1h }
  (time, statuses) = each(
    ("12:00:59", "check check"),
    ("12:01", "check late"),
    ("17:00:59Z", "check check"),
    ("17:01Z", "late late"),
  )
  doubt = Doubt {
    file: "scan",
    sender: "ann",
    written_time: "2027-01-05 {time}",
    assignment: none,
    members: ["ann"],
    needs: :assignment,
  }

  uploads = assignments.map(assignment => Upload { ..late, assignment: assignment.id })
  works = assemble_all(Course { ..class_with(uploads), assignments, doubts: [doubt] }, Map())
  expect works.filter(work => work.student.id == "ann").map(work => work.status().name).join(" ")
    == statuses
}

test "a choice covers one student and one piece" {
  both: List<Text> = ["ann", "bob"]
  var course = class_with([whole_essay("first", 1, both), whole_essay("late", 11, both)])
  course.choices.push(Choice { student: "bob", file: "late", piece: "p2" })
  expect outcome(course) == "ann complete first first, bob late first late"
}

test "a mark, or a changed file, keeps the version that's in the folder" {
  var course = class_with([whole_essay("first", 1, ["ann"]), upload("again", 2)])
  place = Place { shelf: :marking, name: upload("first", 1).copy_name("p1") }
  expect outcome(course, [Held { place, is_exact_copy: true }]).starts_with("ann complete again ")
  expect outcome(course, [Held { place, is_exact_copy: false }]).starts_with("ann complete first ")
  course.marks.push(Mark { student: "ann", assignment: "essay", mark: "B" })
  expect outcome(course, [Held { place, is_exact_copy: true }]).starts_with("ann complete first ")
}

test "an extension holds past the closing time, and nothing is taken after it" {
  (at, bobs) = each((30, "complete all all"), (31, "missing - -"))
  course = Course {
    ..class_with([whole_essay("all", at, ["ann", "bob"])]),
    assignments: [Assignment { ..essay(), closes: hour(20) }],
    extensions: [Extension { student: "bob", assignment: "essay", due: hour(30) }],
  }

  expect outcome(course) == "ann missing - -, bob {bobs}"
}
