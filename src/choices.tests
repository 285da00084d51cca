import ./samples { upload }

fn class() -> Roster { Roster.read("id\nann\nbob\n") }

fn chosen(rows: Str) -> Text {
  sent = [Upload { ..upload("all", 11), pieces: ["p1", "p2"] }, upload("one", 12)]
  found = read("student,file,pieces\n{rows}", class(), sent) catch refusal {
    return refusal.problems.join("; ")
  }

  found.map(choice => "{choice.piece}={choice.file}").join(" ")
}

test "a choice takes a whole file, or some of its pieces" {
  expect chosen("ann,all") == "p1=all p2=all"
  expect chosen("ann,all,P2\nann,one\nann,one") == "p2=all p1=one"
}

test "choices for other students and assignments don't clash" {
  sent = [
    upload("a", 11),
    Upload { ..upload("b", 11), assignment: "lab" },
    Upload { ..upload("c", 11), members: ["bob"] },
  ]
  expect read("student,file\nann,a\nann,b\nbob,c", class(), sent).map(choice => choice.file)
    == ["a", "b", "c"]
}

test "a choice that can't be followed is refused" {
  expect chosen("bob,all").contains("isn't one of the uploads that count for bob")
  expect chosen("ann,one,p2").contains("holds no piece")
  expect chosen("ann,all\nann,one").ends_with(`an earlier row chooses "all" as ann's p1`)
}
