const class = """
  id,name,email
  ann,Ann Lee,ann@school.example; annie@home.example
  sam1,Sam Roy,
  sam2,Sam Roy,sam@school.example
  zoë,Ann,
  """

fn problem_in(text: Str) -> Text {
  _ = Roster.read(text) catch refusal { return refusal.problems.join("\n") }
  "none"
}

test "a student is found by id, address or name" {
  roster = Roster.read(class)
  expect roster.find(each("ANN", "Annie@Home.example", "ann lee")) == "ann"
  expect roster.find("zoe\u{308}") == "zoë"
  expect roster.find("") is none
}

test "a name that two students share finds neither" {
  roster = Roster.read(class)
  expect roster.find("Sam Roy") is none
  expect roster.why_not_found("Sam Roy") == `"Sam Roy" is the name of several students`
}

test "no id or address belongs to two students" {
  expect problem_in("id\nann\nANN\n") == `roster.csv, row 3: "ANN" is on an earlier row too`
  expect problem_in("id,email\nann,a@x\nbob,a@x\n").contains("earlier row")
  expect problem_in("id,email\na@x,a@x\n") == "none"
}

test "an id has to be usable as a folder's name" {
  expect problem_in("id\n{each("..", "a/b", "a:b", "_old", "a.")}\n")
    .contains("can't name a folder")
  expect problem_in("id\n{each("o'neil", "007", "राम", "李")}\n") == "none"
}
