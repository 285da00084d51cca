fn ids_in(text: Str) -> List<Text> {
  rows("t.csv", text, ["id"]).map(row => row.remark(row.required("id")))
}

fn problem_in(contents: [u8]) -> Text {
  _ = rows("t.csv", contents, ["id"]) catch refusal { return refusal.problems.join("\n") }
  "none"
}

test "a spreadsheet's habits are accepted" {
  expect ids_in("\u{feff} ID ;Name\r\n ann ;Lee, Ann\r\n;\r\nbob\r\n")
    == ["t.csv, row 2: ann", "t.csv, row 4: bob"]
  expect ids_in("").is_empty()
}

test "a list in a cell doesn't change the separator" {
  expect rows("t.csv", "id,member\n1,a; b;c;d;\n", [])[0].items("members") == ["a", "b", "c", "d"]
}

test "a table that could be misread is refused" {
  expect problem_in("name\nann\n") == "t.csv: there's no column called id"
  expect problem_in("id,ID\n") == "t.csv: two columns are called id"
  expect problem_in("id,members\n1,ann,bob\n").starts_with("t.csv, row 2: there are more cells")
  expect problem_in("id\n\"ann\n") == "t.csv: a quote isn't closed, on line 2"
  expect problem_in([0xe9]).contains("isn't UTF-8")
  expect ids_in("id,name\n,Ann\n") fails Refusal { .. }
}
