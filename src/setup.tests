import time
import ./samples { essay }

fn problem_of(read: fn() fails tables.Refusal) -> Text {
  read() catch refusal { return refusal.problems.join("\n") }
  "none"
}

fn assignments_problem(rows: Str) -> Text {
  problem_of(() => { _ = assignments("id,due,zone,pieces\n{rows}") })
}

fn class() -> Roster { Roster.read("id,name\nann,Ann Lee\n") }

test "an assignment is due in its own zone" {
  [lab] = assignments("id,due,zone,pieces\nlab,2027-01-05 17:00,Asia/Tokyo,report; data\n")
    else panic("there's one row")
  expect lab.pieces == ["report", "data"]
  expect time.format(lab.due) == "2027-01-05T08:00:59.999999Z"
}

test "a mistake in an assignment is refused" {
  expect assignments_problem("a,soon,UTC,p").contains(`row 2: "soon" isn't a deadline`)
  expect assignments_problem("a,2027-01-05,Mars,p").contains("isn't a time zone")
  expect assignments_problem("a,2027-01-05,UTC,").contains("pieces is blank")
  expect assignments_problem("a,2027-01-05,UTC,p;P").contains("two pieces")
  expect assignments_problem("a,2027-01-05,UTC,\"p, q\"").contains("can't name")
  expect assignments_problem("a,2027-01-05,UTC,p\nA,2027-01-05,UTC,p").contains("earlier row")
}

fn closing_time(due: Str, closes: Str) -> Text? {
  [lab] = assignments("id,due,zone,pieces,closes\nlab,{due},Asia/Tokyo,report,{closes}\n")
    else panic("there's one row")
  lab.closes.map(moment => time.format(moment))
}

test "an assignment closes in its own zone, at the end of the day, minute or second" {
  due = "2027-01-05 17:00"
  expect closing_time(due, "2027-01-07") == "2027-01-07T14:59:59.999999Z"
  expect closing_time(due, "2027-01-07 17:00:00") == "2027-01-07T08:00:00.999999Z"
  expect closing_time(due, "2027-01-05 09:00Z") == "2027-01-05T09:00:59.999999Z"
  expect closing_time(due, due) == "2027-01-05T08:00:59.999999Z"
  expect closing_time(due, "9999-12-31") is not none
  expect closing_time(due, each("", " ")) is none
}

test "a closing time that's early or unreadable is refused" {
  early = "closes is earlier than due"
  (due, closes, problem) = each(
    ("2027-01-05 17:00", "2027-01-05 16:59", early),
    ("2027-01-05 17:00", "2027-01-05 17:00:58", early),
    ("2027-01-05", "2027-01-05 17:00", early),
    ("2027-01-05", "Friday", `"Friday" isn't a deadline, such as 2027-01-05 or 2027-01-05 17:00`),
  )
  expect problem_of(() => { _ = closing_time(due, closes) }) == "assignments.csv, row 2: {problem}"
}

test "an extension has to name a student and an assignment" {
  header = "student,assignment,due\n"
  found = extensions("{header}Ann Lee,ESSAY,2027-01-09", class(), [essay()])
  expect found.map(granted => "{granted.student} {granted.assignment}") == ["ann essay"]
  wrong = each("an,essay,2027-01-09", "ann,esay,2027-01-09")
  expect extensions("{header}{wrong}", class(), [essay()]) fails tables.Refusal { .. }
}

test "a blank mark is no mark, and two marks are a mistake" {
  header = "student,assignment,mark\n"
  expect marks("{header}ann,essay,\n", class(), [essay()]).is_empty()
  expect marks("{header}ann,essay,0\n", class(), [essay()]).map(given => given.mark) == ["0"]
  expect problem_of(() => {
    _ = marks("{header}ann,essay,A\nann,essay,B\n", class(), [essay()])
  }) == "marks.csv, row 3: ann already has a mark for essay"
}
