import ./samples { essay }

fn task(id: Str, pieces: List<Text> = ["all"]) -> Assignment {
  Assignment { ..essay(), id, pieces }
}

test "a piece is found however it's spaced" {
  pages = task("essay", ["page1", "page2", "page10"])
  expect piece_of(each("Page_02.jpg", "ann-page 2 (1).png", "page1/PAGE2"), pages) == "page2"
  expect piece_of("page10.jpg", pages) == "page10"
}

test "a name that fits no piece, or several, isn't guessed at" {
  pages = task("essay", ["page1", "page2"])
  expect piece_of(each("IMG_2.jpg", "page12.jpg", "homepage1", "page1 page2.pdf"), pages) is none
}

test "an assignment's only piece needs no name" {
  expect piece_of("IMG_2.jpg", task("quiz")) == "all"
}

test "an assignment's name may hold a piece's" {
  lab = task("lab report", ["report", "data"])
  expect piece_of("lab report data.csv", lab) == "data"
  expect piece_of("lab report.pdf", lab) == "report"
}

test "an assignment is found in the file's name or its folder's" {
  all = [task("lab"), task("lab2"), task("essay")]
  expect assignment_of("Essay/ann.pdf", all) == "essay"
  expect assignment_of("ann lab 2.pdf", all) == "lab2"
  expect assignment_of(each("lab/essay.pdf", "poem.pdf"), all) is none
}

test "an assignment's number isn't a piece's" {
  expect piece_of("hw1 question two.pdf", task("hw1", ["1", "2"])) is none
}

test "a folder's name doesn't run on into the file's" {
  expect assignment_of("lab/02 ann.pdf", [task("lab"), task("lab2")]) == "lab"
}

test "a numbered piece is found exactly when the name gives it beside the assignment's" {
  id = "{each("hw", "week ", "unit 2.")}{each(1..=3)}"
  title = each(id, "{id}_ann_{id}")
  given = ["1", "2", "3"].filter(_ => each(false, true))
  found = piece_of("{title} q{given.join(" q")}.pdf", task(id, ["1", "2", "3"]))
  if given is [only] { expect found == only } else { expect found is none }
}

test "a piece may begin with its assignment's number, or be all of it" {
  expect piece_of("hw1.2.pdf", task("hw1", ["1.1", "1.2"])) == "1.2"
  expect piece_of(each("1/1.pdf", "1-1.pdf"), task("1", ["1", "2"])) == "1"
}

test "a file that names no assignment is for the one that its folders name" {
  all = ["lab", "lab2", "lab report", "week1"].map(id => task(id))
  (folder, id) = each(("lab", "lab"), ("ann/lab", "lab"), ("lab/2", "lab2"), ("week 1", "week1"))
  expect assignment_of("{folder}/{each("1", "2", "02 ann", "report", "scan")}.pdf", all) == id
  expect assignment_of("week/1.pdf", all) == "week1"
}

type Word = lab | page | hw | ann | one | two | twelve
type Name = List<Word> where it.size <= 5

fn spell(name: [Word], gap: Str = " ") -> Text {
  name.map(word => ["lab", "page", "hw", "ann", "1", "2", "12"][Int(word)]).join(gap)
}

// Every run of one or more neighboring words.
fn parts_of(name: [Word]) -> List<Text> {
  var parts = List<Text>()
  for end in 1..=name.size {
    for start in 0..end { parts.push_unique(spell(name[start..end])) }
  }

  parts
}

test "a piece's whole name is never taken for a shorter piece, whatever the assignment is called" (
  before: Name,
  piece: Name,
  after: Name,
) {
  (whole, name) = (spell(piece), before + piece + after)
  for id in parts_of(name) + ["essay"] {
    for shorter in parts_of(piece).filter(part => part != whole) {
      found = piece_of("{spell(name, "_")}.pdf", task(id, [shorter, whole]))

      // A piece that ends in a number may run on into another, or be the assignment's number.
      expect found == whole or (found is none and piece.last() is some(:one | :two | :twelve))
    }
  }
}

test "a browser's number changes neither the assignment nor the piece" (name: Name, number: u8) {
  stem = spell(name, each(" ", "/"))
  ending = each(".pdf", ".tar.gz", "")
  (plain, again) = ("{stem}{ending}", "{stem}{each(" ", "")}({each(1, 2, Int(number))}){ending}")
  all = [task("lab", ["page1", "page2"]), task("lab2", ["page", "page12"]), task("hw1", ["1", "2"])]
  expect assignment_of(again, all) == assignment_of(plain, all)
  for one in all { expect piece_of(again, one) == piece_of(plain, one) }
}

test "only a number in round brackets, just before the ending, is ignored" {
  all = [task("lab"), task("lab2")]
  name =
    each("lab (2) ann.pdf", "lab [2].pdf", "lab (2a).pdf", "lab (2)/ann.pdf", "lab (2) (1).pdf")
  expect assignment_of(name, all) == "lab2"
}

test "a piece's number may only run on into one that would name no other piece" {
  (prefix, id) = (each("page", "part 2.", "q"), each("essay", "hw7", "7"))
  numbered = task(id, [1, 2, 10].map(number => "{prefix}{number}"))
  (first, second) = (each(1, 2, 10), each(1, 2, 3, 10, 2027))
  gap = each("-", " ", ", ", "_0", " & ", " (", "–")
  found = piece_of("{each("", "{id} ann ")}{prefix}{first}{gap}{second} ann.pdf", numbered)
  names_another = second != first and second is 1 | 2 | 10
  expect found == if names_another { none } else { Text("{prefix}{first}") }
  expect piece_of("{prefix}{first} v{second}.pdf", numbered) == "{prefix}{first}"
}

test "a number that runs on in an assignment's name isn't a piece's" {
  expect piece_of("page 1-2 summary page1.pdf", task("page 1-2 summary", ["page1", "page2"]))
    == "page1"
  expect piece_of("1.2.1.pdf", task("1.2", ["1", "2"])) == "1"
  expect piece_of("2/page 1-2.pdf", task("2", ["page1", "page2"])) is none
  expect piece_of("page1 7.pdf", task("essay", ["page", "page1"])) == "page1"
}

test "a copy keeps a plain ending" {
  expect ending_of("a.b/scan.PDF") == ".PDF"
  expect ending_of("code.tar.gz") == ".tar.gz"
  expect ending_of(each("a.b/scan", "scan.", "v1.2 final", "a.{"x".repeat(240)}")) == ""
}
