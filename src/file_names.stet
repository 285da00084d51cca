// Finds which assignment and piece a file's name speaks of, where the list of uploads doesn't say.
import unicode
import ./course { Assignment }
import ./folders

// The assignment may be named by a folder above the file.
pub fn assignment_of(file: Str, assignments: [Assignment]) -> Text? {
  ids = assignments.map(assignment => assignment.id)

  // "lab/2.pdf" is only for "lab 2" if there's no "lab".
  path = without_download_number(file)
  (folder, name) = path.cut_last('/')
  only_one_named(words(folder) + [""] + words(name else ""), ids)
    else only_one_named(words(path), ids)
}

pub fn piece_of(file: Str, assignment: Assignment) -> Text? {
  if assignment.pieces is [only] { return only }
  all = words(without_download_number(base_name(file)))
  title = words(assignment.id)
  pieces = assignment.pieces.filter(piece => not only_numbers_title(words(piece), title, all))

  // In "lab report data.csv", the word "report" may be the assignment's, and not a piece's.
  if without_run(all, title) is some(rest)
      and only_one_named(rest, pieces) is some(piece)
      and not has_longer(all, piece, assignment.pieces) {
    return if runs_on(piece, rest, all, pieces) { none } else { piece }
  }

  piece = try only_one_named(all, pieces)
  if runs_on(piece, all, all, pieces) or has_longer(all, piece, assignment.pieces) { return none }
  piece
}

// A browser calls the second download of "lab.pdf" "lab (2).pdf".
pub fn without_download_number(file: Str) -> Text {
  ending = ending_of(file)
  bracketed = file.trim_suffix(ending).strip_suffix(")") else return file
  (name, some(number)) = bracketed.cut_last('(') else return file
  if number != "" and number.bytes.all(byte => byte.is_digit()) { name + ending } else { file }
}

// Whether the piece's number is followed by one that in its place would name another piece, as in
// "page 1-2". The words that were searched are all of the name's, but may have gaps.
fn runs_on(piece: Str, searched: [Text], all: [Text], pieces: [Text]) -> Bool {
  run = words(piece)
  for next in 1..all.size {
    if not searched[..next].ends_with(run) or not are_numbers(all[next - 1..next + 1]) { continue }
    renumbered = all[..next - 1] + all[next..]
    if pieces.any(other => other != piece and has_run_over(renumbered, words(other), next - 1)) {
      return true
    }
  }

  false
}

// Whether the run comes at a place where it includes this word.
fn has_run_over(all: [Text], run: [Text], word: Size) -> Bool {
  for at in 0..=word {
    if word < at + run.size and all[at..].starts_with(run) { return true }
  }

  false
}

// Whether a piece is a number that the name has only as its assignment's, like the 1 in "hw1.pdf".
fn only_numbers_title(piece: [Text], title: [Text], in_name: [Text]) -> Bool {
  if not are_numbers(piece) or are_numbers(title) or find_run(title, piece) is none { return false }
  var rest = copy in_name
  while without_run(rest, title) is some(shorter) { rest = shorter }
  find_run(rest, piece) is none
}

fn are_numbers(all: [Text]) -> Bool { all.all(word => word.to_u64() is not none) }

// The ending that says which program opens the file, such as ".pdf", or "" if it has none.
pub fn ending_of(file: Str) -> Text {
  (stem, some(last)) = base_name(file).cut_last('.') else return ""
  if last.is_empty() or not last.bytes.all(byte => byte.is_letter() or byte.is_digit()) {
    return ""
  }

  // What follows the last dot of "v1.myfinalessayaboutrivers" isn't a kind of file.
  if last.size > 12 { "" } else if stem.ends_with(".tar") { ".tar.{last}" } else { ".{last}" }
}

// A file manager leaves these when someone only looks at a folder.
pub fn is_clutter(file: Str) -> Bool {
  name = base_name(file)
  name is ".DS_Store" | ".directory" | "Thumbs.db" | "desktop.ini" or name.starts_with("._")
}

fn base_name(file: Str) -> Str { file.cut_last('/').1 else file }

// Where both "lab" and "lab 2" are found, only the longer is meant.
fn only_one_named(in_name: [Text], names: [Text]) -> Text? {
  found = names.filter(name => find_run(in_name, words(name)) is not none)
  longest = found.filter(name => not has_longer(in_name, name, found))
  if longest is [only] { only } else { none }
}

// Whether the words hold another of the names, which this one is part of.
fn has_longer(in_name: [Text], name: Str, names: [Text]) -> Bool {
  names.any(other => {
    other != name
      and find_run(in_name, words(other)) is not none
      and find_run(words(other), words(name)) is not none
  })
}

fn find_run(all: [Text], run: [Text]) -> Size? {
  for at in 0..all.size {
    if all[at..].first_items(run.size) == run { return at }
  }

  none
}

// Blanks the run where it first comes, so that the words around it keep their places.
fn without_run(all: [Text], run: [Text]) -> List<Text>? {
  at = try find_run(all, run)
  all[..at] + run.map(_ => Text("")) + all[at + run.size..]
}

// Splits a name into words and numbers, so that "Page_02" and "page2" are alike.
pub fn words(name: Str) -> List<Text> {
  var spaced = "", was_digit = false
  for c in unicode.name_key(name).chars {
    if c.is_digit() != was_digit { spaced.push(' ') }
    spaced.push_char(if folders.is_alphanumeric(c) { c } else { ' ' })
    was_digit = c.is_digit()
  }

  spaced.words().map(word => if word.to_u64() is some(number) { "{number}" } else { Text(word) })
}
