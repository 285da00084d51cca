// The folders that the program fills. Each shelf has one for each assignment and student.
import unicode

pub type Shelf = marking | alternatives | history | spares

pub fn Shelf.folder(self, assignment: Str, student: Str) -> Text {
  "{@name}/{assignment}/{student}"
}

pub data Place { shelf: Shelf, name: Text }

// A file that was found in one of a student's folders.
pub data Held {
  place: Place,
  // It has the name and the bytes of a listed upload's copy. That doesn't say who put it here.
  is_exact_copy: Bool,
}

// What the folders hold, by the ids of the assignment and the student.
pub type Holdings = Map<(Text, Text), List<Held>>

pub const naming_rule = "can't name a folder or a file. Use letters, digits, spaces and . _ - + @ ', and begin with a letter or a digit"

// Whether the id of a student, an assignment or a piece can be a name on any common disk.
pub fn is_usable_name(name: Str) -> Bool {
  first = name.char_list().first() else return false
  is_alphanumeric(first) and not name.ends_with(".") and name.chars.all(c => {
    is_alphanumeric(c) or c is ' ' | '.' | '_' | '-' | '+' | '@' | '\''
  })
}

// Accents and vowel signs are part of their words.
pub fn is_alphanumeric(c: Char) -> Bool {
  unicode.is_letter(c) or unicode.is_digit(c) or unicode.category(c).label.starts_with("M")
}
