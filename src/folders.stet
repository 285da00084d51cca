// The folders that the program fills. Each shelf has one for each assignment and student.

pub type Shelf = marking | alternatives | history

pub data Place { shelf: Shelf, name: Text }

// A file that was found in one of a student's folders.
pub data Held {
  place: Place,
  is_untouched: Bool,  // It's a copy that this program made, and is still as it was made.
}

// What the folders hold, by the ids of the assignment and the student.
pub type Holdings = Map<(Text, Text), List<Held>>
