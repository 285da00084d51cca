// What the teacher has set: who is in the class, what each assignment needs, and by when.
import zone
import ./copy_names { Tag }

pub data Student { id: Text, name: Text }

pub type PieceNames = List<Text>
  where every j in 0..it.size {
    every i in 0..j { it[i] != it[j] }
  }

pub data Assignment {
  id: Text,
  pieces: PieceNames,
  due: Moment,             // the last instant that's on time
  closes: Moment? = none,  // the last instant at which late work is taken
  zone: zone.Zone,
}

pub data Extension { student: Text, assignment: Text, due: Moment }

// The teacher's decision that this file counts as this piece of a student's work.
pub data Choice { student: Text, file: Text, piece: Text }

pub data Mark { student: Text, assignment: Text, mark: Text }

// One file that was handed in. It may hold several pieces, and count for several students.
pub data Upload {
  file: Text,
  sender: Text,
  received: Moment,
  written_time: Text,  // as uploads.csv gives it
  assignment: Text,
  pieces: List<Text>,
  members: List<Text>,  // the students that it counts for
  digest: [u8; 32],
  tag: Tag,
}

// A file that a correction ignores, by a - under its pieces. It's nobody's attempt, and is only
// kept so that any copies of it don't pass for a lost upload's. A - in uploads.csv itself gives
// none of these, since that file is as good as unlisted.
pub data Ignored {
  file: Text,
  sender: Text,
  received: Moment,      // in the first assignment's zone, if its own can't be told
  written_time: Text,    // as uploads.csv gives it
  students: List<Text>,  // those that its row names
  digest: [u8; 32],
  tag: Tag,
}

// The first of an upload's cells that the teacher has to settle.
pub type Need = assignment | pieces | members

// An upload that was set aside, but may be somebody's work. It gives no credit.
pub data Doubt {
  file: Text,
  sender: Text,         // as uploads.csv gives it
  written_time: Text,   // to be read in each assignment's zone
  assignment: Text?,    // none if it's unknown
  members: List<Text>,  // the students that it would count for
  needs: Need,
}

pub fn Doubt.may_be_for(self, assignment: Str) -> Bool {
  @assignment is none or @assignment == assignment
}

pub type Students = List<Student>
  where every student in it { it.count(other => other.id == student.id) == 1 }

pub type Assignments = List<Assignment>
  where every assignment in it { it.count(other => other.id == assignment.id) == 1 }

pub data Course {
  students: Students,
  assignments: Assignments,
  uploads: List<Upload> = [],
  ignored: List<Ignored> = [],
  doubts: List<Doubt> = [],
  extensions: List<Extension> = [],
  choices: List<Choice> = [],
  marks: List<Mark> = [],
}

// The name of this upload's copy in a student's folders.
pub fn Upload.copy_name(self, piece: Str) -> Text {
  claim result == name_of_copy(self, piece)

  copy_names.join(piece, @tag)
}

pub spec fn name_of_copy(upload: Upload, piece: Str) -> [u8] {
  copy_names.joined(piece, upload.tag)
}

pub fn Upload.is_for(self, assignment: Str, student: Str, piece: Str) -> Bool {
  @assignment == assignment and @members.has(student) and @pieces.has(piece)
}

// Returns the last instant at which this student's work is on time.
pub fn deadline(assignment: Assignment, student: Str, extensions: [Extension]) -> Moment {
  // An extension never brings a deadline forward, and only helps the student who holds it.
  claim result >= assignment.due
  claim every granted in extensions {
    if granted.student == student and granted.assignment == assignment.id { result >= granted.due }
  }

  claim result == assignment.due or any granted in extensions {
    granted.student == student and granted.assignment == assignment.id and granted.due == result
  }

  var due = assignment.due
  for granted in extensions {
    if granted.student == student and granted.assignment == assignment.id and granted.due > due {
      due = granted.due
    }
  }

  due
}
