// Reads choices.csv, in which the teacher says which of a student's uploads counts.
import unicode
import ./course { Choice, Upload }
import ./roster { Roster }
import ./setup
import ./tables { Row }
import ./uploads { names_file }

fn choice_rows(contents: [u8]) -> List<Row> {
  tables.rows("choices.csv", contents, ["student", "file"])
}

// The row names the student and the file, and either this piece or no piece.
spec fn chooses(row: Row, roster: Roster, choice: Choice) -> Bool {
  roster.find(row.cell("student")) == choice.student
    and names_file(row, choice.file)
    and (row.items("pieces").is_empty() or any name in row.items("pieces") {
      unicode.name_key(name) == unicode.name_key(choice.piece)
    })
}

// A choice names a file, so that it can't also let in one that comes later.
pub fn read(contents: [u8], roster: Roster, uploads: [Upload]) -> List<Choice> {
  claim if succeeds {
    every choice in result {
      any row in choice_rows(contents) { chooses(row, roster, choice) }
    }
  }

  // No choice is dropped.
  claim if succeeds {
    every row in choice_rows(contents) {
      every choice in choices_in(row, roster, uploads).choices { result.has(choice) }
    }
  }

  var found = List<Choice>(), files = Map<(Text, Text, Text), Text>()
  rows = choice_rows(contents)
  for at, row in rows {
    invariant every i in 0..at {
      every choice in choices_in(rows[i], roster, uploads).choices { found.has(choice) }
    }

    chosen = choices_in(row, roster, uploads)
    for choice in chosen.choices {
      first =
        files.get_or_insert((choice.student, chosen.upload.assignment, choice.piece), choice.file)
      if first != choice.file {
        fail row.refusal("an earlier row chooses \"{first}\" as {choice.student}'s {choice.piece}")
      }
    }

    found.append(chosen.choices.filter(choice => not found.has(choice)))
  }

  found
}

data ChosenUpload { upload: Upload, choices: List<Choice> }

// A row chooses each piece that it names, or if it names none, each piece of its upload.
fn choices_in(row: Row, roster: Roster, uploads: [Upload]) -> ChosenUpload {
  claim if succeeds {
    uploads.has(result.upload) and every choice in result.choices {
      chooses(row, roster, choice) and choice.file == result.upload.file
    }
  }

  claim if succeeds {
    names = if row.items("pieces").is_empty() { result.upload.pieces } else { row.items("pieces") }
    result.choices.size == names.size and every at, choice in result.choices {
      setup.find_piece(result.upload.pieces, names[at]) == choice.piece
    }
  }

  student = roster.student_in(row)
  file = row.required_name("file", name => uploads.any(sent => sent.file == name))
  upload = uploads.first_where(sent => sent.file == file and sent.members.has(student))
    else fail row.refusal("\"{file}\" isn't one of the uploads that count for {student}")
  listed = row.items("pieces")
  found = (if listed.is_empty() { upload.pieces } else { listed }).map(name => {
    piece = setup.find_piece(upload.pieces, name)
      else fail row.refusal("\"{file}\" holds no piece called \"{name}\"")
    Choice { student, file, piece }
  })

  ChosenUpload { upload, choices: found }
}
