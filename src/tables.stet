// Reads the teacher's CSV files as rows, whose mistakes are reported by file and row.
import csv
import unicode

// Mistakes that stop a run. Each is a line for the teacher.
pub data Refusal { problems: List<Text> }

pub type Row {
  file: Text,
  number: Int,
  cells: Map<Text, Text>,
  pub readonly unheaded: List<Text> = [],  // the cells that are under a blank heading
}

// The cell as it was written, or "" if there's no such column.
pub fn Row.written(self, column: Str) -> Str { @cells.get(column) else "" }

// The cell without the spaces around it.
pub fn Row.cell(self, column: Str) -> Str { unicode.trim(@written(column)) }

pub fn Row.required(self, column: Str) -> Str {
  cell = @cell(column)
  if cell.is_empty() { fail @refusal("{column} is blank") }
  cell
}

// The spaces around the cell are kept only if something by that very name exists.
pub fn Row.required_name(self, column: Str, exists: fn(Str) -> Bool) -> Text {
  if exists(@written(column)) { @written(column) } else { @required(column) }
}

// The items of a cell that lists several, as in "ann; bob".
pub fn Row.items(self, column: Str) -> List<Text> { items_in(@cell(column)) }

// The row is the original with the correction's filled cells typed in, under three headings only.
pub spec fn is_corrected(row: Row, original: Row, correction: Row) -> Bool {
  opaque
  every column: Text {
    if column is "assignment" | "pieces" | "members" and correction.cell(column) != "" {
      row.written(column) == correction.written(column)
    } else {
      row.written(column) == original.written(column)
    }
  }
}

// Takes the correction's assignment, pieces and members, where those are filled in.
pub fn Row.correct(edit self, correction: Row) {
  claim is_corrected(self, old self, correction)

  for column in ["assignment", "pieces", "members"] {
    if correction.cell(column) != "" { @cells[column] = correction.written(column) }
  }
}

pub fn items_in(cell: Str) -> List<Text> {
  var items = List<Text>()
  for part in cell.split(';') {
    item = unicode.trim(part)
    if not item.is_empty() { items.push(item) }
  }

  items
}

pub fn Row.remark(self, message: Str) -> Text { "{@file}, row {@number}: {message}" }

pub fn Row.refusal(self, message: Str) -> Refusal { Refusal { problems: [@remark(message)] } }

// Reads a table that has to have these columns, and may have others.
pub fn rows(file: Str, contents: [u8], columns: [Str]) -> List<Row> {
  text = contents.utf8() else fail refusal(file, "it isn't UTF-8. Save it as \"CSV UTF-8\"")
  parse(file, text, columns) catch csv.ParseError(error) { fail refusal(file, "{error}") }
}

fn refusal(file: Str, message: Str) -> Refusal { Refusal { problems: ["{file}: {message}"] } }

fn parse(file: Str, text: Str, columns: [Str]) -> List<Row> {
  // Only the header decides, since the lists in the rows have semicolons whatever the separator is.
  var reader = csv.reader(text, csv.guess_separator(text.trim_start().cut('\n').0))
  if not reader.next() { return [] }
  names = reader.row.map(heading => column_name(heading))
  for column in columns {
    if not names.has(column) { fail refusal(file, "there's no column called {column}") }
  }

  for name in names {
    if name != "" and names.count(other => other == name) > 1 {
      fail refusal(file, "two columns are called {name}")
    }
  }

  var found = List<Row>()
  while reader.next() {
    if reader.row.all(cell => cell.is_blank()) { continue }
    var row = Row { file, number: reader.row_number, cells: Map() }
    for index, cell in reader.row {
      if names.get(index) is some(name) {
        if name == "" { row.unheaded.push(unicode.trim(cell)) } else { row.cells[name] = cell }
      } else if not cell.is_blank() {
        fail row.refusal("there are more cells than columns. Put ; between the items of a list")
      }
    }

    found.push(row)
  }

  found
}

// An unknown column is skipped, so the likeliest slips in an optional one's name are accepted.
fn column_name(heading: Str) -> Text {
  name = unicode.name_key(heading)
  if name is "piece" | "member" { "{name}s" } else { name }
}
