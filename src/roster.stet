// Reads roster.csv, and finds a student by any name that they go by.
import unicode
import ./course { Student }
import ./folders
import ./tables { Row }

pub type Roster {
  pub readonly students: List<Student>,
  by_address: Map<Text, Text>,  // a student's id, by their id or an email address
  by_name: Map<Text, List<Text>>,
}

// This is the key of the row's id, its name or one of its addresses.
spec fn has_key(row: Row, key: Str) -> Bool {
  unicode.name_key(row.cell("id")) == key
    or unicode.name_key(row.cell("name")) == key
    or any address in row.items("email") { unicode.name_key(address) == key }
}

spec fn goes_by(rows: [Row], id: Str, key: Str) -> Bool {
  any row in rows { row.cell("id") == id and has_key(row, key) }
}

pub fn Roster.read(contents: [u8]) -> Roster {
  claim if succeeds {
    result.students.map(student => student.id)
      == tables.rows("roster.csv", contents, ["id"]).map(row => Text(row.cell("id")))
  }

  // Nobody is found by a name or an address that isn't on their own row.
  claim if succeeds {
    every who: Text {
      if result.find(who) is some(id) {
        goes_by(tables.rows("roster.csv", contents, ["id"]), id, unicode.name_key(who))
      }
    }
  }

  var roster = Roster { students: [], by_address: Map(), by_name: Map() }
  for row in tables.rows("roster.csv", contents, ["id"]) {
    id = row.required("id")
    if not folders.is_usable_name(id) { fail row.refusal("\"{id}\" {folders.naming_rule}") }
    addresses = [Text(id)] + row.items("email")
    if addresses.first_where(address => roster.by_address.has(unicode.name_key(address)))
        is some(taken) {
      fail row.refusal("\"{taken}\" is on an earlier row too")
    }

    for address in addresses { roster.by_address[unicode.name_key(address)] = id }
    name = row.cell("name")
    if name != "" {
      roster.by_name.get_or_insert(unicode.name_key(name), []).push(id)
    }

    roster.students.push(Student { id, name })
  }

  roster
}

// Returns the id of the one student who goes by this id, address or name.
pub fn Roster.find(self, who: Str) -> Text? {
  key = unicode.name_key(who)
  if @by_address.get(key) is some(id) { return id }
  [id] = try @by_name.get(key) else return none
  id
}

// Whether any student goes by this id, address or name, even if several do.
pub fn Roster.knows(self, who: Str) -> Bool {
  key = unicode.name_key(who)
  @by_address.has(key) or @by_name.has(key)
}

// Says why `find` found nobody.
pub fn Roster.why_not_found(self, who: Str) -> Text {
  if @by_name.has(unicode.name_key(who)) {
    "\"{who}\" is the name of several students"
  } else {
    "\"{who}\" isn't on the roster"
  }
}

// Returns the id of the student that a row of the teacher's is about.
pub fn Roster.student_in(self, row: Row) -> Text {
  who = row.required("student")
  @find(who) else fail row.refusal(@why_not_found(who))
}
