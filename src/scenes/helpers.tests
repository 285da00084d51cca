// What the scenes share. A scene runs the real main on a simulated machine, where the course's
// folder is c.
import server/scenarios { read_file, run_command, write_file }
import ../main { with_machine }

// A course's tables, before anything is sent.
pub data Setup {
  roster: Text = "id\nann\nbob\n",
  assignments: List<Text>,
  upload_columns: Text = "file,sender,received,assignment,pieces,members",
}

pub fn with_course(setup: Setup, scene: fn()) {
  with_machine(() => {
    write_file("c/roster.csv", setup.roster)
    set_assignments(setup.assignments)
    write_file("c/uploads.csv", "{setup.upload_columns}\n")
    scene()
  })
}

// The table only gets its optional column if a row has a cell for it.
pub fn set_assignments(rows: [Text]) {
  closes = if rows.any(row => row.count(",") == 4) { ",closes" } else { "" }
  write_file("c/assignments.csv", "id,due,zone,pieces{closes}\n{rows.join("\n")}\n")
}

pub const roster = "id,name,email\nann,Ann Lee,ann@x\nbob,Bob Roy,bob@x\n"
pub const essay = "essay,2027-01-05 17:00,Europe/London,p1;p2"

// Runs a scene in which Ann has sent both pages of the essay on time, and Bob nothing.
pub fn with_pages(scene: fn()) {
  with_course(Setup { roster, assignments: [essay] }, () => {
    send("first.txt", "ann@x,2027-01-04 09:00,essay,p1;p2")
    scene()
  })
}

const drafts = Setup {
  assignments: ["essay,2027-01-05 17:00,UTC,draft"],
  upload_columns: "file,sender,received,members",
}

// Runs a scene in which the essay has one piece, which Ann and Bob have both sent on time.
pub fn with_drafts(scene: fn()) {
  with_course(drafts, () => {
    send("essay/ann.docx", "ann,2027-01-04 09:00", contents: "Ann's essay\n")
    send("essay/bob.docx", "bob,2027-01-04 10:00", contents: "Bob's essay\n")
    scene()
  })
}

// The path of the copy of Ann's draft, without its ending.
pub const anns_draft = "c/marking/essay/ann/draft_2027-01-04_090000_af658c44"

// Runs a scene on a sorted course in which Ann and Bob sent the same bytes at the same time, and
// Bob sent his for Cat too.
pub fn with_twins(scene: fn()) {
  with_course(Setup { ..drafts, roster: "id\nann\nbob\ncat\n" }, () => {
    send("essay/ann.docx", "ann,2027-01-04 09:00,", contents: "Our essay\n")
    send("essay/bob.docx", "bob,2027-01-04 09:00,bob;cat", contents: "Our essay\n")
    expect sort_course() == """
      essay: 3 complete, 0 late, 0 missing; 0 with an alternative
      Copied 3 files and moved 0.
      Wrote gradebook.csv.

      """
    scene()
  })
}

pub const anns_twin = "c/marking/essay/ann/draft_2027-01-04_090000_07b51e58.docx"

// Adds an upload, whose contents are its name unless they're given.
pub fn send(file: Str, rest_of_row: Str, contents: Str? = none) {
  write_file("c/uploads/{file}", contents else file)
  write_file("c/uploads.csv", "{read_file("c/uploads.csv") else ""}{file},{rest_of_row}\n")
}

pub fn sort_course() -> Text {
  result = run_command("sort c")
  expect result.stderr == "" and result.exit_code == 0
  result.stdout
}
