// These tests run the real main on a simulated machine, where the course's folder is c.
import server/scenarios { CommandResult, read_file, remove_file, run_command, write_file }

const roster = "id,name,email\nann,Ann Lee,ann@x\nbob,Bob Roy,bob@x\n"
const assignments = "id,due,zone,pieces\nessay,2027-01-05 17:00,Europe/London,p1;p2\n"

// Runs a test on a course in which Ann has sent both pages on time, and Bob nothing.
fn with_course(scene: fn()) {
  scenarios.run(main, autostart: false, () => {
    write_file("c/roster.csv", roster)
    write_file("c/assignments.csv", assignments)
    write_file("c/uploads.csv", "file,sender,received,assignment,pieces,members\n")
    send("first.txt", "ann@x,2027-01-04 09:00,essay,p1;p2")
    scene()
  })
}

// Adds an upload, whose contents are its name.
fn send(file: Str, rest_of_row: Str) {
  write_file("c/uploads/{file}", file)
  write_file("c/uploads.csv", "{read_file("c/uploads.csv") else ""}{file},{rest_of_row}\n")
}

test "a preview shows where each attempt goes" with scenarios {
  with_course(() => {
    send("essay-p1.txt", "bob@x,2027-01-05 17:00:59,,,ann;bob")
    send("essay-p2.txt", "ann@x,2027-01-05 17:01")
    expected = """
      essay/ann (Ann Lee): complete, due 2027-01-05 17:00
        p1  history       2027-01-04 09:00  first.txt
        p1  marking       2027-01-05 17:00  essay-p1.txt (from bob)
        p2  marking       2027-01-04 09:00  first.txt
        p2  alternatives  2027-01-05 17:01  essay-p2.txt (late)
      essay/bob (Bob Roy): missing, due 2027-01-05 17:00
        p1  marking  2027-01-05 17:00  essay-p1.txt
        p2  missing

      essay: 1 complete, 0 late, 1 missing; 1 with an alternative
      A sort would copy 5 files and move 0. Nothing was changed.

      """
    expect run_command("preview c") == CommandResult { stdout: expected }
  })
}

test "an upload that doesn't count is reported, with exit code 1" with scenarios {
  with_course(() => {
    send("essay-p1.txt", "\u{1b}[2Jeve,2027-01-05 10:00")
    write_file("c/uploads/stray.txt", "?")
    write_file("c/uploads/.DS_Store", "?")
    result = run_command("preview c")
    expect result.exit_code == 1 and result.stdout.contains("1 complete")
    expect result.stderr == """
      homework: uploads.csv, row 3: "essay-p1.txt" is set aside: "\u{fffd}[2Jeve" isn't on the roster
      homework: uploads/stray.txt isn't listed in uploads.csv

      """
  })
}

test "a mistake in a table exits with 2, and a file that can't be read with 3" with scenarios {
  with_course(() => {
    write_file("c/extensions.csv", "student,assignment,due\nanne,essay,2027-01-09\n")
    expect run_command("preview c") == CommandResult {
      exit_code: 2,
      stderr: "homework: extensions.csv, row 2: \"anne\" isn't on the roster\n",
    }

    remove_file("c/roster.csv")
    expect run_command("preview c")
      == CommandResult { exit_code: 3, stderr: "homework: c/roster.csv: no such file or folder\n" }
  })
}
