// These tests run the real main on a simulated machine, where the course's folder is c.
import csv
import server/scenarios {
  CommandResult, check_concurrent, main_host, power_loss, read_file, remove_file, run_command,
  write_file,
}

const roster = "id,name,email\nann,Ann Lee,ann@x\nbob,Bob Roy,bob@x\n"
const assignments = "id,due,zone,pieces\nessay,2027-01-05 17:00,Europe/London,p1;p2\n"

// Runs a test on a course in which Ann has sent both pages on time, and Bob nothing.
fn with_course(scene: fn()) {
  scenarios.run(main, autostart: false, () => {
    write_file("c/roster.csv", roster)
    write_file("c/assignments.csv", assignments)
    write_file("c/uploads.csv", "file,sender,received,assignment,pieces,members\n")
    send("first.txt", "ann@x,2027-01-04 09:00,essay,p1;p2")
    scene()
  })
}

// Adds an upload, whose contents are its name.
fn send(file: Str, rest_of_row: Str) {
  write_file("c/uploads/{file}", file)
  write_file("c/uploads.csv", "{read_file("c/uploads.csv") else ""}{file},{rest_of_row}\n")
}

// The paths of the files below this one, in order.
fn files_in(folder: Str) -> List<Text> {
  main_host()
    .edit_disk(disk => disk.files.keys())
    .filter(path => path.starts_with("c/{folder}/"))
    .sorted()
}

// What the files in a folder contain.
fn contents_of(folder: Str) -> Text {
  files_in(folder).map(path => read_file(path) else "?").join(" ")
}

fn sort_course() -> Text {
  result = run_command("sort c")
  expect result.stderr == "" and result.exit_code == 0
  result.stdout
}

test "a preview shows where each attempt goes" with scenarios {
  with_course(() => {
    send("essay-p1.txt", "bob@x,2027-01-05 17:00:59,,,ann;bob")
    send("essay-p2.txt", "ann@x,2027-01-05 17:01")
    expected = """
      essay/ann (Ann Lee): complete, due 2027-01-05 17:00
        p1  history       2027-01-04 09:00  first.txt
        p1  marking       2027-01-05 17:00  essay-p1.txt (from bob)
        p2  marking       2027-01-04 09:00  first.txt
        p2  alternatives  2027-01-05 17:01  essay-p2.txt (late)
      essay/bob (Bob Roy): missing, due 2027-01-05 17:00
        p1  marking  2027-01-05 17:00  essay-p1.txt
        p2  missing

      essay: 1 complete, 0 late, 1 missing; 1 with an alternative
      A sort would copy 5 files and move 0. Nothing was changed.

      """
    expect run_command("preview c") == CommandResult { stdout: expected }
  })
}

test "an upload that doesn't count is reported, with exit code 1" with scenarios {
  with_course(() => {
    send("essay-p1.txt", "\u{1b}[2Jeve,2027-01-05 10:00")
    write_file("c/uploads/stray.txt", "?")
    write_file("c/uploads/.DS_Store", "?")
    result = run_command("preview c")
    expect result.exit_code == 1 and result.stdout.contains("1 complete")
    expect result.stderr == """
      homework: uploads.csv, row 3: "essay-p1.txt" is set aside: "\u{fffd}[2Jeve" isn't on the roster
      homework: uploads/stray.txt isn't listed in uploads.csv

      """
  })
}

test "a mistake in a table exits with 2, and a file that can't be read with 3" with scenarios {
  with_course(() => {
    write_file("c/extensions.csv", "student,assignment,due\nanne,essay,2027-01-09\n")
    expect run_command("preview c") == CommandResult {
      exit_code: 2,
      stderr: "homework: extensions.csv, row 2: \"anne\" isn't on the roster\n",
    }

    remove_file("c/roster.csv")
    expect run_command("preview c")
      == CommandResult { exit_code: 3, stderr: "homework: c/roster.csv: no such file or folder\n" }
  })
}

test "a page that's sent again moves the old one to history" with scenarios {
  with_course(() => {
    expect sort_course().ends_with("Copied 2 files and moved 0.\nWrote gradebook.csv.\n")
    send("essay-p2.txt", "ann,2027-01-05 10:00")
    expect sort_course() == """
      marking/essay/ann/p2_2027-01-04_090000_aab97556.txt -> history
      essay: 1 complete, 0 late, 1 missing; 0 with an alternative
      Copied 1 file and moved 1.
      Wrote gradebook.csv.

      """
    expect contents_of("marking/essay/ann") == "first.txt essay-p2.txt"
    expect contents_of("history/essay/ann") == "first.txt"
    expect contents_of("uploads") == "essay-p2.txt first.txt"
    expect sort_course().ends_with("Copied 0 files and moved 0.\nWrote gradebook.csv.\n")
  })
}

test "a late page waits for the teacher's choice, which can be taken back" with scenarios {
  with_course(() => {
    send("essay-p2.txt", "ann,2027-01-06 10:00")
    _ = sort_course()
    expect contents_of("marking") == "first.txt first.txt"
    expect contents_of("alternatives") == "essay-p2.txt"

    write_file("c/choices.csv", "student,file\nann,essay-p2.txt\n")
    expect sort_course().contains("0 complete, 1 late")
    expect contents_of("marking") == "first.txt essay-p2.txt"
    expect contents_of("alternatives") == ""

    remove_file("c/choices.csv")
    _ = sort_course()
    expect contents_of("marking") == "first.txt first.txt"
  })
}

type Marking = annotate | add_feedback | rename | record_mark

test "marked work stays, however it was marked" with scenarios {
  with_course(() => {
    _ = sort_course()
    page = files_in("marking")[0]
    match each(Marking.all) {
      :annotate => write_file(page, "first.TXT")
      :add_feedback => write_file("c/marking/essay/ann/notes/feedback.txt", "Good")
      :rename => {
        write_file(page.replace("/p1_", "/done p1_"), "first.txt")
        remove_file(page)
      }
      :record_mark => write_file("c/marks.csv", "student,assignment,mark\nann,essay,B\n")
    }

    marked = (files_in("marking"), contents_of("marking"))

    send("better.txt", "ann,2027-01-05 10:00,essay,p1;p2")
    write_file("c/choices.csv", "student,file\nann,better.txt\n")
    _ = sort_course()
    expect (files_in("marking"), contents_of("marking")) == marked
    expect contents_of("alternatives") == "better.txt better.txt"
  })
}

test "looking at a folder doesn't mark it" with scenarios {
  with_course(() => {
    _ = sort_course()
    write_file("c/marking/essay/ann/.DS_Store", "-")
    send("better.txt", "ann,2027-01-05 10:00,essay,p1;p2")
    _ = sort_course()
    expect contents_of("marking") == "- better.txt better.txt"
  })
}

test "a student who is taken off a group's list loses its upload" with scenarios {
  with_course(() => {
    send("group.txt", "ann,2027-01-05 10:00,essay,p1,ann;bob")
    _ = sort_course()
    expect contents_of("marking/essay/bob") == "group.txt"
    write_file("c/uploads.csv", (read_file("c/uploads.csv") else "").replace("ann;bob", "ann"))
    _ = sort_course()
    expect contents_of("marking/essay/bob") == ""
    expect contents_of("history/essay/bob") == "group.txt"
  })
}

test "a download that has lost the on-time upload can't put a late one in its place"
    with scenarios {
  with_course(() => {
    _ = sort_course()
    if each(true, false) {
      write_file("c/uploads.csv", "file,sender,received,assignment,pieces\n")
    } else {
      write_file("c/uploads/first.txt", "a late upload with the same name")
    }

    send("late.txt", "ann,2027-01-06 10:00,essay,p1;p2")
    result = run_command("sort c")
    expect result.exit_code == 2 and result.stderr.contains("no longer listed, or has changed")
    expect contents_of("marking") == "first.txt first.txt"
  })
}

fn sheet_rows() -> List<Text> {
  csv.rows(read_file("c/gradebook.csv") else "", ',')[1..].map(cells => cells.join(","))
}

test "the sheet says what's late, missing, offered and marked" with scenarios {
  with_course(() => {
    send("late.txt", "bob,2027-01-05 17:30,essay,p2,ann;bob")
    _ = sort_course()
    write_file("c/marks.csv", "student,assignment,mark\nann,essay,=A\n")
    _ = sort_course()
    expect sheet_rows() == [
      "essay,ann,Ann Lee,complete,2027-01-05 17:00,2027-01-04 09:00,,,,p2: late.txt,yes,'=A",
      "essay,bob,Bob Roy,missing,2027-01-05 17:00,2027-01-05 17:30,30,p2,p1,,no,",
    ]
  })
}

test "marks that were typed into the sheet are never written over" with scenarios {
  with_course(() => {
    _ = sort_course()
    edited = (read_file("c/gradebook.csv") else "").replace(",no,", ",no,B")
    write_file("c/gradebook.csv", edited)
    send("better.txt", "ann,2027-01-05 10:00,essay,p1;p2")
    result = run_command(each("sort c", "preview c"))
    expect result.exit_code == 2 and result.stderr.contains("gradebook.csv has been edited")
    expect read_file("c/gradebook.csv") == edited
    expect contents_of("marking") == "first.txt first.txt"
  })
}

// Leaves a sort with a copy to make on each shelf, a move in each direction and a marked folder.
fn prepare_busy_sort() {
  send("bobs.txt", "bob,2027-01-04 09:00,essay,p1")
  send("late.txt", "ann,2027-01-06 09:00,essay,p1")
  _ = sort_course()
  write_file(files_in("marking/essay/bob")[0], "annotated")
  write_file("c/choices.csv", "student,file\nann,late.txt\n")
  send("group.txt", "bob,2027-01-05 09:00,essay,p1;p2,ann;bob")
}

test "whatever cuts a sort short, the next one finishes it" with scenarios {
  set_time_limit(300s)
  with_course(() => {
    prepare_busy_sort()
    _ = simulate(() => run_command("sort c"))

    expect contents_of("marking/essay/bob") == "annotated"
    expect files_in("marking/essay/ann").all(path => {
      read_file(path) is some("first.txt" | "late.txt" | "group.txt")
    })

    _ = sort_course()
    power_loss()
    expect contents_of("marking") == "late.txt group.txt annotated"
    expect contents_of("alternatives") == "group.txt group.txt"
    expect contents_of("history/essay") == "first.txt group.txt first.txt"
    expect contents_of("uploads") == "bobs.txt first.txt group.txt late.txt"
    expect files_in(".sorting").is_empty()
    expect sheet_rows().map(row => row.split(',').get(3) else "") == ["late", "complete"]
  })
}

test "two commands at once act as if one ran after the other" with scenarios {
  set_time_limit(300s)
  with_course(() => {
    _ = sort_course()
    send("again.txt", "ann,2027-01-05 09:00,essay,p1")
    (first, second) = each(("sort c", "sort c"), ("sort c", "preview c"), ("preview c", "sort c"))
    check_concurrent(first, second)
  })
}

test "a preview changes no file" with scenarios {
  with_course(() => {
    prepare_busy_sort()
    before = main_host().edit_disk(disk => disk.files)
    expect run_command("preview c").stdout.contains("would copy 4 files and move 3")
    expect main_host().edit_disk(disk => disk.files) == before
    expect sort_course().contains("Copied 4 files and moved 3")
  })
}
