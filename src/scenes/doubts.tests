// Uploads that can't be placed, the work that they concern, and the command that lists them.
// Runs a test on a course with an upload that needs its pieces, one that needs its members, one
// that needs its assignment, and an empty one.
import csv
import server/scenarios { CommandResult, run_command, start_command, write_file }
import ./helpers {
  Setup, all_files, correct, expect_refusal, list_upload, send, sort_course, unlist, with_course,
  with_pages,
}

fn with_doubts(scene: fn()) {
  setup = Setup {
    roster: "id\nann\nbob\ncat\n",
    assignments: ["essay,2027-01-05 17:00,UTC,page1;page2", "lab,2027-01-03 17:00,UTC,report"],
    upload_columns: "file,sender,received",
  }

  with_course(setup, () => {
    send("essay/IMG_1.jpg", "ann,2027-01-04 09:00", contents: "Ann's first page\n")
    send("essay/ann page1.pdf", "ann,2027-01-06 09:00", contents: "Ann's first page again\n")
    send("essay/ann page2.pdf", "ann,2027-01-04 09:05", contents: "Ann's second page\n")
    send("essay/page1.pdf", "bob@home.example,2027-01-04 10:00", contents: "Bob's first page\n")
    send("essay/IMG_2.jpg", "bob,2027-01-04 10:05", contents: "")
    send("scan.pdf", "cat,2027-01-06 11:00", contents: "Cat's essay\n")
    send("lab/report.pdf", "cat,2027-01-04 12:00", contents: "Cat's report\n")
    scene()
  })
}

test "a preview shows the doubtful uploads, and the work to check" with scenarios {
  with_doubts(() => {
    result = run_command("preview c")
    expect result.exit_code == 1 and result.stderr.contains("scan.pdf")
    expect result.stdout == """
      essay/ann: check, due 2027-01-05 17:00
        page1  marking  2027-01-06 09:00  essay/ann page1.pdf (late)
        page2  marking  2027-01-04 09:05  essay/ann page2.pdf
        doubtful: essay/IMG_1.jpg
      essay/bob: missing, due 2027-01-05 17:00
        page1  missing
        page2  missing
      essay/cat: check, due 2027-01-05 17:00
        page1  missing
        page2  missing
        doubtful: scan.pdf
      lab/ann: missing, due 2027-01-03 17:00
        report  missing
      lab/bob: missing, due 2027-01-03 17:00
        report  missing
      lab/cat: late, due 2027-01-03 17:00
        report  marking  2027-01-04 12:00  lab/report.pdf (late)
        doubtful: scan.pdf

      essay: 0 complete, 0 late, 1 missing, 2 to check; 0 with an alternative
      lab: 0 complete, 1 late, 2 missing; 0 with an alternative
      A sort would copy 3 files and move 0. Nothing was changed.

      """
  })
}

test "a doubt concerns its members, marked or not, each by their own deadline" with scenarios {
  setup = Setup {
    roster: "id\nann\nbob\ncat\n",
    assignments: ["essay,2027-01-05 17:00,America/New_York,draft"],
    upload_columns: "file,sender,received,members",
  }

  with_course(setup, () => {
    write_file("c/extensions.csv", "student,assignment,due\nbob,essay,2027-01-06 09:00\n")
    write_file("c/marks.csv", "student,assignment,mark\nbob,essay,7\n")
    send("scan.pdf", "cat,2027-01-06 09:00:59,ann;bob")
    send("essay/ours.pdf", "ann,2027-01-07 09:00,ann;bob")
    result = run_command("preview c")
    expect result.exit_code == 1 and result.stderr.contains("scan.pdf")
    expect result.stdout == """
      essay/ann: late, due 2027-01-05 17:00
        draft  marking  2027-01-07 09:00  essay/ours.pdf (late)
        doubtful: scan.pdf
      essay/bob: check, marked, due 2027-01-06 09:00
        draft  alternatives  2027-01-07 09:00  essay/ours.pdf (late, from ann)
        doubtful: scan.pdf
      essay/cat: missing, due 2027-01-05 17:00
        draft  missing

      essay: 0 complete, 1 late, 1 missing, 1 to check; 1 with an alternative
      A sort would copy 2 files and move 0. Nothing was changed.

      """
  })
}

test "the teacher fills in the list of doubts, and then changes it" with scenarios {
  with_doubts(() => {
    list = """
      file,assignment,pieces,members,sender,needs
      essay/IMG_1.jpg,,,,ann,pieces
      essay/page1.pdf,,,,bob@home.example,members
      scan.pdf,,,,cat,assignment

      """
    expect run_command("doubts c") == CommandResult { exit_code: 1, stdout: list }
    write_file("c/corrections.csv", list)
    unfilled = run_command("sort c")
    expect unfilled.exit_code == 1 and unfilled.stderr.contains("IMG_1.jpg")
    expect unfilled.stdout == """
      essay: 0 complete, 0 late, 1 missing, 2 to check; 0 with an alternative
      lab: 0 complete, 1 late, 2 missing; 0 with an alternative
      Copied 3 files and moved 0.
      Wrote gradebook.csv.

      """

    filled = """
      essay/IMG_1.jpg,,page1,
      essay/page1.pdf,,,bob
      essay/IMG_2.jpg,,-,
      scan.pdf,essay,page1;page2,
      lab/report.pdf,,,ann;cat
      """
    correct(filled)
    expect sort_course() == """
      marking/essay/ann/page1_2027-01-06_090000_d7107f34.pdf -> alternatives
      essay: 1 complete, 1 late, 1 missing; 1 with an alternative
      lab: 0 complete, 2 late, 1 missing; 0 with an alternative
      Copied 5 files and moved 1.
      Wrote gradebook.csv.

      """

    correct(filled.replace("IMG_1.jpg,,page1", "IMG_1.jpg,,-"))
    expect_refusal(:displaced, ["c/marking/essay/ann/page1_2027-01-04_090000_b143fb30.jpg"])

    correct(filled.replace(",,,bob", ",,-,"))
    expect sort_course() == """
      marking/essay/bob/page1_2027-01-04_100000_db197e4b.pdf -> history
      essay: 1 complete, 1 late, 1 missing; 1 with an alternative
      lab: 0 complete, 2 late, 1 missing; 0 with an alternative
      Copied 0 files and moved 1.
      Wrote gradebook.csv.

      """

    correct(filled.replace("ann;cat", "anne;cat"))
    stderr = "homework: corrections.csv, row 6: \"anne\" isn't on the roster\n"
    expect run_command("sort c") == CommandResult { exit_code: 2, stderr }
  })
}

const doubts_heading = "file,assignment,pieces,members,sender,needs\n"

test "doubts lists a sender whose name is shared, and an assignment that doesn't exist"
    with scenarios {
  setup = Setup {
    roster: "id,name\nsam1,Sam Fox\nsam2,Sam Fox\n",
    assignments: ["essay,2027-01-05 17:00,UTC,text"],
  }

  with_course(setup, () => {
    send("a.txt", "Sam Fox,2027-01-04 09:00,essay")
    send("b.txt", "sam2,2027-01-04 10:00,essay")
    send("c.txt", "sam1,2027-01-04 11:00,poem")
    stdout = "{doubts_heading}a.txt,,,,Sam Fox,members\nc.txt,,,,sam1,assignment\n"
    expect run_command("doubts c") == CommandResult { exit_code: 1, stdout }
  })
}

test "doubts works whatever else is wrong, and writes nothing" with scenarios {
  with_pages(() => {
    _ = sort_course()
    unlist("first.txt")
    for name in ["extensions.csv", "choices.csv", "marks.csv", "gradebook.csv", ".filed"] {
      write_file("c/{name}", "\"")
    }

    expect run_command("doubts c") == CommandResult { stdout: doubts_heading }
    send("scan.txt", "ANN@x,2027-01-05 09:00,essay,p9,bob")
    before = all_files()
    expect run_command("doubts c")
      == CommandResult { exit_code: 1, stdout: "{doubts_heading}scan.txt,,,,ANN@x,pieces\n" }
    expect all_files() == before
  })
}

test "doubts refuses a mistake in its own tables as a preview does" with scenarios {
  with_pages(() => {
    write_file(
      "c/{each("roster", "assignments", "uploads", "corrections")}.csv",
      "file\nscan.txt\n",
    )
    result = run_command("doubts c")
    expect result.exit_code == 2 and result == run_command("preview c")
  })
}

test "the list of doubts changes nothing as corrections.csv, whatever the names" (drawn: Text)
    with scenarios {
  with_pages(() => {
    middle = drawn.first_bytes(100).replace("/", "").replace("\u{0}", "")  // No disk allows more.
    for start in ["", " ", "=", "'=", "-", "\u{1b}", "\r", "\n", "\";,;"] {
      name = "{start}x{middle}x"
      write_file("c/uploads/{name}", "?")
      cell = "\"{name.replace("\"", "\"\"")}\""
      list_upload("{cell},{cell},2027-01-05 10:00")
    }

    (list, shown) = (run_command("doubts c"), run_command("preview c"))
    expect list.exit_code == 1 and csv.rows(list.stdout, ',').size == 10
    write_file("c/corrections.csv", list.stdout)
    expect (run_command("doubts c"), run_command("preview c")) == (list, shown)
  })
}

test "a doubtful file's name can't drive the terminal" with scenarios {
  with_pages(() => {
    send("\u{1b}[2J.txt", "ann,2027-01-05 10:00")
    command = start_command("doubts c", has_terminal: true)
    expect command.wait_for_exit(1h) == 1
    shown = command.terminal_output()
    expect shown.contains("\u{fffd}[2J.txt") and not shown.contains("\u{1b}")
  })
}
