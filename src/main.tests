// The weekly routine and the exit codes, through the real main. scenes/ has a file for each of the
// other subjects.
import server/scenarios { CommandResult, read_file, remove_file, run_command, write_file }
import ./scenes/helpers {
  Setup, contents_of, correct, expect_refusal, preview_course, refusal, send, sheet_rows,
  sort_course, unlist, with_course, with_pages,
}

// Only this file can name main, so every scene starts here.
pub fn with_machine(scene: fn()) { scenarios.run(main, autostart: false, scene) }

test "a preview shows where each attempt goes" with scenarios {
  with_pages(() => {
    send("essay-p1.txt", "bob@x,2027-01-05 17:00:59,,,ann;bob")
    send("essay-p2.txt", "ann@x,2027-01-05 17:01")
    expected = """
      essay/ann (Ann Lee): complete, due 2027-01-05 17:00
        p1  history       2027-01-04 09:00  first.txt
        p1  marking       2027-01-05 17:00  essay-p1.txt (from bob)
        p2  marking       2027-01-04 09:00  first.txt
        p2  alternatives  2027-01-05 17:01  essay-p2.txt (late)
      essay/bob (Bob Roy): missing, due 2027-01-05 17:00
        p1  marking  2027-01-05 17:00  essay-p1.txt
        p2  missing

      essay: 1 complete, 0 late, 1 missing; 1 with an alternative
      A sort would copy 5 files and move 0. Nothing was changed.

      """
    expect run_command("preview c") == CommandResult { stdout: expected }
  })
}

test "a page that's sent again moves the old one to history" with scenarios {
  with_pages(() => {
    expect sort_course().ends_with("Copied 2 files and moved 0.\nWrote gradebook.csv.\n")
    send("essay-p2.txt", "ann,2027-01-05 10:00")
    expect sort_course() == """
      marking/essay/ann/p2_2027-01-04_090000_aab97556.txt -> history
      essay: 1 complete, 0 late, 1 missing; 0 with an alternative
      Copied 1 file and moved 1.
      Wrote gradebook.csv.

      """
    expect contents_of("marking/essay/ann") == "first.txt essay-p2.txt"
    expect contents_of("history/essay/ann") == "first.txt"
    expect contents_of("uploads") == "essay-p2.txt first.txt"
    expect sort_course().ends_with("Copied 0 files and moved 0.\nWrote gradebook.csv.\n")
  })
}

test "a late page waits for the teacher's choice, which can be taken back" with scenarios {
  with_pages(() => {
    send("essay-p2.txt", "ann,2027-01-06 10:00")
    _ = sort_course()
    expect contents_of("marking") == "first.txt first.txt"
    expect contents_of("alternatives") == "essay-p2.txt"

    write_file("c/choices.csv", "student,file\nann,essay-p2.txt\n")
    expect sort_course().contains("0 complete, 1 late")
    expect contents_of("marking") == "first.txt essay-p2.txt"
    expect contents_of("alternatives") == ""

    remove_file("c/choices.csv")
    _ = sort_course()
    expect contents_of("marking") == "first.txt first.txt"
  })
}

test "a group's members go by any of their names, and one's choice isn't the other's"
    with scenarios {
  setup = Setup {
    roster: "id,name,email\nann,Ann Lee,ann@school.example;lee@home.example\nbob,Bob Roy,bob@school.example\n",
    assignments: ["essay,2027-01-05 17:00,UTC,page1;page2"],
  }

  with_course(setup, () => {
    send(
      "ours.txt",
      "LEE@home.example,2027-01-04 09:00,essay,page1;page2,Ann Lee;bob@school.example",
    )
    send("late.txt", "bob roy,2027-01-06 09:00,essay,page1;page2,ann;bob")
    write_file("c/choices.csv", "student,file,pieces\nBob Roy,late.txt,page2\n")
    expect preview_course() == """
      essay/ann (Ann Lee): complete, due 2027-01-05 17:00
        page1  marking       2027-01-04 09:00  ours.txt
        page1  alternatives  2027-01-06 09:00  late.txt (late, from bob)
        page2  marking       2027-01-04 09:00  ours.txt
        page2  alternatives  2027-01-06 09:00  late.txt (late, from bob)
      essay/bob (Bob Roy): late, due 2027-01-05 17:00
        page1  marking       2027-01-04 09:00  ours.txt (from ann)
        page1  alternatives  2027-01-06 09:00  late.txt (late)
        page2  history       2027-01-04 09:00  ours.txt (from ann)
        page2  marking       2027-01-06 09:00  late.txt (late, chosen)

      essay: 1 complete, 1 late, 0 missing; 2 with an alternative
      A sort would copy 8 files and move 0. Nothing was changed.

      """
  })
}

test "the lower row wins a tie, the same bytes aren't offered, and the latest deadline holds"
    with scenarios {
  setup = Setup { roster: "id\nann\nbob\ncat\n", assignments: ["essay,2027-01-05 17:00,UTC,text"] }
  with_course(setup, () => {
    send("a2.txt", "ann,2027-01-05 09:00,essay")
    send("a1.txt", "ann,2027-01-05 09:00,essay")
    send("b1.txt", "bob,2027-01-05 10:00,essay", contents: "The same\n")
    send("b2.txt", "bob,2027-01-06 10:00,essay", contents: "The same\n")
    send("c1.txt", "cat,2027-01-08 23:59:59,essay")
    rows = "ann,essay,2027-01-03\ncat,essay,2027-01-08\ncat,essay,2027-01-06\n"
    write_file("c/extensions.csv", "student,assignment,due\n{rows}")
    expect preview_course() == """
      essay/ann: complete, due 2027-01-05 17:00
        text  history  2027-01-05 09:00  a2.txt
        text  marking  2027-01-05 09:00  a1.txt
      essay/bob: complete, due 2027-01-05 17:00
        text  marking  2027-01-05 10:00  b1.txt
        text  history  2027-01-06 10:00  b2.txt (late)
      essay/cat: complete, due 2027-01-08 23:59
        text  marking  2027-01-08 23:59  c1.txt

      essay: 3 complete, 0 late, 0 missing; 0 with an alternative
      A sort would copy 5 files and move 0. Nothing was changed.

      """
  })
}

test "a deadline in the hour that's repeated favors the student" with scenarios {
  setup = Setup {
    roster: "id\nann\nbob\ncat\n",
    assignments: ["essay,2026-10-25 01:30,Europe/London,text"],
  }

  with_course(setup, () => {
    send("a.txt", "ann,2026-10-25T01:30:59Z,essay")
    send("b.txt", "bob,2026-10-25T01:31:00Z,essay")
    send("c.txt", "cat,2026-10-25 01:45,essay")
    expect preview_course() == """
      essay/ann: complete, due 2026-10-25 01:30
        text  marking  2026-10-25 01:30  a.txt
      essay/bob: late, due 2026-10-25 01:30
        text  marking  2026-10-25 01:31  b.txt (late)
      essay/cat: complete, due 2026-10-25 01:30
        text  marking  2026-10-25 01:45  c.txt

      essay: 2 complete, 1 late, 0 missing; 0 with an alternative
      A sort would copy 3 files and move 0. Nothing was changed.

      """
  })
}

test "the sheet says what's late, missing, offered and marked" with scenarios {
  with_pages(() => {
    send("late.txt", "bob,2027-01-05 17:30,essay,p2,ann;bob")
    _ = sort_course()
    write_file("c/marks.csv", "student,assignment,mark\nann,essay,=A\n")
    _ = sort_course()
    expect sheet_rows() == [
      "essay,ann,Ann Lee,complete,2027-01-05 17:00,2027-01-04 09:00,,,,p2: late.txt,yes,'=A,",
      "essay,bob,Bob Roy,missing,2027-01-05 17:00,2027-01-05 17:30,30,p2,p1,,no,,",
    ]
  })
}

test "marks that were typed into the sheet are never written over" with scenarios {
  with_pages(() => {
    _ = sort_course()
    edited = (read_file("c/gradebook.csv") else "").replace(",no,", ",no,B")
    write_file("c/gradebook.csv", edited)
    send("better.txt", "ann,2027-01-05 10:00,essay,p1;p2")
    result = run_command(each("sort c", "preview c"))
    expect result.exit_code == 2 and result.stderr.contains("gradebook.csv has been edited")
    expect read_file("c/gradebook.csv") == edited
    expect contents_of("marking") == "first.txt first.txt"
  })
}

test "a gradebook that no sort wrote counts as edited" with scenarios {
  with_course(
    Setup { roster: "id\nann\n", assignments: ["essay,2027-01-05 17:00,UTC,text"] },
    () => {
      send("a.txt", "ann,2027-01-04 09:00,essay")
      write_file("c/gradebook.csv", "assignment,student,mark\nessay,ann,7\n")
      expect refusal().contains("gradebook.csv has been edited")
    },
  )
}

test "an upload that doesn't count is reported, with exit code 1" with scenarios {
  with_pages(() => {
    send("essay-p1.txt", "\u{1b}[2Jeve,2027-01-05 10:00")
    write_file("c/uploads/stray.txt", "?")
    write_file("c/uploads/.DS_Store", "?")
    result = run_command("preview c")
    expect result.exit_code == 1 and result.stdout.contains("1 complete")
    expect result.stderr == """
      homework: uploads.csv, row 3: "essay-p1.txt" is set aside: "\u{fffd}[2Jeve" isn't on the roster
      homework: uploads/stray.txt isn't listed in uploads.csv

      """
  })
}

test "a mistake in a table exits with 2, and a file that can't be read with 3" with scenarios {
  with_pages(() => {
    write_file("c/extensions.csv", "student,assignment,due\nanne,essay,2027-01-09\n")
    expect run_command("preview c") == CommandResult {
      exit_code: 2,
      stderr: "homework: extensions.csv, row 2: \"anne\" isn't on the roster\n",
    }

    remove_file("c/roster.csv")
    expect run_command("preview c")
      == CommandResult { exit_code: 3, stderr: "homework: c/roster.csv: no such file or folder\n" }
  })
}

// Sends a page of the essay, whose contents are its path and a newline.
fn send_page(name: Str, time: Str) {
  file = "essay/{name}.txt"
  send(file, "{name.cut(' ').0},2027-01-{time}", contents: "{file}\n")
}

test "a course goes on through a misplaced copy, lost uploads and an ignored one" with scenarios {
  setup = Setup {
    roster: "id\nann\nbob\ncat\ndan\n",
    assignments: ["essay,2027-01-05 17:00,UTC,page1;page2,"],
  }

  with_course(setup, () => {
    send_page("ann page1 old", "03 09:00")
    send_page("ann page1", "04 09:00")
    send_page("bob page1", "04 10:00")
    send_page("bob page2", "05 10:00")
    send_page("bob page2 new", "06 10:00")
    send_page("cat page1", "04 11:00")
    send_page("cat page2", "04 11:05")
    send_page("cat page1 new", "06 11:00")
    send_page("dan page1", "04 12:00")
    folder = "c/marking/essay"
    cats_page = "{folder}/cat/page1 better than page2_2027-01-04_110000_8016c374.txt"
    write_file("{folder}/bob/page1_2027-01-04_100000_51454a82.txt", "Good work\n")
    write_file(cats_page, "essay/cat page1.txt\n")
    write_file("{folder}/cat/page2_2027-01-04_110500_f8862f6b.txt", "essay/cat page2.txt\n")
    write_file("{folder}/dan/page1_2027-01-04_120000_d5ec7b3f.md", "essay/dan page1.txt\n")
    expect sort_course()
      == "essay: 2 complete, 0 late, 2 missing; 2 with an alternative\nCopied 5 files and moved 0.\nWrote gradebook.csv.\n"

    anns_page = "{folder}/ann/page2_2027-01-04_090000_2b8c5948.txt"
    write_file(anns_page, "essay/ann page1.txt\n")
    expect_refusal(:misplaced, [anns_page])

    list = read_file("c/uploads.csv") else "?"
    correct("essay/ann page1.txt,,page1;page2")
    unlist("essay/ann page1 old.txt")
    expect run_command("sort c") == CommandResult {
      exit_code: 1,
      stdout: "essay: 3 complete, 0 late, 1 missing; 2 with an alternative\nCopied 0 files and moved 0.\nWrote gradebook.csv.\n",
      stderr: "homework: uploads/essay/ann page1 old.txt isn't listed in uploads.csv\n",
    }

    write_file("c/uploads.csv", list)
    unlist("essay/bob page2.txt")
    expect_refusal(:lost, ["c/alternatives/essay/bob/page2_2027-01-05_100000_8e6feb3c.txt"])

    write_file("c/uploads.csv", list)
    unlist("essay/cat page1.txt")
    expect_refusal(:lost, [cats_page])

    write_file("c/uploads.csv", list)
    correct("essay/ann page1.txt,,page1;page2\nessay/dan page1.txt,,-")
    expect preview_course() == """
      essay/ann: complete, due 2027-01-05 17:00
        page1  history  2027-01-03 09:00  essay/ann page1 old.txt
        page1  marking  2027-01-04 09:00  essay/ann page1.txt
        page2  marking  2027-01-04 09:00  essay/ann page1.txt
      essay/bob: complete, marked, due 2027-01-05 17:00
        page1  marking       2027-01-04 10:00  essay/bob page1.txt
        page2  alternatives  2027-01-05 10:00  essay/bob page2.txt
        page2  alternatives  2027-01-06 10:00  essay/bob page2 new.txt (late)
      essay/cat: complete, marked, due 2027-01-05 17:00
        page1  marking       2027-01-04 11:00  essay/cat page1.txt
        page1  alternatives  2027-01-06 11:00  essay/cat page1 new.txt (late)
        page2  marking       2027-01-04 11:05  essay/cat page2.txt
      essay/dan: missing, marked, due 2027-01-05 17:00
        page1  missing
        page2  missing

      essay: 3 complete, 0 late, 1 missing; 2 with an alternative
      A sort would copy 0 files and move 0. Nothing was changed.

      """
  })
}
