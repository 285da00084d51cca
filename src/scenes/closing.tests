// Assignments that stop taking late work.
import server/scenarios { remove_file, run_command, write_file }
import ./helpers {
  Setup, contents_of, files_in, preview_course, send, set_assignments, sheet_rows, sort_course,
  with_course,
}

fn essay_closing(closes: Str) -> Text { "essay,2027-01-05 17:00,Europe/London,text,{closes}" }

fn close_essay(closes: Str) { set_assignments([essay_closing(closes)]) }

test "an upload that comes after the closing time goes to history" with scenarios {
  setup = Setup {
    roster: "id\nann\nbob\ncat\ndan\n",
    assignments: [essay_closing("2027-01-07 17:00")],
  }

  with_course(setup, () => {
    send("a1.txt", "ann,2027-01-07 17:00:59,essay")
    send("b1.txt", "bob,2027-01-07 17:01,essay")
    send("c1.txt", "cat,2027-01-05 09:00,essay")
    send("c2.txt", "cat,2027-01-08 09:00,essay")
    send("d1.txt", "dan,2027-01-05 10:00,essay")
    send("d2.txt", "dan,2027-01-06 10:00,essay")
    send("d3.txt", "dan,2027-01-08 10:00,essay")
    expect preview_course() == """
      essay/ann: late, due 2027-01-05 17:00
        text  marking  2027-01-07 17:00  a1.txt (late)
      essay/bob: missing, due 2027-01-05 17:00
        text  history  2027-01-07 17:01  b1.txt (too late)
      essay/cat: complete, due 2027-01-05 17:00
        text  marking  2027-01-05 09:00  c1.txt
        text  history  2027-01-08 09:00  c2.txt (too late)
      essay/dan: complete, due 2027-01-05 17:00
        text  marking       2027-01-05 10:00  d1.txt
        text  alternatives  2027-01-06 10:00  d2.txt (late)
        text  history       2027-01-08 10:00  d3.txt (too late)

      essay: 2 complete, 1 late, 1 missing; 1 with an alternative
      A sort would copy 7 files and move 0. Nothing was changed.

      """
  })
}

test "each assignment closes at its own time, or never" with scenarios {
  setup = Setup {
    roster: "id\nann\n",
    assignments: [
      "essay,2027-01-05 17:00,America/New_York,page1;page2,2027-01-06",
      "lab,2027-01-05 17:00,UTC,report,",
      "quiz,2027-01-05 17:00,UTC,sheet,2027-01-05 17:00",
    ],
  }

  with_course(setup, () => {
    send("a1.txt", "ann,2027-01-07T04:59:59Z,essay,page1")
    send("a2.txt", "ann,2027-01-07T05:00:00Z,essay,page1;page2")
    send("a3.txt", "ann,2027-03-01 12:00,lab")
    send("a4.txt", "ann,2027-01-05 17:00:59,quiz")
    send("a5.txt", "ann,2027-01-05 17:01,quiz")
    expect preview_course() == """
      essay/ann: missing, due 2027-01-05 17:00
        page1  marking  2027-01-06 23:59  a1.txt (late)
        page1  history  2027-01-07 00:00  a2.txt (too late)
        page2  history  2027-01-07 00:00  a2.txt (too late)
      lab/ann: late, due 2027-01-05 17:00
        report  marking  2027-03-01 12:00  a3.txt (late)
      quiz/ann: complete, due 2027-01-05 17:00
        sheet  marking  2027-01-05 17:00  a4.txt
        sheet  history  2027-01-05 17:01  a5.txt (too late)

      essay: 0 complete, 0 late, 1 missing; 0 with an alternative
      lab: 0 complete, 1 late, 0 missing; 0 with an alternative
      quiz: 1 complete, 0 late, 0 missing; 0 with an alternative
      A sort would copy 6 files and move 0. Nothing was changed.

      """
  })
}

test "the copies follow a closing time that's added, changed or cleared, and a choice"
    with scenarios {
  setup = Setup { assignments: [essay_closing("")] }
  with_course(setup, () => {
    send("a1.txt", "ann,2027-01-06 09:00,essay", contents: "a1.txt\n")
    send("a2.txt", "ann,2027-01-08 09:00,essay", contents: "a2.txt\n")
    send("b1.txt", "bob,2027-01-08 10:00,essay", contents: "b1.txt\n")
    expect sort_course() == """
      essay: 0 complete, 2 late, 0 missing; 0 with an alternative
      Copied 3 files and moved 0.
      Wrote gradebook.csv.

      """

    close_essay("2027-01-07")
    expect sort_course() == """
      marking/essay/ann/text_2027-01-08_090000_9f7173e4.txt -> history
      history/essay/ann/text_2027-01-06_090000_a92335f7.txt -> marking
      marking/essay/bob/text_2027-01-08_100000_29451878.txt -> history
      essay: 0 complete, 1 late, 1 missing; 0 with an alternative
      Copied 0 files and moved 3.
      Wrote gradebook.csv.

      """

    write_file("c/choices.csv", "student,file\nbob,b1.txt\n")
    expect preview_course() == """
      essay/ann: late, due 2027-01-05 17:00
        text  marking  2027-01-06 09:00  a1.txt (late)
        text  history  2027-01-08 09:00  a2.txt (too late)
      essay/bob: late, due 2027-01-05 17:00
        text  marking  2027-01-08 10:00  b1.txt (too late, chosen)

      history/essay/bob/text_2027-01-08_100000_29451878.txt -> marking
      essay: 0 complete, 2 late, 0 missing; 0 with an alternative
      A sort would copy 0 files and move 1. Nothing was changed.

      """

    remove_file("c/choices.csv")
    (closes, filed) = each(("2027-01-08 09:00", "a2.txt\n"), ("", "a2.txt\n b1.txt\n"))
    close_essay(closes)
    _ = sort_course()
    expect contents_of("marking") == filed
  })
}

test "a closing time that's early or unreadable stops every command" with scenarios {
  setup = Setup {
    roster: "id\nann\n",
    assignments: [essay_closing(each("2027-01-05 16:59", "Friday"))],
  }

  with_course(setup, () => {
    send("a1.txt", "ann,2027-01-05 09:00,essay")
    result = run_command("{each("sort", "preview", "doubts")} c")
    expect result.exit_code == 2 and result.stdout == ""
    expect result.stderr.contains("assignments.csv, row 2")
  })
}

test "an upload that was marked before it became too late stays, and still counts" with scenarios {
  setup = Setup { roster: "id\nann\n", assignments: [essay_closing("")] }
  with_course(setup, () => {
    send("a1.txt", "ann,2027-01-06 09:00,essay")
    send("a2.txt", "ann,2027-01-08 09:00,essay")
    _ = sort_course()
    filed = files_in("marking")[0]
    if each(true, false) {
      write_file("c/marking/essay/ann/feedback.txt", "Good")
    } else {
      remove_file(filed)
      write_file(filed.replace("text_", each("text_", "done text_")), "Good")
    }

    marked = (files_in("marking"), contents_of("marking"))
    close_essay("2027-01-07")
    send("a3.txt", "ann,2027-01-09 09:00,essay")
    expect preview_course().contains("marking       2027-01-08 09:00  a2.txt (too late)")
    _ = sort_course()
    expect (files_in("marking"), contents_of("marking")) == marked
    expect contents_of("alternatives") == "a1.txt" and contents_of("history/essay") == "a3.txt"
    expect sheet_rows()
      == ["essay,ann,,late,2027-01-05 17:00,2027-01-08 09:00,3840,text,,text: a1.txt,yes,,"]
  })
}

test "a too-late upload isn't offered for sharing a late one's copy" with scenarios {
  setup = Setup { roster: "id\nann\n", assignments: [essay_closing("2027-01-07 17:00:00.5")] }
  with_course(setup, () => {
    send("a1.txt", "ann,2027-01-05 09:00,essay")
    send("a2.txt", "ann,2027-01-07 17:00:00.5,essay", contents: "the same")
    send("a3.txt", "ann,2027-01-07 17:00:00.6,essay", contents: "the same")
    _ = sort_course()
    expect sheet_rows()[0].ends_with(",text: a2.txt,no,,")
  })
}
