// What's made of the names of the downloaded files, and of their rows in uploads.csv.
import server/scenarios { CommandResult, run_command, write_file }
import ./helpers {
  Setup, contents_of, list_upload, preview_course, send, sort_course, with_course, with_pages,
}

test "a spare number in a file's name doesn't misfile it" with scenarios {
  tasks = [("essay", "page1;page2"), ("lab", "report"), ("lab2", "report")]
  assignments = tasks.map(((id, pieces)) => "{id},2027-01-05 17:00,UTC,{pieces}")
  with_course(Setup { roster: "id\nann\n", assignments }, () => {
    names = [
      "lab2", "lab (2)", "essay/page1 (2)", "essay/page2 v1", "essay/page (2)", "essay/page 1-2",
    ]
    for at, name in names {
      send("{name}.pdf", "ann,2027-01-04 09:0{at}", contents: "Upload {at}\n")
    }

    stdout = """
      essay/ann: complete, due 2027-01-05 17:00
        page1  marking  2027-01-04 09:02  essay/page1 (2).pdf
        page2  marking  2027-01-04 09:03  essay/page2 v1.pdf
        doubtful: essay/page (2).pdf
        doubtful: essay/page 1-2.pdf
      lab/ann: complete, due 2027-01-05 17:00
        report  marking  2027-01-04 09:01  lab (2).pdf
      lab2/ann: complete, due 2027-01-05 17:00
        report  marking  2027-01-04 09:00  lab2.pdf

      essay: 1 complete, 0 late, 0 missing; 0 with an alternative
      lab: 1 complete, 0 late, 0 missing; 0 with an alternative
      lab2: 1 complete, 0 late, 0 missing; 0 with an alternative
      A sort would copy 4 files and move 0. Nothing was changed.

      """
    stderr = """
      homework: uploads.csv, row 6: "essay/page (2).pdf" is set aside: its name doesn't say which piece of essay it is
      homework: uploads.csv, row 7: "essay/page 1-2.pdf" is set aside: its name doesn't say which piece of essay it is

      """
    expect run_command("preview c") == CommandResult { exit_code: 1, stdout, stderr }
  })
}

test "a file that's named for its piece isn't filed as a shorter one" with scenarios {
  setup = Setup {
    assignments: [
      "lab,2027-01-05 17:00,UTC,pre-lab report;report,",
      "final,2027-01-05 17:00,UTC,draft;final draft,",
    ],
  }

  with_course(setup, () => {
    send("lab/report.txt", "ann,2027-01-03 10:00")
    send("lab/pre-lab report.txt", "ann,2027-01-04 10:00")
    send("lab/Bob Pre_Lab Report (2).txt", "bob,2027-01-03 11:00")
    send("lab report.txt", "bob,2027-01-04 11:00")
    send("final/draft.txt", "ann,2027-01-03 12:00")
    send("final/final draft.txt", "ann,2027-01-04 12:00")
    send("final draft.txt", "bob,2027-01-04 13:00")
    expect preview_course() == """
      lab/ann: complete, due 2027-01-05 17:00
        pre-lab report  marking  2027-01-04 10:00  lab/pre-lab report.txt
        report          marking  2027-01-03 10:00  lab/report.txt
      lab/bob: complete, due 2027-01-05 17:00
        pre-lab report  marking  2027-01-03 11:00  lab/Bob Pre_Lab Report (2).txt
        report          marking  2027-01-04 11:00  lab report.txt
      final/ann: complete, due 2027-01-05 17:00
        draft        marking  2027-01-03 12:00  final/draft.txt
        final draft  marking  2027-01-04 12:00  final/final draft.txt
      final/bob: missing, due 2027-01-05 17:00
        draft        missing
        final draft  marking  2027-01-04 13:00  final draft.txt

      lab: 2 complete, 0 late, 0 missing; 0 with an alternative
      final: 1 complete, 0 late, 1 missing; 0 with an alternative
      A sort would copy 7 files and move 0. Nothing was changed.

      """
  })
}

test "an upload counts, and can be chosen, though its name has a space at one end" with scenarios {
  with_pages(() => {
    send(" late.txt", "ann,2027-01-06 10:00,essay,p1")
    send("first.txt ", "bob,2027-01-05 10:00,essay,p1")
    write_file("c/choices.csv", "student,file\nann, late.txt\n")
    _ = sort_course()
    expect contents_of("marking/essay/ann") == " late.txt first.txt"
    expect contents_of("marking/essay/bob") == "first.txt "
  })
}

test "a file manager's own file is set aside if it's listed" with scenarios {
  with_pages(() => {
    name = each("._first.txt", "essay/Thumbs.db", ".DS_Store")
    send(name, "ann,2027-01-05 10:00,essay,p1")
    result = run_command("sort c")
    expect result.exit_code == 1 and result.stderr.contains("\"{name}\" is set aside")
    expect contents_of("marking") == "first.txt first.txt"
  })
}

test "no name that a student gives a file stops the run" (drawn: Text) with scenarios {
  with_pages(() => {
    middle = drawn.first_bytes(100).replace("/", "").replace("\u{0}", "")  // No disk allows more.
    name = "{each("", " ", "._")}{middle}x{middle}{each("", "\u{a0}")}"
    write_file("c/uploads/{name}", "Bob's")
    list_upload("\"{name.replace("\"", "\"\"")}\",bob,2027-01-05 10:00,essay,p1")
    exit_code = run_command("sort c").exit_code
    if name.starts_with("._") {
      expect exit_code == 1 and contents_of("marking/essay/bob") == ""
    } else {
      expect exit_code == 0 and contents_of("marking/essay/bob") == "Bob's"
    }
  })
}

test "a partner who's typed under a blank heading is reported, and gets no credit" with scenarios {
  setup = Setup {
    assignments: ["essay,2027-01-05 17:00,UTC,draft"],
    upload_columns: "file,sender,received,members,",
  }

  with_course(setup, () => {
    send("essay/ours.docx", "ann,2027-01-04 09:00,ann,bob", contents: "Our essay\n")
    stdout = """
      essay/ann: complete, due 2027-01-05 17:00
        draft  marking  2027-01-04 09:00  essay/ours.docx
      essay/bob: missing, due 2027-01-05 17:00
        draft  missing

      essay: 1 complete, 0 late, 1 missing; 0 with an alternative
      A sort would copy 1 file and move 0. Nothing was changed.

      """
    stderr = "homework: uploads.csv, row 2: \"bob\" is under a blank heading, so it gives no credit. List partners under members\n"
    expect run_command("preview c") == CommandResult { exit_code: 1, stdout, stderr }
  })
}
