// Unchanged copies that the teacher gives to another piece, student or shelf.
import server/scenarios { remove_file, run_command, write_file }
import ./helpers {
  Corrections, Objection, Page, Task, Who, contents_of, correct, essay, expect_refusal, files_in,
  move_file, send, set_assignments, sort_course, with_drafts, with_pages,
}

test "a copy that's given to another piece or student is refused until its upload counts there"
    with scenarios {
  with_pages(() => {
    send("bobs.txt", "bob,2027-01-05 09:00,essay,p1")
    _ = sort_course()
    page = files_in("marking/essay/bob")[0]
    (from, to, correction) = each(("/p1_", "/p2_", "p2"), ("/bob/", "/ann/", "p1,ann"))
    renamed = page.replace(from, to)
    move_file(page, renamed)
    expect_refusal(:misplaced, [renamed])

    (day, shelf) = each((6, "marking"), (5, "history"))
    send("again.txt", "bob,2027-01-0{day} 10:00,essay,p1;p2,ann;bob")
    expect_refusal(:misplaced, [renamed])

    correct("bobs.txt,,{correction}")
    _ = sort_course()
    expect files_in(shelf).has(renamed.replace("marking", shelf))
  })
}

test "no sort undoes a renaming in marking/, whatever was sent and corrected before" (
  all: Corrections,
  pick: u8,
  task: Task,
  who: Who,
  page: Page,
) with scenarios {
  set_time_limit(300s)
  with_pages(() => {
    set_assignments([essay, "lab,2027-01-05,America/New_York,p1;p2"])
    var rows = ""
    for number, one in all {
      file = "essay p1 v{number}.txt"
      start = "{one.sender?.name else "ann"},2027-01-0{one.day} 09:00"
      send(file, "{start},{one.listed.texts().join(",")}")
      rows.add("{file},{one.correction.texts().join(",")}\n")
    }

    _ = sort_course()
    correct(rows)
    if run_command("sort c").stderr.contains(Objection.displaced.advice) { correct("") }

    filed = files_in("marking")
    original = filed[Int(pick) % filed.size]
    renamed = "c/marking/{task.name}/{who.name}/{page.name}_{original.cut('_').1 else "?"}"
    move_file(original, renamed)
    if not filed.has(renamed) {
      expect_refusal(:misplaced, [renamed])
      move_file(renamed, original)
    }

    _ = sort_course()
    expect files_in("marking") == filed
  })
}

test "a copy that's dragged or copied in from its own work's history moves back" with scenarios {
  with_pages(() => {
    send("second.txt", "ann,2027-01-05 09:00,essay,p2")
    _ = sort_course()
    (filed, earlier) = (files_in("marking"), files_in("history/essay"))
    write_file(earlier[0].replace("history", "marking"), "first.txt")
    if each(true, false) { remove_file(earlier[0]) }
    _ = sort_course()
    expect (files_in("marking"), files_in("history/essay")) == (filed, earlier)
  })
}

test "a course without a record takes a misplaced copy out, but only once" with scenarios {
  with_pages(() => {
    _ = sort_course()
    misplaced = files_in("marking")[0].replace("/ann/", "/bob/")
    write_file(misplaced, "first.txt")
    remove_file("c/.filed")
    _ = sort_course()
    expect contents_of("history/essay/bob") == "first.txt"

    write_file(misplaced, "first.txt")
    expect_refusal(:misplaced, [misplaced])
  })
}

test "a copy that a sort was about to take out isn't then blamed on the teacher" with scenarios {
  set_time_limit(300s)
  with_drafts(() => {
    _ = sort_course()
    correct("essay/ann.docx,,,bob")
    if each(true, false) { remove_file("c/.filed") }
    _ = simulate(() => run_command("sort c"))

    _ = sort_course()
    expect contents_of("marking") == "Bob's essay\n"

    // A power cut can lose a copy in mid-move, and only an attempt's is made again.
    expect contents_of("history/essay/bob") == "Ann's essay\n"
  })
}
