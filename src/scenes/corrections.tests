// The cells of corrections.csv, and the uploads that it ignores with a -.
import server/scenarios { CommandResult, read_file, remove_file, run_command, write_file }
import ./helpers {
  Corrections, Format, Loss, Who, all_files, anns_draft, contents_of, correct, drop_upload,
  edit_file, essay, expect_refusal, files_in, give_mark, lose_upload, move_file, roster, send,
  set_assignments, sheet_rows, sort_course, unlist, with_drafts, with_pages,
}

test "a corrected upload counts, and can be chosen" with scenarios {
  with_pages(() => {
    send("IMG_1.jpg", "ann,2027-01-06 09:00")
    correct("IMG_1.jpg,essay,p1,Ann Lee;bob")
    write_file("c/choices.csv", "student,file\nann,IMG_1.jpg\n")
    _ = sort_course()
    expect contents_of("marking") == "IMG_1.jpg first.txt IMG_1.jpg"

    write_file("c/roster.csv", "{roster}ann2,Ann Lee,\n")
    stderr = "homework: corrections.csv, row 2: \"Ann Lee\" is the name of several students\n"
    expect run_command("sort c") == CommandResult { exit_code: 2, stderr }
  })
}

test "corrections give the same output and files as typing them into uploads.csv" (all: Corrections)
    with scenarios {
  set_time_limit(300s)
  with_pages(() => {
    set_assignments([essay, "lab,2027-01-05,America/New_York,p1;p2"])
    var typed = read_file("c/uploads.csv") else "?", rows = ""
    for number, one in all {
      start = "{one.sender?.name else "eve"},2027-01-0{one.day} 09:00"
      (listed, correction) = (one.listed.texts(), one.correction.texts())
      send("{number}.txt", "{start},{listed.join(",")}")
      rows = "{number}.txt,{correction.join(",")}\n{rows}"
      cells = [0, 1, 2].map(at => if correction[at] == "" { listed[at] } else { correction[at] })
      typed.add("{number}.txt,{start},{cells.join(",")}\n")
    }

    expect run_command("sort c").exit_code <= 1
    before = all_files()
    correct(rows)
    result = run_command("sort c")
    expect not result.stderr.contains("corrections.csv")
    remove_file("c/corrections.csv")
    write_file("c/uploads.csv", typed)
    after = all_files()

    for path, _ in after { remove_file(path) }
    for path, contents in before { write_file(path, contents) }
    write_file("c/uploads.csv", typed)
    expect run_command("sort c") == result
    expect all_files() == after
  })
}

test "ignoring a file by a correction is like taking its student off a group's list"
    with scenarios {
  set_time_limit(300s)
  with_pages(() => {
    // The file's name doesn't say which zone it's in, and the first assignment's would mislead.
    zone = each("Asia/Tokyo", "America/New_York")
    set_assignments(["lab,2027-01-05,{zone},p1", essay])
    (time, is_on_time) =
      each(("17:00", true), ("17:01", false), ("18:00+02:00", true), ("16:00-02:00", false))
    send("scan.txt", "bob,2027-01-05 {time}")
    correct("scan.txt,essay,p1")
    _ = sort_course()
    page = files_in("marking/essay/bob")[0]
    (has_late, is_chosen) = each((false, false), (true, false), (true, true))
    if has_late { send("late.txt", "bob,2027-01-06 09:00,essay,p1") }
    if is_chosen { write_file("c/choices.csv", "student,file\nbob,late.txt\n") }
    is_marked = each(false, true)
    if is_marked {
      write_file(page.replace(".txt", each(".txt", ".pdf")), "Good")
    }

    correct(each("scan.txt,,-", "scan.txt,essay,p1,ann"))
    if is_on_time and has_late and not is_chosen and not is_marked {
      return expect_refusal(:displaced, [page])
    }

    _ = sort_course()
    expect sort_course().contains("Copied 0 files and moved 0.")
    expect files_in("marking").has(page) == is_marked
    expect files_in("history").has(page.replace("marking", "history")) != is_marked
  })
}

test "an upload is lost if uploads.csv ignores it, or if it's ignored and has changed"
    with scenarios {
  with_pages(() => {
    send("bobs.txt", "bob,2027-01-05 09:00,essay,p2")
    _ = sort_course()
    if each(true, false) {
      edit_file("c/uploads.csv", "essay,p2", "essay,-")
      correct("bobs.txt,,,bob")
    } else {
      lose_upload("bobs.txt", :bob, :p2, each(Loss.set_aside, :other_bytes, :other_time))
      correct("bobs.txt,,-")
    }

    expect_refusal(:lost, [files_in("marking/essay/bob")[0]])
  })
}

test "a file that a correction ignores may be renamed, and may count again" with scenarios {
  with_pages(() => {
    _ = sort_course()
    filed = files_in("marking")
    if each(true, false) { give_mark("ann") }

    correct(each("", "first.txt,,-"))
    _ = sort_course()
    remove_file("c/uploads/first.txt")
    write_file("c/uploads/new.txt", "first.txt")
    edit_file("c/uploads.csv", "first.txt", "new.txt")
    correct("new.txt,,-")
    expect sort_course().contains("0 complete")
    correct("")
    expect sort_course().contains("1 complete") and files_in("marking") == filed
  })
}

test "a correction can ignore a file that would stop the run" with scenarios {
  with_pages(() => {
    send("absent.txt", "bob,2027-01-05 09:00,essay,p1")
    remove_file("c/uploads/absent.txt")
    send("timeless.txt", "bob,noon,essay,p1")
    send("other bytes.txt", "bob,2027-01-05 16:00,essay,p1", contents: "late 44364")
    send("other offset.txt", "bob,2027-01-05 16:00-05:00,essay,p1", contents: "on time 76846")
    send("bobs.txt", "bob,2027-01-05 16:00,essay,p1", contents: "on time 76846")
    correct("absent.txt,,-\ntimeless.txt,,-\nother bytes.txt,,-\nother offset.txt,,-")
    for _ in 0..2 { _ = sort_course() }
    expect contents_of("marking/essay/bob") == "on time 76846" and sheet_rows()[1].contains(",no,")
  })
}

test "ignoring an upload doesn't make it lost, though its copy has another ending" with scenarios {
  with_drafts(() => {
    _ = sort_course()
    move_file("{anns_draft}.docx", "{anns_draft}.md")
    correct("essay/ann.docx,,-")
    _ = sort_course()
    expect files_in("marking/essay/ann") == ["{anns_draft}.md"]
    expect sheet_rows()[0] == "essay,ann,,missing,2027-01-05 17:00,,,,draft,,yes,,"
  })
}

test "once an upload is ignored, a file that's named like its copy marks the work, whatever its bytes" (
  sender: Who?,
  is_listed_member: Bool,
  format: Format,
  contents: Text?,
  sorts_between: Bool,
  has_record: Bool,
) with scenarios {
  set_time_limit(300s)
  with_pages(() => {
    members = if is_listed_member { "ann;bob" } else { "" }
    send("scan.txt", "{sender?.name else "eve"},2027-01-05 09:00,essay,p1,{members}")
    send("late.txt", "bob,2027-01-06 09:00,essay,p1")
    correct("scan.txt,,,bob")
    _ = sort_course()
    page = files_in("marking/essay/bob")[0]
    converted = page.replace(".txt", format.ending)
    remove_file(page)
    write_file(converted, contents else "scan.txt")
    if sorts_between { _ = sort_course() }

    // Without a record, only the upload's row can show that the file is no twin's.
    if not has_record and (is_listed_member or sender is some(:bob)) { remove_file("c/.filed") }
    correct("scan.txt,,-")
    for _ in 0..2 { _ = sort_course() }
    expect files_in("marking/essay/bob") == [converted]
    expect sheet_rows()[1].ends_with(",p1: late.txt,yes,,")
  })
}

test "a file that a correction ignores doesn't hide the loss of its twin" with scenarios {
  with_pages(() => {
    for file in ["bobs.txt", "twin.txt"] {
      send(file, "bob,2027-01-05 09:00,essay,p1", contents: "the same")
    }

    correct(each("", "twin.txt,,-"))
    _ = sort_course()
    correct("twin.txt,,-")
    if each(true, false) { _ = sort_course() }
    unlist("bobs.txt")
    expect_refusal(:lost, [files_in("marking/essay/bob")[0]])
  })
}

test "a doubtful file that's then ignored doesn't hide the loss of its twin" with scenarios {
  with_pages(() => {
    send("bobs.txt", "bob,2027-01-05 09:00,essay,p1", contents: "the same")
    send("twin.txt", "bob,2027-01-05 09:00", contents: "the same")
    expect run_command("sort c").exit_code == 1
    correct("twin.txt,,-")
    unlist("bobs.txt")
    expect_refusal(:lost, [files_in("marking/essay/bob")[0]])
  })
}

test "a partner's ignored upload doesn't hide the loss of one with another ending" with scenarios {
  with_pages(() => {
    send("twin.md", "ann,2027-01-05 09:00,essay,p1", contents: "the same")
    send("bobs.txt", "bob,2027-01-05 09:00,essay,p1", contents: "the same")
    _ = sort_course()
    if each(false, true) { remove_file("c/.filed") }
    correct("twin.md,,-")
    drop_upload("bobs.txt")
    expect_refusal(:lost, [files_in("marking/essay/bob")[0]])
  })
}
