// The copies of an upload that's still listed, but no longer counts where it was filed.
import server/scenarios { remove_file, run_command, write_file }
import ./helpers {
  contents_of, edit_file, essay, files_in, send, set_assignments, sort_course, unlist, with_pages,
}

test "a student who is taken off a group's list loses its upload" with scenarios {
  with_pages(() => {
    send("group.txt", "ann,2027-01-05 10:00,essay,p1,ann;bob")
    _ = sort_course()
    expect contents_of("marking/essay/bob") == "group.txt"
    edit_file("c/uploads.csv", "ann;bob", "ann")
    _ = sort_course()
    expect contents_of("marking/essay/bob") == ""
    expect contents_of("history/essay/bob") == "group.txt"
  })
}

test "a late page only replaces a former group's on-time one at the teacher's word" with scenarios {
  with_pages(() => {
    send("group.txt", "ann,2027-01-05 10:00,essay,p1,ann;bob")
    send("late.txt", "bob,2027-01-06 10:00,essay,p1")
    _ = sort_course()
    edit_file("c/uploads.csv", "ann;bob", "ann")
    result = run_command("sort c")
    expect result.exit_code == 2 and result.stderr.contains("a late upload would take its place")

    if each(true, false) {
      write_file("c/choices.csv", "student,file\nbob,late.txt\n")
    } else {
      remove_file(files_in("marking/essay/bob")[0])
    }

    _ = sort_course()
    expect contents_of("marking/essay/bob") == "late.txt"
  })
}

test "a late page replaces a former group's late one" with scenarios {
  with_pages(() => {
    send("late.txt", "bob,2027-01-06 10:00,essay,p1")
    send("group.txt", "ann,2027-01-07 10:00,essay,p1,ann;bob")
    _ = sort_course()
    edit_file("c/uploads.csv", "ann;bob", "ann")
    _ = sort_course()
    expect contents_of("marking/essay/bob") == "late.txt"
  })
}

test "a late page replaces a late one that was listed for the wrong assignment" with scenarios {
  with_pages(() => {
    set_assignments([essay, "lab,2027-01-05,America/New_York,p1"])
    send("late.txt", "bob,2027-01-06 09:00,essay,p1")
    send("wrong.txt", "bob,2027-01-06 10:00,essay,p1")
    _ = sort_course()
    unlist("wrong.txt")
    send("wrong.txt", "bob,2027-01-06 10:00,lab,p1")
    _ = sort_course()
    expect contents_of("marking/essay/bob") == "late.txt"
  })
}

test "a PDF is still the teacher's once its student is taken off the group's list" with scenarios {
  with_pages(() => {
    send("group.txt", "ann,2027-01-05 10:00,essay,p1,ann;bob")
    _ = sort_course()
    page = files_in("marking/essay/bob")[0]
    (contents, deletes_copy) = each(("Good", false), ("Good", true), ("group.txt", false))
    write_file(page.replace(".txt", ".pdf"), contents)
    if deletes_copy { remove_file(page) }
    marked = files_in("marking/essay/bob")

    edit_file("c/uploads.csv", "ann;bob", "ann")
    _ = sort_course()
    expect files_in("marking/essay/bob") == marked
  })
}
