// What makes work marked, and that marked work stays as it is.
import server/scenarios { main_host, remove_file, run_command, write_file }
import ./helpers {
  contents_of, edit_file, essay, files_in, give_mark, move_file, send, set_assignments, sheet_rows,
  sort_course, with_pages,
}

type Marking = annotate | add_feedback | add_hidden_file | make_folder | rename | record_mark

test "marked work stays, however it was marked" with scenarios {
  with_pages(() => {
    _ = sort_course()
    page = files_in("marking")[0]
    match each(Marking.all) {
      :annotate => write_file(page, "first.TXT")
      :add_feedback => write_file("c/marking/essay/ann/notes/feedback.txt", "Good")
      :add_hidden_file => write_file("c/marking/essay/ann/.annotations", "Good")
      :make_folder => {
        // Some programs save a document as a folder with the same name.
        remove_file(page)
        write_file("{page}/contents", "Good")
      }
      :rename => move_file(page, page.replace("/p1_", "/done p1_"))
      :record_mark => give_mark("ann")
    }

    marked = (files_in("marking"), contents_of("marking"))

    send("better.txt", "ann,2027-01-05 10:00,essay,p1;p2")
    write_file("c/choices.csv", "student,file\nann,better.txt\n")
    _ = sort_course()
    expect (files_in("marking"), contents_of("marking")) == marked
    expect contents_of("alternatives") == "better.txt better.txt"
  })
}

test "looking at a folder doesn't mark it" with scenarios {
  with_pages(() => {
    _ = sort_course()
    name = each(".DS_Store", ".directory", "Thumbs.db", "desktop.ini", "._p1.txt")
    write_file("c/marking/essay/ann/{name}", "-")
    send("better.txt", "ann,2027-01-05 10:00,essay,p1;p2")
    _ = sort_course()
    expect contents_of("marking") == "- better.txt better.txt"
  })
}

test "a late page that's dragged beside the on-time one only counts if it's edited or chosen"
    with scenarios {
  with_pages(() => {
    send("late.txt", "ann,2027-01-06 09:00,essay,p1")
    _ = sort_course()
    on_time = files_in("marking")[0]
    late = files_in("alternatives")[0].replace("alternatives", "marking")
    write_file(late, "late.txt")
    feedback = Text("c/marking/essay/ann/feedback.txt")
    (written, chosen, status) = each(
      (on_time, "", "complete"),
      (on_time, "ann,late.txt", "complete"),
      (feedback, "", "complete"),
      (feedback, "ann,first.txt", "complete"),
      (feedback, "ann,late.txt", "late"),
      (late, "", "late"),
    )
    write_file(written, "Good")
    write_file("c/choices.csv", "student,file\n{chosen}")
    _ = sort_course()
    expect sheet_rows()[0].starts_with("essay,ann,Ann Lee,{status},")
  })
}

test "marking a copy that came both just before and just after the deadline leaves it on time"
    with scenarios {
  with_pages(() => {
    set_assignments([essay.replace("17:00", "17:00:00.5")])
    send("once.txt", "ann,2027-01-05 17:00:00.2,essay,p1", contents: "the same")
    send("twice.txt", "ann,2027-01-05 17:00:00.7,essay,p1", contents: "the same")
    _ = sort_course()
    write_file(each(files_in("marking")), "annotated")
    expect sort_course().contains("1 complete, 0 late")
  })
}

test "marked work isn't forgotten when its student's id gets a capital" with scenarios {
  with_pages(() => {
    _ = sort_course()
    write_file(files_in("marking")[0], "annotated")
    send("better.txt", "ann,2027-01-05 10:00,essay,p1;p2")
    edit_file("c/roster.csv", "ann,", "Ann,")
    result = run_command("sort c")
    expect contents_of("marking") == "annotated first.txt"
    expect result.exit_code == 2
      and result.stderr.contains("marking/essay/ann has an id's old spelling. Rename it to Ann")
  })
}

test "however an id is respelled, a work keeps one marking folder" with scenarios {
  with_pages(() => {
    write_file("c/roster.csv", "id,email\nzoë,ann@x\n")
    _ = sort_course()
    filed = files_in("marking")
    (table, id, respelled) = each(
      ("c/roster.csv", "zoë", "ZOË"),
      ("c/roster.csv", "zoë", "zoe\u{308}"),
      ("c/assignments.csv", "essay", "Essay"),
    )
    edit_file(table, id, respelled)
    expect run_command(each("sort c", "preview c")).exit_code == 2
    expect files_in("marking") == filed
  })
}

test "on a disk that ignores case, a respelled id finds its folder" with scenarios {
  with_pages(() => {
    main_host().edit_disk(disk => { disk.ignores_case = true })
    _ = sort_course()
    edit_file("c/roster.csv", "ann,", "Ann,")
    expect sort_course().contains("Copied 0 files")
  })
}
