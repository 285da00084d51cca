// Sorts that are cut short, run at once, or meet the teacher's changes as they go.
// Leaves a sort with a copy to make on each shelf, a move in each direction and a marked folder.
import sim
import server/scenarios {
  becomes_true, check_concurrent, power_loss, read_file, run_command, set_disk_fault, start_command,
  write_file,
}
import ./helpers {
  all_files, contents_of, files_in, give_mark, send, sheet_rows, sort_course, with_drafts,
  with_pages,
}

fn prepare_busy_sort() {
  send("bobs.txt", "bob,2027-01-04 09:00,essay,p1")
  send("late.txt", "ann,2027-01-06 09:00,essay,p1")
  _ = sort_course()
  write_file(files_in("marking/essay/bob")[0], "annotated")
  write_file("c/choices.csv", "student,file\nann,late.txt\n")
  send("group.txt", "bob,2027-01-05 09:00,essay,p1;p2,ann;bob")
}

test "a preview changes no file" with scenarios {
  with_pages(() => {
    prepare_busy_sort()
    before = all_files()
    expect run_command("preview c").stdout.contains("would copy 4 files and move 3")
    expect all_files() == before
    expect sort_course().contains("Copied 4 files and moved 3")
  })
}

test "whatever cuts a sort short, the next one finishes it" with scenarios {
  set_time_limit(300s)
  with_pages(() => {
    prepare_busy_sort()
    _ = simulate(() => run_command("sort c"))

    expect contents_of("marking/essay/bob") == "annotated"
    expect files_in("marking/essay/ann").all(path => {
      read_file(path) is some("first.txt" | "late.txt" | "group.txt")
    })

    _ = sort_course()
    power_loss()
    expect contents_of("marking") == "late.txt group.txt annotated"
    expect contents_of("alternatives") == "group.txt group.txt"
    expect contents_of("history/essay") == "first.txt group.txt first.txt"
    expect contents_of("uploads") == "bobs.txt first.txt group.txt late.txt"
    expect files_in(".sorting").is_empty()
    expect sheet_rows().map(row => row.split(',').get(3) else "") == ["late", "complete"]
  })
}

test "two commands at once act as if one ran after the other" with scenarios {
  set_time_limit(300s)
  with_pages(() => {
    _ = sort_course()
    send("again.txt", "ann,2027-01-05 09:00,essay,p1")
    (first, second) = each(("sort c", "sort c"), ("sort c", "preview c"), ("preview c", "sort c"))
    check_concurrent(first, second)
  })
}

// A slow disk holds the sort among its copies, after it has made its plan.
fn start_slow_sort() -> scenarios.HostProcess {
  set_disk_fault(:slow(1s))
  sorting = start_command("sort c")
  expect becomes_true(1h, () => not files_in(".sorting").is_empty())
  sorting
}

test "work that's marked while a sort is copying stays in its folder" with scenarios {
  with_pages(() => {
    _ = sort_course()
    page = files_in("marking")[0]
    send("again.txt", "ann,2027-01-05 09:00,essay,p1")
    sorting = start_slow_sort()
    if each(true, false) { write_file(page, "annotated") } else { give_mark("ann") }

    expect sorting.wait_for_exit(1h) == 2 and sorting.stderr().contains("during the sort")
    expect files_in("marking")[0] == page
  })
}

test "work that's marked before a sort gets to it stays in its folder" with scenarios {
  set_time_limit(300s)
  with_drafts(() => {
    _ = sort_course()
    page = files_in("marking/essay/bob")[0]
    send("essay/again.docx", "ann,2027-01-05 09:00,ann;bob")
    (path, contents) = each(
      (page, "BOB'S ESSAY\n"),
      (Text("c/marking/essay/bob/feedback.txt"), "Good"),
      (Text("c/marks.csv"), "student,assignment,mark\nbob,essay,B\n"),
    )

    // Bob's work is marked before each file operation in turn, until the sort has filed Ann's.
    last = 200
    operation = each(1..=last)
    (result, was_marked) = sim.pause_at_file_operation(
      operation,
      1m,
      () => run_command("sort c"),
      _ => {
        if contents_of("marking/essay/ann") == "essay/again.docx" { return false }
        write_file(path, contents)
        true
      },
    )

    if operation == last { expect was_marked != true }  // So no operation was left out.
    if was_marked != true { return }
    expect files_in("marking/essay/bob")[0] == page
    if result.exit_code != 0 {
      expect result.exit_code == 2 and result.stderr.contains("during the sort")
      _ = sort_course()
    }

    expect contents_of("marking/essay/ann") == "essay/again.docx"
    expect contents_of("alternatives/essay/bob") == "essay/again.docx"
  })
}

test "marks that are typed into the sheet during a sort aren't written over" with scenarios {
  with_pages(() => {
    _ = sort_course()
    send("again.txt", "ann,2027-01-05 09:00,essay,p1")
    sorting = start_slow_sort()
    write_file("c/gradebook.csv", "ann,B")
    expect sorting.wait_for_exit(1h) == 2 and sorting.stderr().contains("has been edited")
    expect read_file("c/gradebook.csv") == "ann,B"
  })
}

test "an upload that's replaced during a sort isn't filed under its old name" with scenarios {
  with_pages(() => {
    send("bobs.txt", "bob,2027-01-05 09:00,essay,p1")

    // This holds the sort after its survey, and before its first copy.
    write_file("c/.sorting/left over", "")
    set_disk_fault(:stalled("c/.sorting"))
    sorting = start_command("sort c")
    scenarios.wait(1s)
    write_file("c/uploads/bobs.txt", "a late try")
    set_disk_fault(:ok)
    expect sorting.wait_for_exit(1h) == 3 and sorting.stderr().contains("uploads/bobs.txt")
    expect files_in("marking").is_empty()
  })
}

test "a file that comes to look like a lost upload's copy during a sort stops it" with scenarios {
  with_pages(() => {
    _ = sort_course()
    notes = files_in("marking")[0].replace("/ann/", "/bob/").replace(".txt", ".pdf")
    write_file(notes, "Good")
    send("again.txt", "ann,2027-01-05 09:00,essay,p1")
    sorting = start_slow_sort()
    (contents, exit_code) = each(("first.txt", 2), ("Very good", 0))
    write_file(notes, contents)
    expect sorting.wait_for_exit(1h) == exit_code
    expect sorting.stderr().contains("during the sort") == (exit_code == 2)
  })
}
