// The copies of a piece that's been renamed or dropped in assignments.csv.
import server/scenarios { remove_file, run_command, write_file }
import ./helpers {
  anns_twin, contents_of, edit_file, expect_refusal, files_in, give_mark, send, sheet_rows,
  sort_course, with_pages, with_twins,
}

test "renaming a piece stops the run, and names the copies that would look marked" with scenarios {
  with_twins(() => {
    edit_file("c/assignments.csv", "draft", "Draft")
    expect_refusal(:former_piece, ["ann", "bob", "cat"].map(who => anns_twin.replace("ann", who)))
    edit_file("c/assignments.csv", "Draft", "draft")
    expect sort_course().contains("Copied 0 files and moved 0.")
  })
}

test "a former piece's copy is refused even if its upload no longer counts, or it was dragged in"
    with scenarios {
  with_pages(() => {
    send("second.txt", "ann,2027-01-05 10:00,essay,p2")
    _ = sort_course()
    edit_file("c/assignments.csv", "p1;p2", "p1")
    edit_file("c/uploads.csv", "p1;p2", "p1")
    filed = files_in("marking")[1]
    expect_refusal(:former_piece, [filed])

    remove_file(filed)
    expect run_command("sort c").exit_code == 1
    dragged = files_in("history/essay")[0].replace("history", "marking")
    write_file(dragged, "first.txt")
    expect_refusal(:former_piece, [dragged])
  })
}

// What the teacher does to Ann's work, whose second page is then renamed or dropped.
type Touch = edit_first | edit_second | rename_first | rename_second | add_notes | record_mark
type Touches = List<Touch> where it.size <= 2

test "a change of pieces only leaves work marked if the teacher marked it" (touches: Touches)
    with scenarios {
  with_pages(() => {
    _ = sort_course()
    [first, second] = files_in("marking") else panic("Ann has two pages")
    for touch in touches {
      match touch {
        :edit_first => write_file(first, "Good")
        :edit_second => write_file(second, "Good")
        :rename_first | :rename_second => {
          (path, piece) = if touch is :rename_first { (first, "/p1_") } else { (second, "/p2_") }
          write_file(path.replace(piece, each("/P1_", "/done_")), "first.txt")
          remove_file(path)
        }
        :add_notes => write_file("c/marking/essay/ann/notes.txt", "Good")
        :record_mark => give_mark("ann")
      }
    }

    pieces = each("p1;P2", "p1;intro", "p1")
    for table in ["c/assignments.csv", "c/uploads.csv"] { edit_file(table, "p1;p2", pieces) }
    send("better.txt", "ann,2027-01-05 10:00,essay,p1")
    if not touches.is_empty() {
      marked = files_in("marking")
      for _ in 0..2 { _ = sort_course() }
      expect files_in("marking") == marked and sheet_rows()[0].contains(",yes,")
      if touches.any(touch => touch is not :record_mark) { return }
      remove_file("c/marks.csv")
    }

    expect_refusal(:former_piece, [second])
    remove_file(second)
    _ = sort_course()
    expect contents_of("marking").contains("better.txt") and sheet_rows()[0].contains(",no,")

    // That name is the teacher's to use now.
    write_file(second, "first.txt")
    _ = sort_course()
    expect sheet_rows()[0].contains(",yes,")
  })
}
