// How .filed is started, kept and read.
import server/scenarios { power_loss, read_file_bytes, remove_file, run_command, write_file }
import ../record
import ./helpers {
  anns_draft, anns_twin, correct, drop_upload, expect_refusal, files_in, send, sort_course, unlist,
  with_drafts, with_pages, with_twins,
}

test "a course without a record sorts, and starts one" with scenarios {
  with_twins(() => {
    remove_file("c/.filed")
    expect run_command("preview c").exit_code == 0 and read_file_bytes("c/.filed") is none
    expect sort_course().ends_with("Copied 0 files and moved 0.\nWrote gradebook.csv.\n")
    unlist("essay/ann.docx")
    expect_refusal(:lost, [anns_twin])
  })
}

test "a damaged record is refused, and isn't written over" with scenarios {
  with_twins(() => {
    whole = read_file_bytes("c/.filed") else panic("a sort keeps a record")
    part = whole[..each(0, 1, whole.size - 1)]
    write_file("c/.filed", part)
    result = run_command("sort c")
    expect result.exit_code == 2 and result.stderr.contains(".filed is damaged")
    expect read_file_bytes("c/.filed") == part
  })
}

test "whatever cuts a sort short, the record has each copy that it filed" with scenarios {
  set_time_limit(300s)
  with_drafts(() => {
    send("essay/twin.docx", "bob,2027-01-04 09:00", contents: "Ann's essay\n")
    _ = simulate(() => run_command("sort c"))
    power_loss()
    if files_in("marking/essay/ann").is_empty() { return }
    unlist("essay/ann.docx")
    expect_refusal(:lost, ["{anns_draft}.docx"])
  })
}

test "an older record still tells which lost uploads a sort had ignored" with scenarios {
  with_pages(() => {
    _ = sort_course()
    was_ignored = each(true, false)
    correct(if was_ignored { "first.txt,,-" } else { "first.txt,,,bob" })
    _ = sort_course()

    var older = record.Record.read(read_file_bytes("c/.filed") else panic("a sort keeps a record"))
    for _, edit copies in older.copies {
      for edit one in copies { one.was_ignored = none }
    }

    write_file("c/.filed", older.contents())
    for path in files_in("marking") { remove_file(path) }
    correct("")
    drop_upload("first.txt")
    if not was_ignored { return expect_refusal(:lost, files_in("history/essay")) }

    for _ in 0..2 { _ = sort_course() }
  })
}
