// Uploads that are alike in their time and bytes, so that their copies' names are alike too.
import server/scenarios { read_file, remove_file, run_command, write_file }
import ./helpers {
  Loss, Page, Who, anns_twin, contents_of, drop_upload, edit_file, essay, expect_refusal, files_in,
  give_mark, lose_upload, roster, send, set_assignments, sort_course, unlist, with_pages,
  with_twins,
}

test "a late upload can't get into a marking folder under an on-time copy's name" with scenarios {
  with_pages(() => {
    // The hashes of both begin with ef12abd0. Such a pair takes under a second to find.
    send("late.txt", "bob,2027-01-05 16:00-05:00,essay,p1", contents: "late 44364")
    send("on time.txt", "bob,2027-01-05 16:00,essay,p1", contents: "on time 76846")
    result = run_command("sort c")
    expect contents_of("marking/essay/bob") == ""
    expect result.exit_code == 2 and result.stderr.contains(`row 4: "on time.txt" and "late.txt"`)

    unlist("on time.txt")
    send("on time.txt", "bob,2027-01-05 16:00:01,essay,p1", contents: "on time 76846")
    _ = sort_course()
    expect contents_of("marking/essay/bob") == "on time 76846"
  })
}

// If both were accepted, marking the on-time copy would make the work late, and losing the on-time
// upload would go unnoticed.
test "one copy can't stand for two times, unless they're in the same second" with scenarios {
  with_pages(() => {
    send("on time.txt", "bob,2027-01-05 16:00,essay,p1", contents: "the same")
    send("twice.txt", "bob,2027-01-05 16:00:00.999999Z,essay,p1", contents: "the same")
    _ = sort_course()
    offset = each("-05:00", "+00:01")
    send("other.txt", "bob,2027-01-05 16:00{offset},essay,p1", contents: "the same")
    result = run_command("sort c")
    expect result.exit_code == 2 and result.stderr.contains(`row 5: "other.txt" and "on time.txt"`)
  })
}

test "a lost upload isn't hidden by another with the same time and bytes" with scenarios {
  with_pages(() => {
    set_assignments([essay, "lab,2027-01-05,UTC,p1"])
    (sender, task) = each(("ann", "essay,p1"), ("bob", "essay,p2"), ("bob", "lab,p1"))
    send("twin.md", "{sender},2027-01-05 09:00,{task}", contents: "the same")
    send("bobs.txt", "bob,2027-01-05 09:00,essay,p1", contents: "the same")
    send("late.txt", "bob,2027-01-06 09:00,essay,p1")
    _ = sort_course()
    unlist("bobs.txt")
    expect_refusal(:lost, [files_in("marking/essay/bob")[0]])
  })
}

test "losing one of a student's two identical uploads keeps a late one out" with scenarios {
  with_pages(() => {
    send("twin.md", "bob,2027-01-05 09:00,essay,p1", contents: "the same")
    send("bobs.txt", "bob,2027-01-05 09:00,essay,p1", contents: "the same")
    send("late.txt", "bob,2027-01-06 09:00,essay,p1")
    _ = sort_course()
    filed = files_in("marking/essay/bob")

    // Its copy can't be told from the other's, renamed by the teacher.
    drop_upload("bobs.txt")
    _ = sort_course()
    expect files_in("marking/essay/bob") == filed
  })
}

test "a partner's identical upload doesn't let a late one replace a lost one" with scenarios {
  with_pages(() => {
    send("twin.txt", "ann,2027-01-05 09:00,essay,p1", contents: "the same")
    send("bobs.txt", "bob,2027-01-05 09:00,essay,p1", contents: "the same")
    send("late.txt", "bob,2027-01-06 09:00,essay,p1")
    _ = sort_course()
    drop_upload("bobs.txt")
    result = run_command(each("sort c", "preview c"))
    expect contents_of("marking/essay/bob") == "the same"
    expect result.exit_code == 2 and result.stderr.contains("marking/essay/bob/p1_2027-01-05")
  })
}

test "a lost upload with a twin stops the very next sort, but leaving a group doesn't"
    with scenarios {
  with_twins(() => {
    unlist("essay/ann.docx")
    expect_refusal(:lost, [anns_twin])

    send("essay/ann.docx", "ann,2027-01-04 09:00,", contents: "Our essay\n")
    edit_file("c/uploads.csv", "bob;cat", "bob")
    expect sort_course() == """
      marking/essay/cat/draft_2027-01-04_090000_07b51e58.docx -> history
      essay: 2 complete, 0 late, 1 missing; 0 with an alternative
      Copied 0 files and moved 1.
      Wrote gradebook.csv.

      """
  })
}

test "a lost upload isn't hidden by its sender's late one with the same stamp" with scenarios {
  with_pages(() => {
    set_assignments([essay.replace("17:00", "17:00:00.5"), "lab,2027-01-05,UTC,p1"])
    (lost, twin) =
      each(("18:00+02:00,essay", "18:00,lab"), ("17:00:00.2,essay", "17:00:00.7,essay"))
    send("bobs.txt", "bob,2027-01-05 {lost},p1", contents: "the same")
    send("twin.txt", "bob,2027-01-05 {twin},p1", contents: "the same")
    send("late.txt", "bob,2027-01-06 09:00,essay,p1")
    _ = sort_course()
    unlist("bobs.txt")
    expect_refusal(:lost, [files_in("marking/essay/bob")[0]])
  })
}

test "two uploads with no sender can't hide each other's loss" with scenarios {
  with_pages(() => {
    for who in ["ann", "bob"] {
      send("{who}.txt", ",2027-01-05 09:00,essay,p1,{who}", contents: "the same")
    }

    _ = sort_course()
    unlist("bob.txt")
    expect_refusal(:lost, [files_in("marking/essay/bob")[0]])
  })
}

test "a lost upload whose copy is in history doesn't stop its twin from being filed"
    with scenarios {
  with_pages(() => {
    for who in ["ann", "bob"] {
      send("{who}.txt", "{who},2027-01-05 09:00,essay,p1,bob", contents: "the same")
    }

    send("newer.txt", "bob,2027-01-05 10:00,essay,p1")
    _ = sort_course()
    drop_upload("ann.txt")
    write_file("c/choices.csv", "student,file\nbob,bob.txt\n")
    for _ in 0..2 { _ = sort_course() }
    expect contents_of("marking/essay/bob") == "the same"
  })
}

test "a twin in another assignment's zone doesn't let a late upload replace a lost one"
    with scenarios {
  with_pages(() => {
    set_assignments([essay, "lab,2027-01-05,America/New_York,p1"])
    send("twin.txt", "bob,2027-01-05 16:00,lab,p1", contents: "the same")
    send("bobs.txt", "bob,2027-01-05 16:00,essay,p1", contents: "the same")
    send("late.txt", "bob,2027-01-06 09:00,essay,p1")
    _ = sort_course()
    unlist("bobs.txt")
    expect_refusal(:lost, [files_in("marking/essay/bob")[0]])

    remove_file("c/.filed")
    result = run_command("sort c")
    expect contents_of("marking/essay/bob") == "the same"
    expect result.exit_code == 2 and result.stderr.contains("a late upload would take its place")
  })
}

test "no late upload replaces a lost one, whatever other upload is like it" with scenarios {
  with_pages(() => {
    set_assignments([essay, "lab,2027-01-05,UTC,p1;p2"])
    sender = each(Who.all)
    row = "{sender.name},2027-01-05 09:00,{each("essay", "lab")},{each(Page.all).name}"
    (ending, loss) = (each(".txt", ".md", ""), each(Loss.all))
    send("twin{ending}", row, contents: "bobs.txt")
    send("bobs.txt", "bob,2027-01-05 09:00,essay,p1")
    send("late.txt", "bob,2027-01-06 09:00,essay,p1")
    _ = sort_course()
    filed = files_in("marking/essay/bob")[0]
    lose_upload("bobs.txt", :bob, :p1, loss)
    if ending == ".txt" and loss is :other_bytes and sender is :bob {
      // Bob's twin has the old time and bytes, so nothing is lost, and the new bytes are on time.
      _ = sort_course()
      expect contents_of("marking/essay/bob").starts_with("other words")
      return
    }

    expect run_command("sort c").exit_code == 2 or sender is :bob
    [page] = files_in("marking/essay/bob").filter(path => path.contains("/p1_"))
      else panic("the folder has one first page")
    expect page == filed and read_file(page) == "bobs.txt"
  })
}

// Another upload with the bytes, the ending and the stamp of Bob's first page.
data Twin { sender: Who, member: Who, is_for_lab: Bool, page: Page, time: TwinTime }

// The lab is in New York, and the essay in London.
table TwinTime | written: Str {
  local        | "16:00"
  utc          | "16:00:00Z"
  fraction     | "16:00:00.5Z"
}

fn Twin.has_same_time(self) -> Bool { @time is :utc or (@time is :local and not @is_for_lab) }

// What the teacher does between sorts, none of which loses an upload.
type Upkeep = rename_file | change_sender | drop_bob | mark | edit_copy | keep_pdf | rename_copy
type Upkeeps = List<Upkeep> where it.size <= 4

test "an upload's loss is refused, whatever twin it has and whatever came between" (
  twin: Twin,
  upkeeps: Upkeeps,
  loss: Loss,
  is_late_waiting: Bool,
) with scenarios {
  set_time_limit(300s)
  with_pages(() => {
    set_assignments([essay, "lab,2027-01-05,America/New_York,p1;p2"])
    var file = "bobs.txt", sender = Who.bob
    send(file, "bob,2027-01-05 16:00,essay,p1,bob", contents: "the same")
    _ = sort_course()
    var filed = files_in("marking/essay/bob")[0]

    // The twin is the newer, but shares the copy's name if it's for Bob's first page too.
    task = "{if twin.is_for_lab { "lab" } else { "essay" }},{twin.page.name},{twin.member.name}"
    send(
      "twin.txt",
      "{twin.sender.name},2027-01-05 {twin.time.written},{task}",
      contents: "the same",
    )
    _ = sort_course()
    for upkeep in upkeeps {
      drop_upload(file)
      match upkeep {
        :rename_file => file = "new {file}"
        :change_sender => sender = if sender is :bob { :ann } else { :bob }
        :drop_bob => write_file("c/roster.csv", "id,email\nann,ann@x\n")
        :mark => give_mark("bob")
        :edit_copy => write_file(filed, "Good")
        :keep_pdf | :rename_copy => {
          remove_file(filed)
          filed = if upkeep is :keep_pdf {
            filed.replace(".txt", ".pdf")
          } else {
            filed.replace("/p1_", "/done p1_")
          }

          write_file(filed, "Good")
        }
      }

      send(file, "{sender.name},2027-01-05 16:00,essay,p1,bob", contents: "the same")
      if upkeep is :drop_bob {
        remove_file("c/marks.csv")
        expect run_command("sort c").exit_code == 1
        write_file("c/roster.csv", roster)
      } else {
        _ = sort_course()
      }
    }

    lose_upload(file, :bob, :p1, loss)
    if is_late_waiting { send("late.txt", "bob,2027-01-06 09:00,essay,p1") }
    if twin.sender == sender and twin.has_same_time() {
      expect not run_command("sort c").stderr.contains("no longer listed")
      return
    }

    expect_refusal(:lost, [filed])
    send("later.txt", "bob,2027-01-07 09:00,essay,p1")
    expect_refusal(:lost, [filed])

    remove_file(filed)
    for _ in 0..2 { expect run_command("sort c").exit_code <= 1 }
  })
}
