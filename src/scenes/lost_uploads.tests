// A run is refused when the download has lost an upload that's been filed. twins.tests has the
// losses that another upload could hide.
import server/scenarios { read_file, remove_file, run_command, write_file }
import ../folders { Shelf }
import ./helpers {
  Day, Objection, Setup, anns_draft, contents_of, correct, drop_upload, edit_file, essay,
  expect_refusal, files_in, give_mark, move_file, send, set_assignments, sort_course, unlist,
  with_course, with_drafts, with_pages,
}

test "a download that has lost the on-time upload can't put a late one in its place"
    with scenarios {
  with_pages(() => {
    _ = sort_course()
    if each(true, false) {
      write_file("c/uploads.csv", "file,sender,received,assignment,pieces\n")
    } else {
      write_file("c/uploads/first.txt", "a late upload with the same name")
    }

    send("late.txt", "ann,2027-01-06 10:00,essay,p1;p2")
    result = run_command("sort c")
    expect result.exit_code == 2 and result.stderr.contains("no longer listed, or has changed")
    expect contents_of("marking") == "first.txt first.txt"
  })
}

test "a lost upload's copy stops the run, with or without a PDF beside it" with scenarios {
  with_drafts(() => {
    write_file("{anns_draft}.docx", "Ann's essay\n")
    if each(true, false) { write_file("{anns_draft}.pdf", "Good work\n") }
    filed = files_in("marking")
    if each(true, false) {
      drop_upload("essay/ann.docx")
      send("essay/ann late.docx", "ann,2027-01-06 09:00", contents: "Ann's late try\n")
    } else {
      write_file("c/uploads/essay/ann.docx", "Other words\n")
    }

    expect_refusal(:lost, filed)
  })
}

test "a lost on-time page is refused while its copy waits beside marked work" with scenarios {
  with_pages(() => {
    send("one.txt", "bob,2027-01-04 10:00,essay,p1")
    _ = sort_course()
    write_file("c/marking/essay/bob/notes.txt", "Good")
    send("two.txt", "bob,2027-01-05 10:00,essay,p2")
    send("late.txt", "bob,2027-01-06 10:00,essay,p2")
    _ = sort_course()
    waiting = files_in("alternatives/essay/bob")[0]
    drop_upload("two.txt")
    expect_refusal(:lost, [waiting])

    for path in files_in("marking/essay/bob") { remove_file(path) }
    expect_refusal(:lost, [waiting])

    if each(true, false) {
      send("two.txt", "bob,2027-01-05 10:00,essay,p2")
      expect sort_course().contains("2 complete, 0 late")
    } else {
      move_file(waiting, waiting.replace("c/alternatives", each("elsewhere", "c/spares")))
      expect sort_course().contains("1 complete, 1 late")
    }
  })
}

test "a lost upload's copy in history is refused, though its student had left the group"
    with scenarios {
  with_course(Setup { assignments: ["essay,2027-01-05 17:00,UTC,text"] }, () => {
    send("ours.txt", "ann,2027-01-04 09:00,essay,,ann;bob", contents: "ours.txt\n")
    expect sort_course() == """
      essay: 2 complete, 0 late, 0 missing; 0 with an alternative
      Copied 2 files and moved 0.
      Wrote gradebook.csv.

      """

    correct("ours.txt,,,bob")
    expect sort_course() == """
      marking/essay/ann/text_2027-01-04_090000_47cbfff3.txt -> history
      essay: 1 complete, 0 late, 1 missing; 0 with an alternative
      Copied 0 files and moved 1.
      Wrote gradebook.csv.

      """

    correct("")
    unlist("ours.txt")
    name = "text_2027-01-04_090000_47cbfff3.txt"
    expect_refusal(:lost, ["c/marking/essay/bob/{name}", "c/history/essay/ann/{name}"])
  })
}

test "a lost upload is refused though its renamed copy mentions a second piece" with scenarios {
  with_pages(() => {
    send("one.txt", "ann,2027-01-05 09:00,essay,p1")
    send("late.txt", "ann,2027-01-06 09:00,essay,p1")
    _ = sort_course()
    page = files_in("marking")[0]
    renamed = page.replace("/p1_", "/p1 better than p2_")
    move_file(page, renamed)
    expect sort_course().contains("1 complete")
    drop_upload("one.txt")
    expect_refusal(:lost, [renamed])
  })
}

test "no correction to a row passes for a loss, if it keeps the file's name or the sender"
    with scenarios {
  with_pages(() => {
    set_assignments([essay, "lab,2027-01-05,America/New_York,p1;p2"])
    send("bobs.txt", "bob,2027-01-05 16:00,essay,p1", contents: "the same")
    _ = sort_course()
    drop_upload("bobs.txt")
    (file, sender) = each(("bobs.txt", "ann"), ("renamed.txt", "Bob Roy"))
    (time, task) = each(
      ("16:00", "essay,p1,bob"),
      ("16:00:00Z", "essay,p1,bob"),
      ("16:00", "essay,p2,bob"),
      ("16:00", "essay,p1,ann"),
      ("16:00", "lab,p1,bob"),
    )
    if time == "16:00" and each(false, true) {
      edit_file("c/assignments.csv", "Europe/London", "Asia/Tokyo")
    }

    send(file, "{sender},2027-01-05 {time},{task}", contents: "the same")
    _ = sort_course()
    expect contents_of("marking").count("the same") == 1
    expect sort_course().contains("Copied 0 files and moved 0.")
  })
}

// One of Bob's tries at his first page.
data Try {
  file: Text,
  day: Day,
  is_lost: Bool = false,
  is_ignored: Bool = false,
  was_ignored: Bool = false,  // by the last sort that listed it
}

type Turn = lose(u8) | restore(u8) | ignore(u8) | choose(u8) | discard(u8) | extend(Day) | mark
type Turns = List<Turn> where it.size <= 10
type Days = List<Day> where 1 <= it.size <= 3

fn Try.copies(self, shelf: Str) -> List<Text> {
  files_in("{shelf}/essay/bob").filter(path => read_file(path) == @file)
}

fn Try.list(edit self) {
  unlist(@file)
  send(@file, "bob,2027-01-0{@day} 09:00,essay,p1")
  @is_lost = false
  @is_ignored = false
}

fn copies_to_refuse(tries: [Try], due: Day) -> List<Text> {
  has_on_time = tries.any(one => one.day <= due and not one.is_lost and not one.is_ignored)
  tries.filter(one => one.is_lost).flat_map(one => {
    if has_on_time or one.day > due or one.was_ignored { return one.copies("marking") }
    ["marking", "alternatives", "history"].flat_map(shelf => one.copies(shelf))
  })
}

test "a loss is refused exactly when it matters, on whatever shelf and however many sorts later" (
  days: Days,
  turns: Turns,
) with scenarios {
  set_time_limit(300s)
  with_pages(() => {
    var tries = List<Try>(), due: Day = 5, chosen: Size? = none
    for number, day in days { tries.push(Try { file: "{number}.txt", day }) }
    for edit one in tries { one.list() }

    // In the end they're all lost, and each in turn is the last.
    ending = [Turn.lose(0), :lose(1), :lose(2), :extend(8), :discard(2), :discard(1), :discard(0)]
    for turn in [Turn.extend(5)] + turns + ending {
      match turn {
        :lose(pick) => {
          edit one = tries[Int(pick) % days.size]
          drop_upload(one.file)
          one.is_lost = true
        }
        :restore(pick) => tries[Int(pick) % days.size].list()
        :ignore(pick) => tries[Int(pick) % days.size].is_ignored = true
        :choose(pick) => chosen = Int(pick) % days.size
        :discard(pick) => for shelf in Shelf.all {
          for path in tries[Int(pick) % days.size].copies(shelf.name) { remove_file(path) }
        }
        :extend(day) => due = max(day, 5)
        :mark => give_mark("bob")
      }

      listed = tries.filter(one => not one.is_lost)
      correct(listed.filter(one => one.is_ignored).map(one => "{one.file},,-\n").join(""))
      choice = listed.first_where(one => not one.is_ignored and one == chosen.map(at => tries[at]))
      write_file("c/choices.csv", "student,file\n{choice.map(one => "bob,{one.file}") else ""}")
      write_file("c/extensions.csv", "student,assignment,due\nbob,essay,2027-01-0{due}\n")

      refused = copies_to_refuse(tries, due).map(path => Text(path.trim_prefix("c/")))
      result = run_command("sort c")
      if refused.is_empty() and result.stderr.contains(Objection.displaced.advice) {
        expect listed.any(one => one.is_ignored and not one.copies("marking").is_empty())
        continue
      }

      named = result.stderr.lines().map(line => Text(line.words().get(1) else "?"))
      expect named.sorted() == refused.sorted()
      expect result.exit_code == if refused.is_empty() { 0 } else { 2 }
      for edit one in tries {
        if refused.is_empty() and not one.is_lost { one.was_ignored = one.is_ignored }
      }
    }
  })
}
