// Copies that the teacher renames, or saves in another format.
import server/scenarios { CommandResult, remove_file, run_command, write_file }
import ./helpers {
  Setup, anns_draft, contents_of, correct, drop_upload, essay, expect_refusal, files_in, move_file,
  send, set_assignments, sheet_rows, sort_course, unlist, with_course, with_drafts, with_pages,
}

fn drafts_preview(anns_status: Str, anns_shelf: Str, offers: Int, copies: Str) -> CommandResult {
  stdout = """
    essay/ann: {anns_status}, due 2027-01-05 17:00
      draft  {anns_shelf}  2027-01-04 09:00  essay/ann.docx
    essay/bob: complete, due 2027-01-05 17:00
      draft  marking  2027-01-04 10:00  essay/bob.docx

    essay: 2 complete, 0 late, 0 missing; {offers} with an alternative
    A sort would copy {copies} and move 0. Nothing was changed.

    """
  CommandResult { stdout }
}

test "a copy that's saved as a PDF marks the work, and the others are sorted" with scenarios {
  with_drafts(() => {
    expect sort_course() == """
      essay: 2 complete, 0 late, 0 missing; 0 with an alternative
      Copied 2 files and moved 0.
      Wrote gradebook.csv.

      """
    write_file("{anns_draft}.pdf", "Good work\n")
    expect run_command("preview c") == drafts_preview("complete, marked", "marking", 0, "0 files")

    send("essay/ann again.docx", "ann,2027-01-05 09:00", contents: "Ann's second try\n")
    send("essay/bob again.docx", "bob,2027-01-05 10:00", contents: "Bob's second try\n")
    expect sort_course() == """
      marking/essay/bob/draft_2027-01-04_100000_15a9b256.docx -> history
      essay: 2 complete, 0 late, 0 missing; 1 with an alternative
      Copied 2 files and moved 1.
      Wrote gradebook.csv.

      """
    expect files_in("marking/essay/ann") == ["{anns_draft}.docx", "{anns_draft}.pdf"]
    expect contents_of("marking/essay/ann") == "Ann's essay\n Good work\n"
    expect sheet_rows().map(row => row.ends_with(",yes,,")) == [true, false]
  })
}

test "a PDF that's kept alone stands for the copy, if it has the copy's name" with scenarios {
  with_drafts(() => {
    (path, shelf, offers, copies) = each(
      ("{anns_draft}.pdf", "marking", 0, "1 file"),
      (Text("c/marking/essay/ann/comments.pdf"), "alternatives", 1, "2 files"),
    )
    write_file(path, "Good work\n")
    expect run_command("preview c") == drafts_preview("complete, marked", shelf, offers, copies)
  })
}

test "notes whose name is only shaped like a copy's mark the work" with scenarios {
  with_drafts(() => {
    write_file("{anns_draft}.docx", "Ann's essay\n")
    write_file("c/marking/essay/ann/draft_2027-01-08_marked_feedback.txt", "Good work\n")
    expect run_command("preview c") == drafts_preview("complete, marked", "marking", 0, "1 file")
  })
}

test "a PDF on another shelf stays there, and marks nothing" with scenarios {
  with_drafts(() => {
    shelf = each("alternatives", "history", "spares")
    write_file("{anns_draft}.docx", "Ann's essay\n")
    write_file("{anns_draft.replace("marking", shelf)}.pdf", "Good work\n")
    expect run_command("preview c") == drafts_preview("complete", "marking", 0, "1 file")
  })
}

test "the sheet describes a marked copy that was renamed, or kept only as a PDF" with scenarios {
  with_drafts(() => {
    unlist("essay/ann.docx")
    send("essay/ann.docx", "ann,2027-01-05 17:10", contents: "Ann's essay\n")
    send("essay/ann again.docx", "ann,2027-01-06 09:00", contents: "Ann's second try\n")
    send("essay/bob again.docx", "bob,2027-01-05 10:00", contents: "Bob's second try\n")
    write_file("c/marking/essay/ann/done draft_2027-01-05_171000_af658c44.docx", "Ann's essay\n")
    write_file("c/marking/essay/bob/draft_2027-01-04_100000_15a9b256.pdf", "Good work\n")
    stdout = """
      essay/ann: late, marked, due 2027-01-05 17:00
        draft  marking       2027-01-05 17:10  essay/ann.docx (late)
        draft  alternatives  2027-01-06 09:00  essay/ann again.docx (late)
      essay/bob: complete, marked, due 2027-01-05 17:00
        draft  marking       2027-01-04 10:00  essay/bob.docx
        draft  alternatives  2027-01-05 10:00  essay/bob again.docx

      essay: 1 complete, 1 late, 0 missing; 2 with an alternative
      A sort would copy 2 files and move 0. Nothing was changed.

      """
    expect run_command("preview c") == CommandResult { stdout }
    _ = sort_course()
    expect sheet_rows()[0].contains(",2027-01-05 17:10,10,draft,,draft: essay/ann again.docx,yes,")
  })
}

test "a renamed copy only counts where the piece has none under its own name" with scenarios {
  with_drafts(() => {
    send("essay/ann again.docx", "ann,2027-01-06 09:00", contents: "Ann's second try\n")
    send("essay/bob again.docx", "bob,2027-01-06 10:00", contents: "Bob's second try\n")
    write_file("c/marking/essay/ann/draft_2027-01-06_090000_aa4906b3 marked.pdf", "Good work\n")
    write_file("c/marking/essay/bob/draft_2027-01-04_100000_15a9b256.docx", "Bob's essay\n")
    write_file(
      "c/marking/essay/bob/ignore draft_2027-01-06_100000_9f2650ce.docx",
      "Bob's second try\n",
    )
    stdout = """
      essay/ann: late, marked, due 2027-01-05 17:00
        draft  alternatives  2027-01-04 09:00  essay/ann.docx
        draft  marking       2027-01-06 09:00  essay/ann again.docx (late)
      essay/bob: complete, marked, due 2027-01-05 17:00
        draft  marking       2027-01-04 10:00  essay/bob.docx
        draft  alternatives  2027-01-06 10:00  essay/bob again.docx (late)

      essay: 1 complete, 1 late, 0 missing; 2 with an alternative
      A sort would copy 2 files and move 0. Nothing was changed.

      """
    expect run_command("preview c") == CommandResult { stdout }
  })
}

test "a renamed copy that mentions a second piece keeps its lateness" with scenarios {
  with_pages(() => {
    send("bobs.txt", "bob,2027-01-05 17:10,essay,p1;p2")
    _ = sort_course()
    [first, second] = files_in("marking/essay/bob") else panic("Bob has two pages")
    move_file(first, first.replace("/p1_", "/p1 and p2_").replace(".txt", each(".txt", ".pdf")))
    if each(false, true) { remove_file(second) }
    send("again.txt", "bob,2027-01-06 09:00,essay,p1;p2")
    expect sort_course().contains("Copied 2 files and moved 0.")
    expect sheet_rows()[1].ends_with(" 17:10,10,p1; p2,,p1: again.txt; p2: again.txt,yes,,")
  })
}

// Ann's versions of a page, and the minute at which each came. The deadline is 17:00.
const versions: List<(Text, Text)> = [("a.txt", "16:00"), ("b.txt", "17:10"), ("c.txt", "18:00")]

// What the teacher types around the parts of a copy's name.
data Renaming { before: Text, between: Text?, after: Text }

fn Renaming.apply(self, name: Str, piece: Str) -> Text {
  (time, hash) = (name[piece.size + 1..][..17], name[piece.size + 19..][..8])
  gap = @between.map(text => " {without_names(text)} ")
  middle = if gap is some(words) {
    [" {piece}", time, hash].join(words)
  } else {
    "{piece}_{time}_{hash}"
  }

  "{without_names(@before)}{middle}{without_names(@after)}"
}

// A file's name can't have these, a file manager's begins with a dot, and each piece has a p.
fn without_names(text: Str) -> Text {
  text.first_bytes(30).replace("/", "").replace("\u{0}", "").replace("p", "").trim_start_chars(".")
}

test "renaming marked copies shows the same as editing them" (renaming: Renaming, kept: [Bool; 3])
    with scenarios {
  with_pages(() => {
    // Each of these names is within another.
    pieces = ["p1", "p10", "top_p1"]
    set_assignments([essay.replace("p1;p2", pieces.join(";"))])
    drop_upload("first.txt")
    for (file, minute) in versions {
      send(file, "ann,2027-01-05 {minute},essay,{pieces.join(";")}")
    }

    _ = sort_course()

    // The marking folder is left with only some versions of one piece, all edited.
    piece = each(pieces)
    copies = ["marking", "history", "alternatives"].map(shelf => {
      path = files_in("{shelf}/essay").first_where(one => one.contains("/{piece}_")) else "?"
      remove_file(path)
      Text(path.cut_last('/').1 else "?")
    })

    for path in files_in("marking") { remove_file(path) }
    write_file("c/marking/essay/ann/feedback.txt", "Good")
    names = [0, 1, 2].filter(at => kept[at]).map(at => copies[at])
    for name in names { write_file("c/marking/essay/ann/{name}", "Good") }
    _ = sort_course()
    edited = (run_command("preview c"), sheet_rows())

    for name in names {
      remove_file("c/marking/essay/ann/{name}")
      write_file("c/marking/essay/ann/{renaming.apply(name, piece)}", "Good")
    }

    expect sort_course().contains("Copied 0 files and moved 0.")
    expect (run_command("preview c"), sheet_rows()) == edited
  })
}

// Several of these names are within another.
table Part    | title: Str {
  one         | "1"
  ten         | "10"
  draft       | "draft"
  final_draft | "final draft"
  notes       | "notes"
}

type Parts = List<Part> where it.size <= 3

test "a renamed copy stands for each piece of its upload that it mentions, listed or lost" (
  own: Part,
  also_sent: Parts,
  before: Parts,
  between: Parts,
  after: Parts,
  is_beside_ignored: Bool,
) with scenarios {
  set_time_limit(300s)
  setup = Setup {
    roster: "id\nann\n",
    assignments: ["essay,2027-01-05,UTC,{Part.all.map(one => one.title).join(";")},"],
  }

  with_course(setup, () => {
    sent = Part.all.filter(one => one == own or also_sent.has(one))
    cell = sent.map(one => one.title).join(";")
    send("marked.txt", "ann,2027-01-04 09:00,essay,{cell}")
    send("ignored.txt", "ann,2027-01-03 09:00,essay,{own.title}")
    _ = sort_course()
    tag = Text(files_in("marking")[0].cut('_').1 else "?")
    for path in files_in("marking") { remove_file(path) }
    ignored = files_in("history/essay")[0]
    if is_beside_ignored { move_file(ignored, ignored.replace("history", "marking")) }
    correct("ignored.txt,,-")

    gap = each("_", " and ")
    start = (before + [own] + between).map(one => one.title).join(gap)
    end = after.map(one => "{gap}{one.title}").join("")
    renamed = "c/marking/essay/ann/{start}_{tag.trim_suffix(".txt")}{end} (1).pdf"
    write_file(renamed, "Good")
    _ = sort_course()

    // The copies that it doesn't stand for are made again.
    unmentioned = sent.filter(one => one != own and not (before + between + after).has(one))
    expect files_in("alternatives")
      == unmentioned.map(one => "c/alternatives/essay/ann/{one.title}_{tag}").sorted()

    for path in files_in("alternatives") { remove_file(path) }
    drop_upload("marked.txt")
    expect_refusal(:lost, [renamed])
  })
}
