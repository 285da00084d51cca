// Describes the plans and the doubts for the terminal.
import csv
import printf
import unicode
import ./course { Doubt }
import ./filing { Plan, place_for }
import ./pieces { Attempt }
import ./work { Piece, Status, Work }

// Lists each student's attempts, and the shelf that each belongs on.
pub fn details(plans: [Plan]) -> Text {
  var text = ""
  for plan in plans {
    work = plan.work
    name = if work.student.name.is_empty() { "" } else { " ({work.student.name})" }
    marked = if work.is_marked { ", marked" } else { "" }
    due = work.zone.format("%F %H:%M", work.due)
    text.add(
      line("{work.assignment}/{work.student.id}{name}: {work.status().name}{marked}, due {due}")
    )
    text.add(unicode.format_table(work.pieces.flat_map(piece => piece_rows(work, piece)), []))
    for doubt in work.doubts { text.add(line("  doubtful: {doubt.file}")) }
  }

  text
}

fn piece_rows(work: Work, piece: Piece) -> List<List<Text>> {
  if piece.attempts.is_empty() { return [["  {piece.name}", "missing"]] }
  piece.attempts.sorted_by(attempt => attempt.upload.received).map(attempt => {
    cells: List<Text> = [
      "  {piece.name}",
      place_for(work, piece, attempt.upload).shelf.name,
      work.zone.format("%F %H:%M", attempt.upload.received),
      attempt.upload.file + remarks(work, attempt),
    ]
    cells
  })
}

fn remarks(work: Work, attempt: Attempt) -> Text {
  var found = List<Text>()
  if attempt.timing is :late { found.push("late") }
  if attempt.timing is :too_late { found.push("too late") }
  if attempt.is_chosen { found.push("chosen") }
  if attempt.upload.sender != work.student.id { found.push("from {attempt.upload.sender}") }
  if found.is_empty() { "" } else { " ({found.join(", ")})" }
}

// Lists the moves, and then counts each assignment's work and the steps.
pub fn summary(plans: [Plan], is_done: Bool) -> Text {
  var text = "", copies = 0, moves = 0
  for plan in plans {
    for step in plan.steps {
      match step {
        :add(_, _) => copies += 1
        :move(from, to) => {
          moves += 1
          folder = from.shelf.folder(plan.work.assignment, plan.work.student.id)
          text.add(line("{folder}/{from.name} -> {to.shelf.name}"))
        }
      }
    }
  }

  for assignment, works in plans.map(plan => plan.work).group_by(work => work.assignment) {
    counts =
      Status.all.filter_map(status => tally(status, works.count(work => work.status() == status)))
    offered = works.count(work => not filing.offered(work).is_empty())
    text.add("{assignment}: {counts.join(", ")}; {offered} with an alternative\n")
  }

  files = copies.with_noun("file", "files")
  text
    + if is_done {
      "Copied {files} and moved {moves.with_commas()}.\n"
    } else {
      "A sort would copy {files} and move {moves.with_commas()}. Nothing was changed.\n"
    }
}

fn tally(status: Status, count: Int) -> Text? {
  if status is not :check { return "{count} {status.name}" }
  if count == 0 { none } else { "{count} to check" }
}

// The cells are unaltered, since the list has to name the same files once it's corrections.csv.
pub fn list_to_fill_in(doubts: [Doubt]) -> Text {
  var writer = csv.Writer.for_programs(',', line_ending: :lf)
  writer.write_row(["file", "assignment", "pieces", "members", "sender", "needs"])
  for doubt in doubts {
    writer.write_row([doubt.file, "", "", "", doubt.sender, doubt.needs.name])
  }

  writer.take_text()
}

// Names come from students, and mustn't be able to drive the terminal.
pub fn line(text: Str) -> Text { "{printf.replace_control_chars(text)}\n" }
