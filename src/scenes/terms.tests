// Plays random terms, and compares the preview, the folders and the sheet after each sort with a
// plain model of the rules. The model uses none of the code that it checks.
import server/scenarios { read_file, remove_file, run_command, write_file }
import ../folders { Shelf }
import ./helpers {
  Day, Format, Loss, Page, Who, all_files, complaint, files_in, lose_upload, refusal, send,
  set_assignments, sheet_rows, with_pages,
}

type Closing = Int where 5 <= it <= 7

// The teacher saves one of a student's copies in another format, beside it.
data Export { shelf: Shelf, page: Page, format: Format, has_comments: Bool, deletes_copy: Bool }

type Event =
  | upload(sender: Who, is_for_ann: Bool, is_for_bob: Bool, page: Page?, day: Day)
  | doubt(Who, day: Day, names_essay: Bool)
  | extend(Who, Day)
  | close(Closing?)
  | choose_last(Who, Page)
  | mark(Who)
  | export(Who, Export)
  | lose(Who, Page, Loss)
  | sort

type Term = List<Event> where it.size <= 16

data Sent { file: Text, day: Day }

// What the model knows about one page of one student's essay.
data Slot {
  sent: List<Sent> = [],
  chosen: Sent? = none,
  filed: Sent? = none,
  is_converted: Bool = false,  // Only a file of the teacher's is left of the filed copy.
}

// Whether the folders should have the program's own copy of this attempt.
fn Slot.has_copy(self, sent: Sent) -> Bool { not (@is_converted and @filed == sent) }

data Pupil {
  due: Day = 5,
  closes: Closing? = none,
  has_mark: Bool = false,
  slots: [Slot; 2] = [Slot {}, Slot {}],
  doubts: List<Sent> = [],
  teachers_files: Map<Text, Text> = Map(),  // their contents, by their paths
}

fn Pupil.is_marked(self) -> Bool {
  @has_mark or @teachers_files.keys().any(path => path.starts_with("c/marking/"))
}

// The paths of the files in a folder, without the teacher's.
fn Pupil.copies_in(self, folder: Str) -> List<Text> {
  files_in(folder).filter(path => not @teachers_files.has(path))
}

fn Pupil.copy_of(self, page: Page, folder: Str) -> Text? {
  @copies_in(folder).first_where(path => path.contains("/{page.name}_"))
}

fn Pupil.contents_of(self, folder: Str) -> Text {
  @copies_in(folder).map(path => read_file(path) else "?").join(" ")
}

// The attempts from oldest to newest, without those that are too late and weren't chosen.
fn Pupil.accepted(self, slot: Slot) -> List<Sent> {
  in_order = slot.sent.sorted_by(sent => sent.day)
  closes = @closes else return in_order
  in_order.filter(sent => sent.day <= max(@due, closes) or slot.chosen == sent)
}

fn Pupil.version(self, slot: Slot) -> Sent? {
  if @is_marked() and slot.filed is not none { slot.filed } else { @unmarked_version(slot) }
}

fn Pupil.unmarked_version(self, slot: Slot) -> Sent? {
  if slot.chosen is not none { return slot.chosen }
  in_order = @accepted(slot)
  in_order.last_where(sent => sent.day <= @due) else in_order.last()
}

fn Pupil.status(self) -> Str {
  days = @slots.filter_map(slot => @version(slot)?.day)
  usual = if days.size < 2 {
    "missing"
  } else if days.any(day => day > @due) {
    "late"
  } else {
    "complete"
  }

  match usual {
    "missing" if not @doubts.is_empty() => "check"
    "late" if @doubts.any(sent => sent.day <= @due) => "check"
    else => usual
  }
}

fn Pupil.shelf_of(self, slot: Slot, sent: Sent) -> Shelf {
  if slot.filed == sent { return :marking }
  is_newest = @accepted(slot).last() == sent
  if is_newest or @unmarked_version(slot) == sent { :alternatives } else { :history }
}

// The sheet's cells, from the status on.
fn Pupil.cells(self) -> Text {
  last = @slots.filter_map(slot => @version(slot)?.day).max()
  var late = List<Text>(), missing = List<Text>(), offers = List<Text>()
  for page in Page.all {
    slot = @slots[Int(page)]
    if @version(slot) is none { missing.push(page.name) }
    if @version(slot) is some(sent) and sent.day > @due { late.push(page.name) }
    for sent in slot.sent {
      if @shelf_of(slot, sent) is :alternatives { offers.push("{page.name}: {sent.file}") }
    }
  }

  cells: List<Text> = [
    @status(),
    "2027-01-0{@due} 23:59",
    last.map(day => "2027-01-0{day} 09:00") else "",
    // A deadline ends just before midnight, so 09:00 is a little over 540 minutes later.
    if last is some(day) and day > @due { "{(day - @due - 1) * 1440 + 541}" } else { "" },
    late.join("; "),
    missing.join("; "),
    offers.join("; "),
    if @is_marked() { "yes" } else { "no" },
    if @has_mark { "A" } else { "" },
    @doubts.map(sent => sent.file).join("; "),
  ]
  cells.join(",")
}

// Expects a preview to change nothing, and to give the moves and counts of the sort that follows.
// Returns the piece, shelf and file of each attempt that it shows, and each doubtful file's line.
fn preview_and_sort(doubts: [Sent]) -> List<Text> {
  before = all_files()
  (details, summary) = run_command("preview c").stdout.cut_text("\n\n")
  expect all_files() == before
  sorted = run_command("sort c")
  expect sorted.exit_code == if doubts.is_empty() { 0 } else { 1 }
  expect sorted.stderr.lines().size == doubts.size
  expect doubts.all(sent => sorted.stderr.contains("\"{sent.file}\" is set aside"))
  expect summary
    == sorted.stdout
      .replace("Copied", "A sort would copy")
      .replace("moved", "move")
      .replace("\nWrote gradebook.csv", " Nothing was changed")
  details.lines().filter_map(line => {
    if line.starts_with("  doubtful: ") { return Text(line) }
    [piece, shelf, _, _, file, ..] = (try line.strip_prefix("  ")).words().list() else return none
    "{piece} {shelf} {file}"
  })
}

fn write_decisions(pupils: [Pupil]) {
  var extensions = "student,assignment,due\n", choices = "student,file,pieces\n"
  var marks = "student,assignment,mark\n"
  for who in Who.all {
    pupil = pupils[Int(who)]
    extensions.add("{who.name},essay,2027-01-0{pupil.due}\n")
    if pupil.has_mark { marks.add("{who.name},essay,A\n") }
    for page in Page.all {
      if pupil.slots[Int(page)].chosen is some(sent) {
        choices.add("{who.name},{sent.file},{page.name}\n")
      }
    }
  }

  write_file("c/extensions.csv", extensions)
  write_file("c/choices.csv", choices)
  write_file("c/marks.csv", marks)
}

fn sort_and_compare(edit pupils: List<Pupil>) {
  write_decisions(pupils)
  shown = preview_and_sort(pupils.flat_map(pupil => pupil.doubts))
  var placed = List<Text>()
  for who in Who.all {
    edit pupil = pupils[Int(who)]
    for path, contents in pupil.teachers_files { expect read_file(path) == contents }
    if not pupil.is_marked() {
      for page in 0..2 { pupil.slots[page].filed = pupil.version(pupil.slots[page]) }
    }

    expect pupil.contents_of("marking/essay/{who.name}")
      == pupil.slots
        .filter(slot => not slot.is_converted)
        .filter_map(slot => slot.filed?.file)
        .join(" ")

    // Every attempt is on exactly one shelf, and the newest accepted one isn't buried in history.
    shelves = ["marking", "alternatives", "history"].map(
      shelf => pupil.contents_of("{shelf}/essay/{who.name}")
    )
    expect shelves.join(" ").words().map(file => Text(file)).sorted()
      == pupil.slots
        .flat_map(slot => slot.sent.filter(sent => slot.has_copy(sent)))
        .map(sent => sent.file)
        .sorted()
    for slot in pupil.slots {
      if pupil.accepted(slot).last() is some(newest) and slot.has_copy(newest) {
        expect shelves[..2].join(" ").words().has(newest.file)
      }
    }

    for page in Page.all {
      slot = pupil.slots[Int(page)]
      for sent in slot.sent.sorted_by(one => one.day) {
        shelf = pupil.shelf_of(slot, sent).name
        expect slot.has_copy(sent) == pupil.copies_in("{shelf}/essay/{who.name}")
          .any(path => path.contains("/{page.name}_") and read_file(path) == sent.file)
        placed.push("{page.name} {shelf} {sent.file}")
      }
    }

    for sent in pupil.doubts { placed.push("  doubtful: {sent.file}") }
  }

  expect shown == placed
  expect sheet_rows()
    == ["essay,ann,Ann Lee,{pupils[0].cells()}", "essay,bob,Bob Roy,{pupils[1].cells()}"]
}

fn Pupil.export(edit self, who: Who, export: Export) {
  original = @copy_of(export.page, "{export.shelf.name}/essay/{who.name}") else return
  path = original.replace(".txt", export.format.ending)
  contents = if export.has_comments { "Good" } else { read_file(original) else "?" }
  write_file(path, contents)
  @teachers_files[path] = contents
  if export.deletes_copy {
    remove_file(original)
    if export.shelf is :marking { @slots[Int(export.page)].is_converted = true }
  }
}

// Loses the upload behind a page in the marking folder, expects a refusal, and restores it.
fn Pupil.lose(self, who: Who, page: Page, loss: Loss) {
  path = @copy_of(page, "marking/essay/{who.name}") else return
  file = read_file(path) else "?"
  list = read_file("c/uploads.csv") else "?"
  lose_upload(file, who, page, loss)
  expect refusal().contains(complaint(:lost, path))  // The upload may have other copies.
  write_file("c/uploads.csv", list)
  write_file("c/uploads/{file}", file)
}

fn set_closing(edit pupils: List<Pupil>, closes: Closing?) {
  cell = closes.map(day => "2027-01-0{day}") else ""
  set_assignments(["essay,2027-01-05 17:00,Europe/London,p1;p2,{cell}"])
  for edit pupil in pupils { pupil.closes = closes }
}

test "a term matches a plain model" (term: Term) with scenarios {
  set_time_limit(300s)
  play(term)
}

test "a term whose essay closes from the start matches the model" (closes: Closing, term: Term)
    with scenarios {
  set_time_limit(300s)
  play([Event.close(closes)] + term)
}

fn play(term: [Event]) {
  with_pages(() => {
    first = Slot { sent: [Sent { file: "first.txt", day: 4 }] }
    var pupils: List<Pupil> = [Pupil { slots: [first, first] }, Pupil {}]
    for number, event in term {
      match event {
        :upload(sender, is_for_ann, is_for_bob, page, day) => {
          members = Who.all.filter(who => if who is :ann { is_for_ann } else { is_for_bob })
          pages = Page.all.filter(one => page is none or page == one)
          file = "{number}.txt"
          cells = [pages.map(one => one.name).join(";"), members.map(who => who.name).join(";")]
          send(file, "{sender.name}@x,2027-01-0{day} 09:00,essay,{cells.join(",")}")
          for who in if members.is_empty() { [sender] } else { members } {
            for one in pages {
              pupils[Int(who)].slots[Int(one)].sent.push(Sent { file, day })
            }
          }
        }
        :doubt(who, day, names_essay) => {
          file = "{number}.txt"
          send(file, "{who.name}@x,2027-01-0{day} 09:00,{if names_essay { "essay" } else { "" }}")
          pupils[Int(who)].doubts.push(Sent { file, day })
        }
        :extend(who, day) => pupils[Int(who)].due = max(day, 5)
        :close(closes) => set_closing(edit pupils, closes)
        :choose_last(who, page) => {
          edit slot = pupils[Int(who)].slots[Int(page)]
          slot.chosen = slot.sent.last()
        }
        :mark(who) => pupils[Int(who)].has_mark = true
        :export(who, export) => {
          sort_and_compare(edit pupils)
          pupils[Int(who)].export(who, export)
        }
        :lose(who, page, loss) => {
          sort_and_compare(edit pupils)
          remove_file("c/choices.csv")  // A choice of the lost upload would be refused first.
          pupils[Int(who)].lose(who, page, loss)
        }
        :sort => sort_and_compare(edit pupils)
      }
    }

    sort_and_compare(edit pupils)
  })
}
