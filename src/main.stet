// homework preview COURSE
// homework sort COURSE
// homework doubts COURSE
import cli
import io
import ./blockers
import ./disk
import ./filing { Plan }
import ./report
import ./rules
import ./sheet
import ./survey { Survey }
import ./tables { Refusal }
import ./work

// The program deletes nothing but its own unfinished copies and empty folders, and replaces
// only the sheet and its own record. `create_new` and `rename_new` fail if the name is taken.
claim before io.Folder.remove_tree(_, path, _) { path == ".sorting" }
claim before io.Folder.rename(_, _, to, _, _) { to == "gradebook.csv" or to == ".filed" }

// A preview shows, and a sort carries out, the plans for what was read. Nothing else moves a file.
claim before report.details(plans) {
  last survey.take_survey returned found and plans == plans_for(found)
}

claim before report.summary(plans, _) {
  last survey.take_survey returned found and plans == plans_for(found)
}

claim before disk.file_work(_, given, plans) {
  last survey.take_survey returned found and identical(given, found) and plans == plans_for(found)
}

claim never uses io.Folder.rename_new except [disk.carry_out, disk.save_sheet]

claim never uses files except [
  files.read,
  io.Folder.open_to_edit,
  io.Folder.lock,
  io.Folder.make_folders,
  io.Folder.create_new,
  io.File.add,
  io.File.close,
  io.File.sync,
  io.Folder.sync,
  io.Folder.sync_tree,
  io.Folder.rename_new,
  io.Folder.rename,
  io.Folder.remove_folder_if_empty,
  io.Folder.remove_tree,
]

// Sorts student uploads into marking folders, and says whose work is complete, late or missing.
// COURSE is a folder with roster.csv, assignments.csv, uploads.csv and uploads/.
type Command =
  | preview(course: cli.File)  // show which uploads count, and change nothing
  | sort(course: cli.File)     // fill the marking folders, and write gradebook.csv
  | doubts(course: cli.File)   // list the doubtful uploads, to fill in as corrections.csv

Command is cli.Cli

// What a run has to tell the teacher.
data Outcome { text: Text, warnings: List<Text> = [], lists_doubts: Bool = false }

fn preview(course: Path) -> Outcome {
  claim never uses files except [files.read, io.Folder.lock]

  root = io.Folder.open_to_read(course)
  _lock = root.lock(shared: true)
  found = survey.take_survey(root)
  plans = plans_for(found)
  text = report.details(plans) + "\n" + report.summary(plans, is_done: false)
  Outcome { text, warnings: found.warnings }
}

fn sort(course: Path) -> Outcome {
  root = io.Folder.open_to_edit(course)
  _lock = root.lock()
  found = survey.take_survey(root)
  plans = plans_for(found)
  disk.file_work(root, found, plans)
  text = report.summary(plans, is_done: true) + "Wrote {sheet.path}.\n"
  Outcome { text, warnings: found.warnings }
}

fn doubts(course: Path) -> Outcome {
  claim never uses files except [files.read]

  found = survey.read_doubts(io.Folder.open_to_read(course))
  var text = report.list_to_fill_in(found)
  if Terminal.is_terminal(:output) { text = text.lines().map(row => report.line(row)).join("") }
  Outcome { text, lists_doubts: not found.is_empty() }
}

fn plans_for(found: Survey) -> List<Plan> {
  claim if succeeds {
    result.map(plan => plan.work) == work.assemble_all(found.course, found.holdings)
  }

  claim if succeeds {
    every plan in result { rules.keeps_rules(found.course, plan) }
  }

  claim if succeeds and found.record is some(earlier) {
    every plan in result { blockers.takes_out_only_filed(earlier, plan) }
  }

  claim last blockers.misplaced_copies returned paths
    and fails
      == (not paths.is_empty() or any one in work.assemble_all(found.course, found.holdings) {
        blockers.displaces_a_copy(found.course, one)
      })

  works = work.assemble_all(found.course, found.holdings)
  plans = works.map(one => filing.plan(one))

  // Without this step, the proofs take a long search.
  prove plans.size == works.size and every at, one in works { identical(plans[at].work, one) }

  blockers.confirm_plans(found.course, found.record, plans)
  prove every plan in plans { rules.keeps_rules(found.course, plan) } by {
    rules.plan_keeps_rules(found.course, plan)
  }

  plans
}

fn run(command: Command) -> u8 {
  outcome = match command {
    :preview(course) => preview(course.path())
    :sort(course) => sort(course.path())
    :doubts(course) => doubts(course.path())
  }

  io.with_stdout(add => add(outcome.text))
  complain(outcome.warnings)
  if outcome.warnings.is_empty() and not outcome.lists_doubts { 0 } else { 1 }
}

fn complain(problems: [Text]) {
  for problem in problems {
    io.print_error(report.line("homework: {problem}").trim_end())
  }
}

fn main() -> u8 {
  command = cli.read<Command>("homework") catch e { return cli.report(e) }
  run(command) catch failure {
    match failure {
      Refusal(refusal) => {
        complain(refusal.problems)
        2
      }
      io.Error(error) => {
        complain([error.unquoted()])
        3
      }
    }
  }
}
