// homework preview COURSE
import cli
import io
import ./filing
import ./report
import ./survey
import ./tables { Refusal }
import ./work

// Sorts student uploads into marking folders, and says whose work is complete, late or missing.
// COURSE is a folder with roster.csv, assignments.csv, uploads.csv and uploads/.
type Command =
  | preview(course: cli.File)  // show which uploads count, and change nothing

Command is cli.Cli

// What a run has to tell the teacher.
data Outcome { text: Text, warnings: List<Text> }

fn preview(course: Path) -> Outcome {
  claim never uses files except [files.read]

  root = io.Folder.open_to_read(course)
  found = survey.take_survey(root)
  plans = work.assemble_all(found.course, found.holdings).map(each => filing.plan(each))
  text = report.details(plans) + "\n" + report.summary(plans, is_done: false)
  Outcome { text, warnings: found.warnings }
}

fn run(command: Command) -> u8 {
  outcome = match command {
    :preview(course) => preview(course.path())
  }

  io.with_stdout(add => add(outcome.text))
  complain(outcome.warnings)
  if outcome.warnings.is_empty() { 0 } else { 1 }
}

fn complain(problems: [Text]) {
  for problem in problems {
    io.print_error(report.line("homework: {problem}").trim_end())
  }
}

fn main() -> u8 {
  command = cli.read<Command>("homework") catch e { return cli.report(e) }
  run(command) catch failure {
    match failure {
      Refusal(refusal) => {
        complain(refusal.problems)
        2
      }
      io.Error(error) => {
        complain([error.unquoted()])
        3
      }
    }
  }
}
