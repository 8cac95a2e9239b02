// mboxmerge [--force] --out FILE MBOX...
import cli
import io
import system
import ./collapse
import ./mailboxes { BadOutput, Output }
import ./report
import ./source { BadInput, Input }

// Merges mbox files into one, collapses duplicates, and lists the dropped copies.
data Options {
  out: cli.File,  // the merged mbox file to write
  force: Bool,    // replace FILE if it exists
  inputs: Files,  // the mbox files to merge, with the preferred copies first
}

type Files = List<cli.File> where it.size > 0

Options is cli.Cli { out as "-o --out FILE", inputs as "MBOX" }

const exit_refused: u8 = 2
const exit_not_saved: u8 = 3
const exit_report_lost: u8 = 101

data ReportLost { reason: Text }

fn run(options: Options) {
  inputs = options.inputs.map(file => Input { name: file.text(), path: file.path() })
  output = Output { path: options.out.path(), may_replace: options.force }
  mailboxes.check_output(output, inputs)

  survey = mailboxes.survey(inputs)
  fates = collapse.collapse(survey.messages)
  mailboxes.save_survivors(output, survey, fates)
  report.print(survey, fates) catch e { fail ReportLost { reason: "{e.reason}" } }
}

fn report_error(exit_code: u8, message: Str) -> u8 {
  io.report(exit_code, "mboxmerge: {system.unquoted_line(message)}")
}

fn main() -> u8 {
  system.private_file_modes()  // The merged file is mail, which other users shouldn't read.
  options = cli.read<Options>("mboxmerge") catch e { return cli.report(e) }
  run(options) catch failure {
    return match failure {
      BadInput(bad) => report_error(exit_refused, "{bad.name}: {bad.reason}")
      BadOutput(bad) => report_error(exit_refused, "{options.out.text()}: {bad.message}")
      io.Error(error) => report_error(exit_not_saved, "can't save {error.unquoted()}")
      ReportLost(lost) => {
        report_error(exit_report_lost, "the merge is saved, but not all its report: {lost.reason}")
      }
    }
  }

  0
}
