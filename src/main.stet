// mboxmerge [--force] [--gmail] [--report FILE] --out FILE MBOX...
import cli
import io
import system
import ./checks { BadOutput, Output, Plan, WouldRemoveMerged }
import ./collapse { Fate }
import ./mailboxes { Survey }
import ./report
import ./source { BadInput, Input }

// Merges mbox files into one, collapses duplicates, and lists the dropped copies.
data Options {
  out: cli.File,      // the merged mbox file to write
  report: cli.File?,  // save the whole report as FILE, and print only what needs a look
  force: Bool,        // replace either FILE if it exists
  gmail: Bool,        // turn Gmail's labels into flags and keywords
  inputs: Files,      // the mbox files to merge, with the preferred copies first
}

type Files = List<cli.File> where it.size > 0

Options is cli.Cli {
  out as "-o --out FILE", report as "--report FILE", inputs as "MBOX"
}

const exit_refused: u8 = 2
const exit_not_saved: u8 = 3
const exit_report_lost: u8 = 101

data ReportLost { reason: Text }

// The only changes to any file are the two saves, and only the report and --help print.
claim never uses files except [files.read, io.save_with]
claim never uses io.save_with except [mailboxes.save_survivors, report.save]
claim never uses mailboxes.save_survivors except [run]
claim never uses report.save except [run]
claim never uses report.print except [run]
claim never uses Stdout except [report.print, cli.read, cli.report]

fn run(options: Options) {
  // Every file that's named is surveyed, in order, and Gmail's labels are merged just if asked for.
  claim before mailboxes.survey(_, merges_gmail) { merges_gmail == options.gmail }
  claim before mailboxes.survey(inputs, _) {
    inputs.size == options.inputs.size and every at, input in inputs {
      input.path == options.inputs[at].path() and input.name == options.inputs[at].text()
    }
  }

  // The merge goes to the file that's named, once that's been checked against every input.
  claim before mailboxes.save_survivors(plan, survey, _) {
    is_as_named(plan, options, survey) and checks.check_output(plan.merged, plan.inputs) returned _
  }

  // The file and the report go by the same fates, which were decided for all that was surveyed.
  claim before mailboxes.save_survivors(_, survey, fates) { was_decided(survey, fates) }
  claim before report.print(survey, fates, _) {
    was_decided(survey, fates) and mailboxes.save_survivors returned _
  }

  // A report is only saved after its merge, and to the file that's named.
  claim before report.save(file, plan, survey, fates) {
    was_decided(survey, fates)
      and mailboxes.save_survivors returned _
      and options.report is some(named)
      and file.path == named.path()
      and file.may_replace == options.force
      and is_as_named(plan, options, survey)
  }

  // Nothing is printed until the report that was asked for is saved, and only then is less printed.
  claim before report.print(_, _, is_saved) {
    is_saved == (options.report is not none) and if is_saved { report.save returned _ }
  }

  claim mailboxes.survey.calls.size <= 1 and collapse.collapse.calls.size <= 1
  claim if succeeds { report.print returned _ and report.print.calls.size == 1 }

  plan = Plan {
    inputs: options.inputs.map(file => Input { name: file.text(), path: file.path() }),
    merged: output_to(options.out, options.force),
    report: options.report.map(file => output_to(file, options.force)),
  }

  checks.at_start(plan)
  survey = mailboxes.survey(plan.inputs, options.gmail)
  fates = collapse.collapse(survey.messages)
  mailboxes.save_survivors(plan, survey, fates)
  if plan.report is some(file) {
    report.save(file, plan, survey, fates) catch failure {
      fail ReportLost {
        reason: match failure {
          BadInput(bad) => "{bad.reason}"
          BadOutput(bad) => "{bad.name}: {bad.refusal.message}"
          WouldRemoveMerged(removal) => removal.reason
          io.Error(error) => "{error.reason}"
        },
      }
    }
  }

  report.print(survey, fates, is_saved: plan.report is not none) catch e {
    fail ReportLost { reason: "{e.reason}" }
  }

  report.print_warnings(survey)
}

fn output_to(file: cli.File, may_replace: Bool) -> Output {
  Output { name: file.text(), path: file.path(), may_replace }
}

// Whether the plan has the merged file that was named, and the inputs that were surveyed.
spec fn is_as_named(plan: Plan, options: Options, survey: Survey) -> Bool {
  plan.merged.path == options.out.path()
    and plan.merged.may_replace == options.force
    and plan.inputs == survey.mailboxes.map(mailbox => mailbox.input)
}

spec fn was_decided(survey: Survey, fates: [Fate]) -> Bool {
  (any mailboxes.survey(_, _) returned found { identical(found, survey) })
    and any collapse.collapse(messages) returned decided {
      identical(messages, survey.messages) and identical(decided, fates)
    }
}

fn main() -> u8 {
  // There's one merge, of what the command line names.
  claim before run(options) {
    not run called and any cli.read<Options> returned given { identical(given, options) }
  }

  // A merge that failed never exits with 0.
  claim if result == 0 { run never failed }

  system.private_file_modes()  // The merged file is mail, which other users shouldn't read.
  options = cli.read<Options>(report.program_name) catch e { return cli.report(e) }
  run(options) catch failure {
    return match failure {
      BadInput(bad) => report.print_error(exit_refused, "{bad.name}: {bad.reason}")
      BadOutput(bad) => report.print_error(exit_refused, "{bad.name}: {bad.refusal.message}")
      io.Error(error) => report.print_error(exit_not_saved, "can't save {error.unquoted()}")
      ReportLost(lost) => {
        report.print_error(
          exit_report_lost,
          "the merge is saved, but not all its report: {lost.reason}",
        )
      }
    }
  }

  0
}
