// All that's checked before a file is saved. The pub functions are the five times at which a merge
// checks, in order. A save removes its hidden leftovers as it begins, and replaces its file as it
// ends, so each save has a check just before it writes, and another just before it's kept.
import io
import ./leftovers
import ./separators
import ./source { BadInput, Input, unreadable }

// The files that the command line names.
pub data Plan { inputs: List<Input>, merged: Output, report: Output? }

pub data Output { name: Text, path: Path, may_replace: Bool }

pub data BadOutput { name: Text, refusal: Refusal }

pub table Refusal | message: Str {
  is_input        | "is one of the inputs"
  is_merged       | "is also the merged file"
  exists          | "already exists (--force replaces it)"
  is_mailbox      | "looks like a mailbox"
  may_be_mailbox  | "can't be read, and may be a mailbox"
}

pub data WouldRemoveMerged { reason: Text }

// Refuses all that it can before any input is read.
pub fn at_start(plan: Plan) {
  check_output(plan.merged, plan.inputs)
  if plan.report is some(report) { check_report(report, plan) }
  check_leftovers(plan.merged, plan.inputs)
}

pub fn before_writing_merged(plan: Plan) { check_leftovers(plan.merged, plan.inputs) }

// A large merge takes minutes, and either name may have been taken meanwhile.
pub fn before_keeping_merged(plan: Plan) {
  if plan.report is some(report) { check_report(report, plan) }
  check_output(plan.merged, plan.inputs)
}

// The merged file is saved by now, so it has to be kept as safe as the inputs are.
pub fn before_writing_report(report: Output, plan: Plan) {
  check_leftovers(report, plan.inputs)
  check_merged_is_no_leftover(report, plan.merged)
}

// Only now that the merged file is saved does a link to it lead anywhere.
pub fn before_keeping_report(report: Output, plan: Plan) {
  claim if succeeds {
    io.is_same_file(report.path, plan.merged.path) returned false
      and check_output(report, plan.inputs) returned _
  }

  // No report replaces a mailbox.
  claim if succeeds {
    io.exists(report.path) returned false or looks_like_mailbox(report.path) returned false
  }

  if io.is_same_file(report.path, plan.merged.path) { fail refused(report, :is_merged) }
  check_output(report, plan.inputs)
  if report.may_replace { check_not_mailbox(report) }
}

// An output that exists may be someone's mailbox, as in `mboxmerge -o *.mbox`.
fn check_output(output: Output, inputs: [Input]) {
  // Either there's no such file, or it may be replaced and is none of the inputs.
  claim if succeeds {
    io.exists(output.path) returned false
      or (output.may_replace
        and every input in inputs { io.is_same_file(input.path, output.path) returned false })
  }

  if not io.exists(output.path) { return }
  for input in inputs {
    is_input = io.is_same_file(input.path, output.path) catch e { fail unreadable(input, e) }
    if is_input { fail refused(output, :is_input) }
  }

  if not output.may_replace { fail refused(output, :exists) }
}

// Refuses the report's file as it would the merged one, if the two are the same, or if it's a
// mailbox. A name that can't be looked up is left for the report's own save to fail on, since that
// doesn't stop a merge.
fn check_report(report: Output, plan: Plan) {
  // Neither file has to exist yet, so it's their places that are compared.
  is_merged = (io.is_within(report.path, plan.merged.path)
      and io.is_within(plan.merged.path, report.path)) catch _ {
    false
  }

  if is_merged { fail refused(report, :is_merged) }

  check_output(report, plan.inputs) catch e {
    match e {
      BadOutput(bad) => fail bad
      // It exists, but couldn't be compared with an input.
      BadInput(_) => if not report.may_replace { fail refused(report, :exists) }
      io.Error(_) => return
    }
  }

  if report.may_replace { check_not_mailbox(report) }
  check_leftovers(report, plan.inputs) catch io.Error(_) {}
}

// If FILE was forgotten, as in `--force --report *.mbox`, the report is named after a mailbox.
fn check_not_mailbox(report: Output) {
  is_mailbox = looks_like_mailbox(report.path) catch _ { fail refused(report, :may_be_mailbox) }

  if is_mailbox { fail refused(report, :is_mailbox) }
}

// Whether this is a regular file whose first line that isn't blank starts with "From ". An indented
// separator counts too, since such a file can be merged.
fn looks_like_mailbox(path: Path) -> Bool {
  // A loop of links is invalid, and leads to no file.
  stat = io.stat(path) catch io.Error { reason: :invalid, .. } { none }
  if stat?.kind != :file { return false }

  var file = io.reader(path), is_indented = false
  while file.fill(1) > 0 and file.buffered()[0].is_space() {
    is_indented = file.buffered()[0] is not '\r' | '\n'
    file.skip(1)
  }

  _ = file.fill("From ".size)
  if not file.buffered().starts_with("From ") { return false }
  not is_indented or separators.starts_with_usual(file.read_line() else [])
}

// Refuses an input that saving `output` would remove, as what a stopped save left behind.
fn check_leftovers(output: Output, inputs: [Input]) {
  claim if succeeds {
    any leftovers.of_save(path) returned found {
      path == output.path and every leftover in found {
        every input in inputs { io.is_same_file(input.path, leftover) returned false }
      }
    }
  }

  found = leftovers.of_save(output.path) catch e { fail io.error(output.path, e.reason) }
  for done, leftover in found {
    invariant every earlier in found[..done] {
      every input in inputs { io.is_same_file(input.path, earlier) returned false }
    }

    for input in inputs {
      is_input = io.is_same_file(input.path, leftover) catch e { fail unreadable(input, e) }
      if is_input {
        fail BadInput { name: input.name, reason: would_remove(output, leftover) }
      }
    }
  }
}

fn check_merged_is_no_leftover(report: Output, merged: Output) {
  claim if succeeds {
    any leftovers.of_save(path) returned found {
      path == report.path
        and every leftover in found { io.is_same_file(merged.path, leftover) returned false }
    }
  }

  found = leftovers.of_save(report.path)
  for done, leftover in found {
    invariant every earlier in found[..done] {
      io.is_same_file(merged.path, earlier) returned false
    }

    if io.is_same_file(merged.path, leftover) {
      fail WouldRemoveMerged { reason: would_remove(report, leftover) }
    }
  }
}

fn would_remove(output: Output, leftover: Path) -> Text {
  name = leftover.name() else panic("a hidden file has a name")
  "saving {output.name} would remove {name} (rename it first)"
}

fn refused(output: Output, refusal: Refusal) -> BadOutput {
  BadOutput { name: output.name, refusal }
}
