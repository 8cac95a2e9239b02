// All that the program tells its user: the report of which copies were dropped and where each one
// went, and then any warnings, or else an error.
import io
import printf
import system
import ./checks { Output, Plan }
import ./collapse { Fate, Identity, survivor_count }
import ./mailboxes { Survey, start_of }
import ./tally { Tally }

pub const program_name = "mboxmerge"

// How each warning and error starts.
const prefix = "{program_name}: "

// A message's mailbox, by its index, and its number there, which starts at 1.
data Place { mailbox: Size, number: Size }

// `at` is the dropped copy's position among all the input messages.
data Duplicate { at: Size, place: Place, survivor: Place, output_number: Size, is_different: Bool }

// A report's parts, in order. Each listed copy is only put into words as it's written.
data Report { listed: List<Duplicate>, counts: Text, totals: Text }

fn whole_report(survey: Survey, fates: [Fate]) -> Report {
  require fates.size == survey.messages.size

  dropped = duplicates(survey, fates)
  Report { counts: counts(survey, fates), totals: totals(fates.size, dropped), listed: dropped }
}

// Prints a line for each dropped copy, in the order of the input, and then the totals. If Gmail's
// labels were merged, the survivors' keywords and flags are counted in between. If the whole report
// has been saved, only the copies with a different body are listed.
pub fn print(survey: Survey, fates: [Fate], is_saved: Bool) {
  require fates.size == survey.messages.size

  claim if succeeds {
    any duplicates(surveyed, decided) returned dropped {
      spec listed = if is_saved { dropped.filter(it => it.is_different) } else { dropped }
      identical(surveyed, survey)
        and identical(decided, fates)
        and io.printed()
          == listing(survey, listed) + counts(survey, fates) + totals(fates.size, dropped)
    }
  }

  // A dropped copy whose body differs from its survivor's is never left out.
  claim before print_lines(_, report) {
    every at, fate in fates {
      if fate is :merged_into(first)
          and first < fates.size
          and survey.messages[at].fingerprint != survey.messages[first].fingerprint {
        any duplicate in report.listed { duplicate.at == at and duplicate.is_different }
      }
    }
  }

  var report = whole_report(survey, fates)
  if is_saved { report.listed.retain(duplicate => duplicate.is_different) }
  print_lines(survey, report)
}

fn print_lines(survey: Survey, report: Report) {
  claim if succeeds {
    io.printed() == listing(survey, report.listed) + report.counts + report.totals
  }

  io.with_stdout(add => write_lines(survey, report, add))
}

// Saves the whole report, or else leaves `file` as it was.
pub fn save(file: Output, plan: Plan, survey: Survey, fates: [Fate]) {
  require fates.size == survey.messages.size

  claim before io.save_with(path, _, _) {
    path == file.path
      and checks.check_leftovers(file, plan.inputs) returned _
      and checks.check_merged_is_no_leftover(file, plan.merged) returned _
  }

  // It's written once, from just what `print` prints when there's no saved report.
  claim before write_lines(described, report, _) {
    not write_lines called and any duplicates(surveyed, decided) returned dropped {
      identical(surveyed, survey)
        and identical(decided, fates)
        and identical(described, survey)
        and report.listed == dropped
        and report.counts == counts(survey, fates)
        and report.totals == totals(fates.size, dropped)
    }
  }

  claim if succeeds { write_lines returned _ and io.save_with returned _ }

  report = whole_report(survey, fates)
  checks.before_writing_report(file, plan)
  io.save_with(file.path, add => {
    // The file is only replaced if this closure succeeds, and so only after its check.
    claim if succeeds { checks.before_keeping_report(file, plan) returned _ }

    write_lines(survey, report, add)
    checks.before_keeping_report(file, plan)
  })
}

fn write_lines(survey: Survey, report: Report, add: fn([u8]) fails io.Error) {
  // Each line is written once, in order, and nothing else is.
  claim before write_text(text, _) {
    spec at = write_text.calls.size
    if at < report.listed.size {
      text == line(survey, report.listed[at]).bytes
    } else {
      text == if at == report.listed.size { report.counts.bytes } else { report.totals.bytes }
    }
  }

  claim if succeeds {
    write_text.calls.size == report.listed.size + 2 and write_text never failed
  }

  for at, duplicate in report.listed {
    invariant write_text.calls.size == at and write_text never failed

    write_text(line(survey, duplicate), add)
  }

  write_text(report.counts, add)
  write_text(report.totals, add)
}

// Every write has to go through here, since a claim can't name the calls of `add`.
fn write_text(text: [u8], add: fn([u8]) fails io.Error) { add(text) }

spec fn listing(survey: Survey, dropped: [Duplicate]) -> [u8] {
  dropped.flat_map(duplicate => line(survey, duplicate).bytes)
}

fn duplicates(survey: Survey, fates: [Fate]) -> List<Duplicate> {
  require fates.size == survey.messages.size

  // Each dropped copy is listed once, in order, and no survivor is.
  claim result.map(it => Int(it.at))
    == range_list(0, fates.size).filter(at => fates[at] is :merged_into(_))
  claim result.size == fates.size - survivor_count(fates)

  // It's listed with its own place, its survivor's, and that survivor's number in the merged file.
  // It's marked just when its body's fingerprint isn't its survivor's.
  claim every duplicate in result { is_right(survey, fates, duplicate) }

  places = places_of(survey)
  var dropped = List<Duplicate>(), output_numbers = List<Size>(), written: Size = 0
  for at, fate in fates {
    // Just the dropped copies so far are listed, in order.
    invariant dropped.map(it => Int(it.at))
      == range_list(0, at).filter(done => fates[done] is :merged_into(_))
    invariant written == survivor_count(fates[..at]) and dropped.size == at - written
    invariant output_numbers.size == at
    invariant every done, number in output_numbers { number == survivor_count(fates[..=done]) }

    match fate {
      :survives(_) => written += 1
      :merged_into(first) => dropped.push(Duplicate {
        at,
        place: places[at],
        survivor: places[first],
        output_number: output_numbers[first],
        is_different: survey.messages[at].fingerprint != survey.messages[first].fingerprint,
      })
    }

    output_numbers.push(written)
  }

  dropped
}

spec fn is_right(survey: Survey, fates: [Fate], duplicate: Duplicate) -> Bool {
  fates.get(duplicate.at) is some(:merged_into(first))
    and first < fates.size
    and is_place_of(survey, duplicate.place, duplicate.at)
    and is_place_of(survey, duplicate.survivor, first)
    and duplicate.output_number == survivor_count(fates[..=first])
    and duplicate.is_different
      == (survey.messages[duplicate.at].fingerprint != survey.messages[first].fingerprint)
}

spec fn is_place_of(survey: Survey, place: Place, at: Int) -> Bool {
  survey.mailboxes.get(place.mailbox) is some(mailbox)
    and mailbox.start <= at < mailbox.end
    and place.number == at - mailbox.start + 1
}

fn places_of(survey: Survey) -> List<Place> {
  claim result.size == survey.messages.size
  claim every at, place in result { is_place_of(survey, place, at) }

  var places = List<Place>()
  for index, mailbox in survey.mailboxes {
    for at in mailbox.start..mailbox.end {
      invariant places.size == at

      places.push(Place { mailbox: index, number: at - mailbox.start + 1 })
    }
  }

  places
}

fn line(survey: Survey, duplicate: Duplicate) -> Text {
  survivor = "{describe(survey, duplicate.survivor)} (output #{duplicate.output_number})"
  why = reason(survey.messages[duplicate.at].identity)
  warning = if duplicate.is_different { ", different body" } else { "" }
  "{describe(survey, duplicate.place)} merged into {survivor}: {why}{warning}\n"
}

fn describe(survey: Survey, place: Place) -> Text {
  "{printf.replace_control_chars(survey.mailboxes[place.mailbox].input.name)} #{place.number}"
}

fn reason(identity: Identity) -> Text {
  match identity {
    :message_id(id) => "same Message-ID <{printf.replace_control_chars(id.utf8_lossy())}>"
    :body(_) => "same body"
  }
}

fn counts(survey: Survey, fates: [Fate]) -> Text {
  if survey.merges_gmail { tally_lines(tally.of_survivors(fates)) } else { "" }
}

fn tally_lines(counted: Tally) -> Text {
  var text = ""
  for (keyword, count) in counted.keywords {
    text.add("keyword {printf.replace_control_chars(keyword)}: {count}\n")
  }

  text.add("flags: {counted.seen} seen, {counted.flagged} flagged, ")
  text.add("{counted.draft} draft, {counted.deleted} deleted\n")
  text
}

fn totals(read_count: Size, dropped: [Duplicate]) -> Text {
  different = dropped.count(duplicate => duplicate.is_different)
  warning = if different > 0 { " ({different} with a different body)" } else { "" }
  "{read_count} read, {read_count - dropped.size} written, {dropped.size} dropped{warning}\n"
}

// Warns of each copy, written or dropped, whose Content-Length may hide another message, and then
// of any labels that weren't merged.
pub fn print_warnings(survey: Survey) {
  for at, place in places_of(survey) {
    if survey.messages[at].may_hide_another {
      warn("{describe(survey, place)}: its Content-Length may hide another message")
    }
  }

  if survey.merges_gmail { return }
  count = survey.messages.count(message => message.has_gmail_field)
  if count > 0 {
    warn("Gmail labels on {count} of the messages were not merged (--gmail merges them)")
  }
}

fn warn(message: Str) { io.print_error(prefix + message) }

// Returns `exit_code`.
pub fn print_error(exit_code: u8, message: Str) -> u8 {
  io.report(exit_code, "{system.unquoted_line(prefix)}{system.unquoted_line(message)}")
}
