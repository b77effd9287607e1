// Prints a recheck, by comparing what each entry recorded with what it does now.

import ./faults { Fault }
import ./quoting { legible }
import ./regressions { Change }
import ./runs { Run }
import ./suites { Entry }
import ./verdicts { Rechecked, Verdict }

// What the entries in one group have in common.
data Heading { verdict: Verdict, faults: List<Fault>, blamed: List<Text> }

Heading is Shown {
  fn text(self) -> Text {
    trouble = if @faults.is_empty() { "" } else { " ({Change.faulty(@faults).in_words()})" }
    "{@verdict}{trouble}, blaming {@blamed.join(" and ")}"
  }
}

// Shows each group of entries that didn't pass by its shortest, and then counts the verdicts.
internal fn of_suite(entries: [Rechecked]) -> Text {
  var groups = Map<Heading, List<Size>>()
  for at, rechecked in entries {
    verdict = rechecked.verdict()
    if verdict is :passed { continue }

    heading = Heading { verdict, faults: rechecked.faults(), blamed: rechecked.blamed() }
    groups.get_or_insert(heading, []).push(at)
  }

  var lines = List<Text>()
  for heading, members in groups {
    shortest =
      members.min_by(at => entries[at].entry.recipe().steps.size) else panic("a group has an entry")
    steps = of_entry(entries[shortest]).replace("\n", "\n  ")
    lines.push("{members.size} {heading}:\n  {steps}")
  }

  lines.push(verdict_counts(entries))
  lines.join("\n")
}

fn verdict_counts(entries: [Rechecked]) -> Text {
  if entries.is_empty() { return "0 passed" }

  verdicts = entries.map(rechecked => rechecked.verdict())
  var counts = List<Text>()
  for verdict in reverse Verdict.all {
    count = verdicts.count(other => other == verdict)
    if count > 0 { counts.push("{count} {verdict}") }
  }

  counts.join(", ")
}

// Lists the steps with their old and new results. A flaky entry is listed for each of its runs.
internal fn of_entry(rechecked: Rechecked) -> Text {
  entry = rechecked.entry
  if not rechecked.runs.is_empty() {
    listings = rechecked.runs.map(rerun => listing(entry, at => step_in(rerun, at)))
    return listings.join("\nand in a later run:\n")
  }

  var text = listing(entry, at => if rechecked.lacks.has(:step(at)) { :outdated } else { none })
  if rechecked.lacks.has(:check) { text += "\nthe interface no longer lists that check" }
  text
}

// What a step did in a run, or none if the run didn't get that far.
fn step_in(run: Run, at: Size) -> Change? {
  if run.results.get(at) is some(text) { return :returned(text) }
  if at > run.results.size { return none }

  match run.ending {
    :passed => none
    :rejected => :rejected
    :faulty(faults) => :faulty(faults)
  }
}

fn listing(entry: Entry, now_at: fn(Size) -> Change?) -> Text {
  recorded = entry.recorded()
  var lines = List<Text>()
  for at, step in entry.recipe().steps {
    before = step_in(recorded, at) else panic("an entry records each of its steps")
    lines.push("v{at} = {step}  // {comparison(before, now_at(at))}")
  }

  lines.join("\n")
}

fn comparison(before: Change, now: Change?) -> Text {
  if now == before {
    return if before is :returned(text) { legible(text) } else { "{before.in_words()}, as before" }
  }

  past = match before {
    :returned(text) => "returned {legible(text)}"
    :rejected => "was rejected"
    :faulty(_) | :outdated => "had a fault ({before.in_words()})"
  }

  present = if now is some(change) { change.in_words() } else { "isn't run" }
  "{past}, and now {present}"
}
