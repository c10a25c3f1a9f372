// Words the verdicts as tables.
import unicode
import ./receiver { Fault, Outcome }
import ./study { Study }
import ./verdict { Verdict, is_receiver }

// Light that has faded to nothing has no level in decibels, and light with no noise has no OSNR.
fn decibels(value: F64) -> Text {
  if value.is_finite() { value.round_to(2).to_fixed(2) } else { "-" }
}

fn describe_fault(study: Study, outcome: Outcome) -> Text {
  fault = outcome.fault() else panic("only an outcome with a fault is described")
  what = match fault {
    :too_bright => "rises to {decibels(outcome.highest)} dBm"
    :too_dim => "falls to {decibels(outcome.lowest)} dBm"
    :too_noisy => "has an OSNR of {decibels(outcome.lowest_osnr_db)} dB"
    :unsettled => "doesn't settle"
  }

  channel = study.link.channels[outcome.channel].name
  "{channel} {what} at node {outcome.node} in \"{study.events[outcome.event].name}\""
}

// Lists rising numbers, with each run as a range, as in "1-3, 7".
fn ranges(numbers: [Int]) -> Text {
  var parts = List<Text>(), first = 0
  for i, number in numbers {
    if numbers.get(i + 1) == number + 1 { continue }
    parts.push(if first == i { "{number}" } else { "{numbers[first]}-{number}" })
    first = i + 1
  }

  parts.join(", ")
}

expect ranges([1, 2, 3, 7, 9, 10]) == "1-3, 7, 9-10"

fn chain_row(study: Study, verdict: Verdict) -> List<Text> {
  longest = verdict.longest_chain()
  is_whole = longest == verdict.span_count
  limit = if is_whole {
    "-"
  } else {
    describe_fault(study, verdict.worst_fault(longest + 1) else panic("no longer chain passes"))
  }

  [
    verdict.setting.name,
    if is_whole { "pass" } else { "FAIL" },
    "{longest} of {verdict.span_count}",
    limit,
  ]
}

// This is empty if the chain has a survivor.
fn no_survivor_note(verdict: Verdict, length: Int) -> Text {
  if verdict.has_survivor(length) { return "" }
  chain = length.with_noun("span", "spans")
  "Note: {verdict.setting.name} has no survivor to protect on {chain}.\n"
}

// A line for each setting, with the longest chain that it protects.
pub fn chains(study: Study, verdicts: [Verdict]) -> Text {
  var rows: List<List<Text>> = [["setting", "whole link", "longest chain", "with one more span"]]
  for verdict in verdicts { rows.push(chain_row(study, verdict)) }

  var text = unicode.format_table(rows, [:left, :left, :right, :left])
  for verdict in verdicts {
    longest = verdict.longest_chain()
    lengths = List.filled_by(longest, k => k + 1)
    gaps = lengths.filter(length => not verdict.protects(length))
    if not gaps.is_empty() {
      text.add("Note: {verdict.setting.name} fails on shorter chains, of length {ranges(gaps)}.\n")
    }

    if longest > 0 { text.add(no_survivor_note(verdict, longest)) }
  }

  text
}

table fault_label(fault: Fault) -> Str {
  :too_bright => "TOO BRIGHT"
  :too_dim    => "TOO DIM"
  :too_noisy  => "TOO NOISY"
  :unsettled  => "UNSETTLED"
}

fn settling(outcome: Outcome) -> Text {
  if outcome.settling_us is some(time) { time.ceil().to_fixed(0) } else { "not yet" }
}

// The columns of a table of receivers.
table Column | heading: Str | unit: Str | align: unicode.Align {
  receiver   | "receiver"   | ""        | :left
  node       | "node"       | ""        | :right
  window     | "window"     | "dBm"     | :right
  before     | "before"     | "dBm"     | :right
  overshoot  | "overshoot"  | "dB"      | :right
  undershoot | "undershoot" | "dB"      | :right
  after      | "after"      | "dBm"     | :right
  osnr       | "OSNR"       | "dB"      | :right
  settling   | "settling"   | "µs"      | :right
  result     | "result"     | ""        | :left
}

fn result_label(outcome: Outcome) -> Str {
  match outcome.fate {
    :survives => if outcome.fault() is some(fault) { fault_label(fault) } else { "ok" }
    :added => "added"
    :lost => "lost"
    :dark => "dark"
  }
}

// A figure that means nothing for this receiver's fate is shown as "-".
fn cell(study: Study, outcome: Outcome, column: Column) -> Text {
  match (column, outcome.fate) {
    (:receiver, _) => study.link.channels[outcome.channel].name
    (:node, _) => "{outcome.node}"
    (:window, _) => "{decibels(outcome.window.min_dbm)} to {decibels(outcome.window.max_dbm)}"
    (:before, :survives | :lost) => decibels(outcome.before)
    (:overshoot, :survives | :added) => decibels(outcome.overshoot_db())
    (:undershoot, :survives) => decibels(outcome.undershoot_db())
    (:after, :survives | :added) => decibels(outcome.after)
    (:osnr, :survives) => decibels(outcome.lowest_osnr_db)
    (:osnr, :added) => decibels(outcome.after_osnr_db)
    (:settling, :survives | :added) => settling(outcome)
    (:result, _) => result_label(outcome)
    else => "-"
  }
}

fn receiver_table(study: Study, outcomes: [Outcome]) -> Text {
  columns = Column.all.filter(column => column is not :osnr or study.link.noise is not none)
  var rows: List<List<Text>> = [
    columns.map(column => "{column.heading}"),
    columns.map(column => "{column.unit}"),
  ]

  for outcome in outcomes.sorted_by(each => each.channel) {
    rows.push(columns.map(column => cell(study, outcome, column)))
  }

  unicode.format_table(rows, columns.map(column => column.align))
}

// What `receivers` shows, by position in the study's lists. A field that's none leaves nothing out.
pub data Selection { event: Int?, channels: List<Int>? }

fn Selection.has_event(self, position: Int) -> Bool { @event is none or @event == position }

fn Selection.has_channel(self, id: Int) -> Bool {
  if @channels is some(ids) { ids.has(id) } else { true }
}

// The outcomes that have a row in this event's table.
fn shown_outcomes(
  verdict: Verdict,
  length: Int,
  event: Int,
  selection: Selection,
) -> List<Outcome> {
  // No outcome is altered or made up, and none is of a channel that wasn't selected.
  claim every shown in result {
    shown.event == event
      and shown.node == min(shown.exit, length)
      and (if selection.channels is some(ids) { ids.has(shown.channel) })
      and any outcome in verdict.outcomes { identical(outcome, shown) }
  }

  // No selected channel's receiver is hidden, whatever its fate.
  claim every outcome in verdict.outcomes {
    is_selected = if selection.channels is some(ids) { ids.has(outcome.channel) }
    if is_selected and outcome.event == event and outcome.node == min(outcome.exit, length) {
      any shown in result { identical(shown, outcome) }
    }
  }

  verdict.outcomes.filter(each => {
    each.event == event and is_receiver(each, length) and selection.has_channel(each.channel)
  })
}

// A table of a chain's receivers for each selected event, and then the setting's verdict, which
// doesn't depend on the selection.
pub fn receivers(study: Study, verdict: Verdict, length: Int, selection: Selection) -> Text {
  name = verdict.setting.name
  var text = ""
  for position, event in study.events {
    if not selection.has_event(position) { continue }
    outcomes = shown_outcomes(verdict, length, position, selection)
    text.add("Setting {name}, event \"{event.name}\"\n{receiver_table(study, outcomes)}\n")
  }

  chain = length.with_noun("span", "spans")
  text + match verdict.worst_fault(length) {
    none => "Setting {name} passes on {chain}.\n{no_survivor_note(verdict, length)}"
    some(outcome) => "Setting {name} FAILS on {chain}: {describe_fault(study, outcome)}.\n"
  }
}
