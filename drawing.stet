// Draws a report as text, with a lane for each replica and a row for each step.

import json
import unicode
import ./finding { Finding }
import ./history { Step }
import ./timeline { Event, Replica, Source, Timeline }

internal fn draw<Edit: Shown, View: Shown>(finding: Finding<Edit, View>) -> Text {
  steps = finding.history.steps
  var parts: List<Text> = [heading(finding).join("\n")]
  if not steps.is_empty() {
    parts.push(step_table(finding.timeline, steps, finding.shown, finding.lanes().sorted()))
    parts.push(concurrent_updates(finding.timeline, steps, finding.concurrent()))
  }

  parts.join("\n\n")
}

// Returns the lines that say who is wrong, and how.
fn heading<Edit, View: Shown>(finding: Finding<Edit, View>) -> List<Text> {
  match finding.flaw {
    :disagreement(found) => {
      left = replica_name(found.left)
      right = replica_name(found.right)
      [
        "{left} and {right} have {held(finding, "the same")}, but disagree.",
        "  {left} shows {one_line("{found.left_view}")}",
        "  {right} shows {one_line("{found.right_view}")}",
      ]
    }
    :rejection(found) => {
      replica = replica_name(found.replica)
      has = "{replica} has {held(finding, "these")}"
      shows = "  {replica} shows {one_line("{found.view}")}"
      match found.reason {
        :should_show(expected) => [
          "{has}, and shows the wrong thing.",
          shows,
          "  {replica} should show {one_line("{expected}")}",
        ]
        :breaks(name) => ["{has}, and breaks the rule {quote(name)}.", shows]
      }
    }
  }
}

// Names the reported updates, as in "these updates (A1, B1)".
fn held<Edit, View>(finding: Finding<Edit, View>, which: Str) -> Text {
  names = finding.updates().map(update => update_name(finding.timeline, update))
  if names.is_empty() { "no updates yet" } else { "{which} updates ({names.join(", ")})" }
}

fn step_table<Edit: Shown, View: Shown>(
  timeline: Timeline,
  steps: [Step<Edit>],
  shown: [View],
  lanes: [Replica],
) -> Text {
  names = lanes.map(replica => replica_name(replica).pad_end(lane_width - 1)).join(" ")
  var rows: List<List<Text>> = [["step", names.trim_end(), "", "then shows"]]
  for at, step in steps {
    action = match step {
      :makes(_, change) => "makes {update_name(timeline, at)}: {one_line("{change}")}"
      :receives(_, source) => arrival(timeline, at, :step(source))
      :receives_first_state(_, sender) => arrival(timeline, at, :first_state(sender))
    }

    event = timeline.events[at]
    rows.push([
      "{at}",
      lane_row(timeline, lanes, event),
      "{replica_name(event.replica)} {action}",
      one_line("{shown[at]}"),
    ])
  }

  unicode.format_table(rows, [:right]).trim_end()
}

const lane_width = 4

// Draws an edit as `*`, and an arrival as an arrow from its sender's lane, as in `+-->o`. An echo
// has no arrow.
fn lane_row(timeline: Timeline, lanes: [Replica], event: Event) -> Text {
  var row = lanes.map(_ => "|").join(" ".repeat(lane_width - 1)).into_bytes()
  to = column(lanes, event.replica)
  if timeline.is_echo(event) {
    row[to] = 'o'
  } else if event.source is some(source) {
    from = column(lanes, timeline.sender(source))
    for at in min(from, to)..max(from, to) { row[at] = '-' }
    if from < to { row[to - 1] = '>' } else { row[to + 1] = '<' }
    row[from] = '+'
    row[to] = 'o'
  } else {
    row[to] = '*'
  }

  row.utf8_lossy()
}

fn column(lanes: [Replica], replica: Replica) -> Int {
  lane_width * (lanes.find(replica) else panic("every replica that takes part has a lane"))
}

// Says what the step `at` receives, and whether it has arrived before.
fn arrival(timeline: Timeline, at: Size, source: Source) -> Text {
  event = timeline.events[at]
  is_echo = timeline.is_echo(event)
  whose: Text = if is_echo { "its own" } else { "{replica_name(timeline.sender(source))}'s" }
  message = match source {
    :step(sent) if timeline.payload is :updates =>
      "receives {if is_echo { "its own " } else { "" }}{update_name(timeline, sent)}"
    :step(sent) => "merges {whose} state from step {sent}"
    :first_state(_) => "merges {whose} first state"
  }

  if timeline.events[..at].has(event) { "{message} again" } else { message }
}

fn concurrent_updates<Edit: Shown>(
  timeline: Timeline,
  steps: [Step<Edit>],
  pairs: [(Size, Size)],
) -> Text {
  if pairs.is_empty() { return "No concurrent updates are involved." }

  // An update may be in thousands of pairs, so it's only worded once.
  operations = List.filled_by(steps.size, at => {
    :makes(_, change) = steps[at] else return ""
    "{update_name(timeline, at)} ({one_line("{change}")})"
  })

  var lines = List<Text>()
  for group in pairs.chunks_by(pair => pair.0) {
    others = group.map(pair => operations[pair.1]).join(", ")
    lines.push("{operations[group[0].0]} is concurrent with {others}.")
  }

  lines.join("\n")
}

// Names replicas as a spreadsheet names columns: A to Z, and then AA.
fn replica_name(replica: Replica) -> Text {
  var name = "", rest: Int = replica
  while rest >= 0 {
    decreases rest + 1

    name = "{Char(u8(Int('A') + rest % 26))}{name}"
    rest = rest / 26 - 1
  }

  name
}

// B2 is the second update that B made.
fn update_name(timeline: Timeline, update: Size) -> Text {
  event = timeline.events[update]
  "{replica_name(event.replica)}{timeline.events[..=update].count(other => other == event)}"
}

// Quotes text that would otherwise break a row, or differ from another view invisibly.
fn one_line(text: Str) -> Text {
  is_plain = not text.is_empty()
    and not text.starts_with(`"`)
    and text.trim() == text
    and text.chars.all(is_visible)
    and is_composed(text)
  if is_plain { text } else { quote(text) }
}

// Quotes text as JSON, with an escape for each character that can't be seen. Text that isn't
// composed looks like text that is, so there everything outside ASCII is escaped.
fn quote(text: Str) -> Text {
  keeps_unicode = is_composed(text)
  var quoted = ""
  for c in json.quote(text).chars {
    if is_visible(c) and (keeps_unicode or Int(c) < 0x80) {
      quoted.push_char(c)
    } else {
      for unit in "{c}".to_utf16() { quoted.add("\\u{Int(unit).hex(4)}") }
    }
  }

  quoted
}

fn is_composed(text: Str) -> Bool { unicode.nfc(text) == text }

const braille_blank: Char = '\u{2800}'

fn is_visible(c: Char) -> Bool {
  unicode.is_printable(c) and not unicode.is_default_ignorable(c) and c != braille_blank
}
