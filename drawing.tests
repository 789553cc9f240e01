import ./problem
import ./replicas { Delivery, History, Step, Subject, Update }
import ./tests/helpers { loose, strict }
import ./tests/histories
import ./tests/model
import ./tests/playing
import ./tests/samples

fn report(subject: Subject<Int, Int, Int, Int>, count: Int, steps: [Step<Int>]) -> Text {
  subject.replay(loose, History { replicas: count, steps }) catch problem { return "{problem}" }
  "agreed"
}

test "concurrent edits are drawn on their lanes, and named" {
  steps: List<Step<Int>> = [:makes(0, 1), :makes(1, 2), :receives(1, 0), :receives(0, 1)]
  expect report(samples.last_to_arrive(), 2, steps) == """
    A and B have the same updates (A1, B1), but disagree.
      A shows 2
      B shows 1

    step  A   B                 then shows
       0  *   |  A makes A1: 1  1
       1  |   *  B makes B1: 2  2
       2  +-->o  B receives A1  1
       3  o<--+  A receives B1  2

    A1 (1) is concurrent with B1 (2).
    """
}

test "an idle replica has no lane, and an update that the two lack isn't named" {
  steps: List<Step<Int>> = [:makes(3, 1), :makes(2, 2), :receives(0, 0), :receives(0, 0)]
  expect report(samples.counter(), 5, steps) == """
    A and D have the same updates (D1), but disagree.
      A shows 2
      D shows 1

    step  A   C   D                       then shows
       0  |   |   *  D makes D1: 1        1
       1  |   *   |  C makes C1: 2        2
       2  o<------+  A receives D1        1
       3  o<------+  A receives D1 again  2

    No concurrent updates are involved.
    """
}

test "every concurrent pair is named, and no other" {
  steps: List<Step<Int>> = [
    :makes(0, 1),
    :makes(1, 1),
    :makes(1, 1),
    :receives(2, 0),
    :makes(2, 2),
    :receives(0, 1),
    :receives(0, 2),
    :receives(0, 4),
    :receives(1, 4),
    :receives(1, 0),
  ]

  expect report(samples.last_to_arrive(), 3, steps) == """
    A and B have the same updates (A1, B1, B2, C1), but disagree.
      A shows 2
      B shows 1

    step  A   B   C                 then shows
       0  *   |   |  A makes A1: 1  1
       1  |   *   |  B makes B1: 1  1
       2  |   *   |  B makes B2: 1  1
       3  +------>o  C receives A1  1
       4  |   |   *  C makes C1: 2  2
       5  o<--+   |  A receives B1  1
       6  o<--+   |  A receives B2  1
       7  o<------+  A receives C1  2
       8  |   o<--+  B receives C1  2
       9  +-->o   |  B receives A1  1

    A1 (1) is concurrent with B1 (1), B2 (1).
    B1 (1) is concurrent with C1 (2).
    B2 (1) is concurrent with C1 (2).
    """
}

// Each update's name and edit, as in "B2 (1)", by the position of its step.
fn operations(steps: [Step<Int>]) -> Map<Size, Text> {
  var named = Map<Size, Text>(), made = [0; 4]
  for at, step in steps {
    :makes(replica, change) = step else continue
    made[replica] += 1
    named[at] = "{["A", "B", "C", "D"][replica]}{made[replica]} ({change})"
  }

  named
}

// Reads back the pairs that a report calls concurrent.
fn pairs_in(text: Str) -> List<(Text, Text)> {
  var pairs = List<(Text, Text)>()
  for line in text.lines() {
    (first, rest) = line.cut_text(" is concurrent with ")
    others = rest else continue
    for other in others.trim_suffix(".").split_text(", ") { pairs.push((first, other)) }
  }

  pairs
}

test "the text names exactly the pairs that the model finds concurrent" (
  delivery: Delivery,
  seed: Int,
) {
  grown = histories.grown(samples.last_to_arrive().behavior, delivery, seed) else return
  :diverged(found) = problem.of(grown) else panic("a type with no expectations can only diverge")
  events = playing.events(found.history.steps)
  named = operations(found.history.steps)
  expect pairs_in("{found}")
    == model.concurrent(:updates, events, found.left).map(((a, b)) => (named[a], named[b]))
}

test "a message arrives again only if the same replica has had it, however long ago" {
  steps: List<Step<Int>> = [:makes(0, 1), :receives(1, 0), :receives(2, 0), :receives(1, 0)]

  expect report(samples.counter(), 3, steps).lines()[6..9] == [
    "   1  +-->o   |  B receives A1        1",
    "   2  +------>o  C receives A1        1",
    "   3  +-->o   |  B receives A1 again  2",
  ]
}

fn no_text(_replica: Replica) -> Text { "" }
fn odd_texts(_text: Text) -> List<Text> { ["a\nb", "tea "] }
fn write(edit text: Text, written: Text) { text = written }
fn same_text(text: Text) -> Text { text }

fn write_and_send(edit text: Text, written: Text) -> Text {
  text = written
  written
}

test "an odd edit or view is quoted wherever it's drawn" {
  subject = replicas.applying(no_text, odd_texts, write_and_send, write, same_text)
  crossed = History<Text> {
    replicas: 2,
    steps: [:makes(0, "a\nb"), :makes(1, "tea "), :receives(1, 0), :receives(0, 1)],
  }

  expect subject.replay(strict, crossed) fails :diverged(found) and "{found}" == """
    A and B have the same updates (A1, B1), but disagree.
      A shows "tea "
      B shows "a\\nb"

    step  A   B                      then shows
       0  *   |  A makes A1: "a\\nb"  "a\\nb"
       1  |   *  B makes B1: "tea "  "tea "
       2  +-->o  B receives A1       "a\\nb"
       3  o<--+  A receives B1       "tea "

    A1 ("a\\nb") is concurrent with B1 ("tea ").
    """
}

fn either(_text: Text, a: Text, b: Text) -> List<Text> { [a, b] }

// Returns the report in which A ends up showing `a`, and B showing `b`.
fn report_of_texts(a: Text, b: Text) -> Text {
  subject = replicas.applying(no_text, either(_, a, b), write_and_send, write, same_text)
  crossed = History<Text> {
    replicas: 2,
    steps: [:makes(0, b), :makes(1, a), :receives(1, 0), :receives(0, 1)],
  }

  subject.replay(strict, crossed) catch problem { return "{problem}" }

  "agreed"
}

test "views that differ in a character that can't be seen are drawn differently" {
  expect report_of_texts("a\u{200e}", "a\u{200f}") == """
    A and B have the same updates (A1, B1), but disagree.
      A shows "a\\u200e"
      B shows "a\\u200f"

    step  A   B                         then shows
       0  *   |  A makes A1: "a\\u200f"  "a\\u200f"
       1  |   *  B makes B1: "a\\u200e"  "a\\u200e"
       2  +-->o  B receives A1          "a\\u200f"
       3  o<--+  A receives B1          "a\\u200e"

    A1 ("a\\u200f") is concurrent with B1 ("a\\u200e").
    """
}

test "an empty view isn't drawn like a pair of quotes" {
  expect report_of_texts("", `""`).lines()[1..3] == [`  A shows ""`, `  B shows "\"\""`]
}

test "a view that isn't composed, or has a braille blank, is drawn unlike its double" {
  (odd, drawn, plain) = each(
    ("cafe\u{301}", `"cafe\u0301"`, "caf\u{e9}"),
    ("\u{e9}e\u{301}", `"\u00e9e\u0301"`, "\u{e9}\u{e9}"),
    ("a\u{2800}", `"a\u2800"`, "a"),
    ("\u{e9}\u{2800}", `"é\u2800"`, "\u{e9}"),
    ("\u{212b}", `"\u212b"`, "\u{c5}"),
  )

  expect report_of_texts(odd, plain).lines()[1..3] == ["  A shows {drawn}", "  B shows {plain}"]
}

// What a reader takes a drawn edit or view to be.
fn read_back(drawn: Str) -> Text {
  if drawn.starts_with(`"`) { json.decode<Text>(drawn) } else { drawn }
}

fn can_be_seen(c: Char) -> Bool {
  not c.is_unsafe_to_print()
    and not unicode.is_default_ignorable(c)
    and c != '\u{2800}'
    and (c == ' ' or unicode.category(c) is not :space_separator)
}

test "any character is drawn so that it can be seen, and read back" {
  for code in 0..=0x10ffff {
    c = Char.of(u32(code)) else continue
    for text in ["{c}", "a{c}b"] {
      drawn = one_line(text)
      expect drawn.chars.all(can_be_seen) and read_back(drawn) == text
    }
  }
}

const odd_pieces: List<Text> = [
  "a",
  " ",
  `"`,
  `\`,
  "u200e",
  "\n",
  "\u{7f}",
  "\u{a0}",
  "\u{200e}",
  "\u{202e}",
  "\u{2800}",
  "\u{301}",
  "\u{e0001}",
  "語",
]

test "any edit and view can be read back from every part of a report" (picks: List<u8>) {
  text = picks.map(pick => odd_pieces[Int(pick) % odd_pieces.size]).join("")
  lines = report_of_texts(text, "other").lines().map(line => Text(line))
  drawn = try lines[1].strip_prefix("  A shows ")
  expect read_back(drawn) == text and lines.all(line => line.chars.all(can_be_seen))
  expect lines[6].contains("B makes B1: {drawn}  ") and lines[6].ends_with("  {drawn}")
  expect lines[10] == "A1 (other) is concurrent with B1 ({drawn})."
}

fn once_edited(updates: [Update<Text>], text: Text) -> Text? {
  if updates.is_empty() { none } else { text }
}

fn reject(_text: Text) -> Bool { false }

// Returns how a text is drawn as an edit, a view, an expected view and a rule's name.
fn drawings(text: Text) -> List<Text> {
  subject = replicas.applying(no_text, either(_, text, "?"), write_and_send, write, same_text)
  uses_of_text: List<(Subject<Text, Text, Text, Text>, Text, Text, Text)> = [
    (subject.with_expected_view(once_edited(_, "?")), text, "A1: ", "  "),
    (subject.with_expected_view(once_edited(_, "?")), text, "A shows ", "\n"),
    (subject.with_expected_view(once_edited(_, text)), "?", "should show ", "\n"),
    (subject.with_rule(text, reject), "?", "the rule ", ".\n"),
  ]

  var drawn = List<Text>()
  for (judged, change, before, after) in uses_of_text {
    judged.replay(strict, History<Text> { replicas: 1, steps: [:makes(0, change)] }) catch problem {
      whole = "{problem}"
      rest = whole.cut_text(before).1 else panic("the report doesn't draw the text")
      drawn.push(rest.cut_text(after).0)
    }
  }

  drawn
}

// Spellings with the same composed form look alike, so only one of them may be drawn as it is.
test "a spelling that isn't the composed one is drawn in ASCII, wherever it appears" {
  for code in 0..=0x10ffff {
    c = Char.of(u32(code)) else continue
    for text in ["語{c}", unicode.nfd("語{c}"), "q\u{301}{c}"] {
      if unicode.nfc(text) == text { continue }
      drawn = drawings(text)
      expect drawn.size == 4 and drawn.all(it => it.bytes.is_ascii() and read_back(it) == text)
    }
  }
}

test "a merge says which state it takes" {
  steps: List<Step<Int>> = [:makes(0, 1), :receives(1, 0), :receives(0, 1)]
  expect report(samples.summed_totals(), 2, steps).lines()[5..8] == [
    "   0  *   |  A makes A1: 1                   1",
    "   1  +-->o  B merges A's state from step 0  1",
    "   2  o<--+  A merges B's state from step 1  2",
  ]
}

test "a disagreement at the start has no steps to draw" {
  expect report(samples.uneven_start(), 2, [])
    == "A and B have no updates yet, but disagree.\n  A shows 0\n  B shows 1"
}

test "the other problems say what went wrong" {
  expect report(samples.counter(), 2, []).starts_with("Nothing was compared")
  expect report(samples.counter(), 2, [:receives(1, 0)])
    == "Step 0 can't happen: no earlier step sent that message."
}

test "replicas past Z have two letters, and still only the lanes that they need" {
  steps: List<Step<Int>> = [:makes(25, 1), :receives(26, 0), :receives(26, 0)]
  repeating = Delivery { ..strict, repeats: :back_to_back }
  expect samples.up_and_down().replay(repeating, History { replicas: 28, steps }) fails problem
    and "{problem}" == """
      Z and AA have the same updates (Z1), but disagree.
        Z shows 1
        AA shows 2

      step  Z   AA                        then shows
         0  *   |   Z makes Z1: 1         1
         1  +-->o   AA receives Z1        1
         2  +-->o   AA receives Z1 again  2

      No concurrent updates are involved.
      """
}

test replica_name {
  0   => "A"
  25  => "Z"
  26  => "AA"
  701 => "ZZ"
  702 => "AAA"
}

test one_line {
  "thé vert" => "thé vert"
  ""         => `""`
  "tea "     => `"tea "`
  "a\nb"     => `"a\nb"`
}
