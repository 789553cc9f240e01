import ./replicas
import ./tests/judging
import ./tests/playing

fn no_text(_replica: Replica) -> Text { "" }
fn one_or_two(_text: Text) -> List<Int> { [1, 2] }
fn perform(edit _text: Text, _change: Int) {}
fn perform_and_send(edit _text: Text, _change: Int) -> Text { "" }
fn ignore(edit _text: Text, _other: Text) {}
fn itself(text: Text) -> Text { text }

fn spelled_out(updates: [Update<Int>]) -> Text? {
  "{updates.map(update => (update.author, update.number, update.change, copy update.had.value))}"
}

// The view is always empty, so each judgment gives away what the expected view answered.
fn answered(run: Run<Text, Int, Text, Text>) -> Text? {
  :should_show(answer) = (try run.rejection).reason else return none
  answer
}

test "an expected view is given the updates that the model lists, at the start and after each step" (
  delivery: Delivery,
  seed: Int,
) {
  subjects = [
    replicas.merging(no_text, one_or_two, perform, ignore, itself),
    replicas.applying(no_text, one_or_two, perform_and_send, ignore, itself),
  ]

  for subject in subjects {
    behavior = subject.with_expected_view(spelled_out).behavior
    recorded = playing.random_history(behavior.payload, delivery, 16, seed)
    var run = Run.new(behavior, delivery, recorded.replicas)
    expect answered(run) == spelled_out([])
    for at, step in recorded.steps {
      run.play(step)
      replica = step.event().replica
      expect answered(run)
        == spelled_out(judging.given(behavior.payload, recorded.steps[..=at], replica))
    }
  }
}
