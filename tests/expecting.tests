// Expectations for the sample types.

import random
import replicas { Subject, Update }
import ./samples

pub fn sum(updates: [Update<Int>]) -> Int? { updates.sum(update => update.change) }
pub fn no_opinion(_updates: [Update<Int>]) -> Int? { none }

pub fn at_least(view: Int, least: Int) -> Bool { view >= least }
pub fn at_most(view: Int, most: Int) -> Bool { view <= most }
pub fn other_than(view: Int, banned: Int) -> Bool { view != banned }

// Returns one of the sample counters, with expectations that the seed chooses. It has at least one.
pub fn random_subject(seed: Int) -> Subject<Int, Int, Int, Int> {
  var rng = random.stream(seed, 1)
  subjects = [
    samples.counter(),
    samples.larger_total(),
    samples.summed_totals(),
    samples.last_to_arrive(),
    samples.uneven_start(),
  ]
  var subject = copy subjects[rng.below(subjects.size)]
  rules = rng.below(3)
  for _ in 0..rules {
    banned = rng.below(12)
    subject = subject.with_rule("never {banned}", other_than(_, banned))
  }

  if rules > 0 and rng.chance(0.3) { return subject }
  subject.with_expected_view(sum_of_some(_, rng.between(1, 4)))
}

// Only has an opinion if the count of updates is a multiple of `period`.
pub fn sum_of_some(updates: [Update<Int>], period: Int) -> Int? {
  if updates.size % period == 0 { sum(updates) } else { none }
}
