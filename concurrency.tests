import random
import ./growth { Growth }
import ./problem
import ./run { Run }
import ./tests/expecting
import ./tests/model
import ./timeline { Delivery, Order, Source }

test "updates that are linked only by way of a third one aren't concurrent" {
  events = [
    Event { replica: 0, source: none },
    Event { replica: 1, source: :step(0) },
    Event { replica: 1, source: none },
    Event { replica: 2, source: :step(2) },
    Event { replica: 2, source: none },
    Event { replica: 0, source: none },
  ]

  expect pairs(events, [0, 2, 4, 5]) == [(2, 5), (4, 5)]
}

test "two steps are concurrent exactly when the model finds no chain between them" (seed: u32) {
  var rng = random.new(seed), events = List<Event>()
  for at in 0..12 {
    source: Source? = if at > 0 and rng.chance(0.5) { :step(rng.below(at)) } else { none }
    events.push(Event { replica: rng.below(4), source })
  }

  found = pairs(events, List.filled_by(12, at => Size(at)))
  expect every a in 0..12 {
    every b in 0..12 {
      found.has((a, b)) == (a < b and not model.leads_to(events, a, b))
    }
  }
}

// Reduction leaves few updates that the reported replica lacks, so these histories aren't reduced.
test "a report of any kind has exactly the model's pairs" {
  delivery = Delivery { order: each(Order.all), repeats: :no_repeats, echoes: each(false, true) }
  for seed in 0..1000 {
    behavior = expecting.random_subject(seed).behavior
    var growth = Growth.new(Run.new(behavior, delivery, 6), random.new(seed))
    growth.explore(12, 1) catch found {
      (replica, named) = match problem.of(found) {
        :diverged(report) => (report.right, report.concurrent())
        :wrong_view(report, _) | :broken_rule(report, _) => (report.replica, report.concurrent())
        else => panic("a finding has a report")
      }

      expect named == model.concurrent(behavior.payload, found.timeline.events, replica)
    }
  }
}
