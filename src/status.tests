import random
import ./canal { Plan }
import ./helpers { FewPaddies, between_turns, calm, outage }
import ./messages { Token }
import ./onlooker { Onlooker }
import ./scenario { Faults, Percent, Scenario }
import ./timeline { Span, Timeline }

test "a lost token, and a lost announcement, are told apart" {
  expect between_turns(Scenario { ..calm, cuts: [outage(1, 22, 23)] })
    == [:paused(:handover(1)), :paused(:token_late(1)), :paused(:unwitnessed(1))]
  expect between_turns(Scenario { ..calm, cuts: [outage(1, 23, 24)] })
    == [:paused(:handover(1)), :paused(:unwitnessed(1))]
}

test "a token that's missed is told apart from one that's lost on its way to a dead controller" {
  missed = Scenario { ..calm, crashes: [outage(1, 22, 25)] }
  expect between_turns(missed)
    == [:paused(:holder_down(1)), :paused(:token_missed(1)), :paused(:unwitnessed(1))]
  expect between_turns(Scenario { ..missed, cuts: [outage(1, 22, 23)] })
    == [:paused(:holder_down(1)), :paused(:token_late(1)), :paused(:unwitnessed(1))]
}

test "a crash leaves a gate open, and the restart leaves the token lost" {
  expect between_turns(Scenario { ..calm, crashes: [outage(0, 10, 15)] })
    == [:left_open(0), :paused(:lost_in_crash(0)), :paused(:voting(1)), :paused(:handover(1))]
}

test "a token that's passed to a dead controller is replaced" {
  expect between_turns(Scenario { ..calm, crashes: [outage(1, 10, 200)] })
    == [:paused(:holder_down(1)), :paused(:voting(0)), :paused(:handover(2))]
}

test "a gate that's shut, but can't be heard from, holds everyone up" {
  statuses = between_turns(Scenario { ..calm, cuts: [outage(0, 10, 100)] })
  expect statuses.has(:paused(:unconfirmed(1, 0)))
}

test "nobody waters while most controllers are down" {
  crashes = [2, 3, 4].map(paddy => outage(paddy, 10, 100))
  expect between_turns(Scenario { ..calm, crashes })
    == [:paused(:too_few_up), :paused(:unwitnessed(1))]
}

test "half of the controllers are too few, and one more is enough" {
  even = Scenario { ..calm, plan: Plan { paddies: 4, turn_seconds: 20 } }
  expect between_turns(Scenario { ..even, crashes: [outage(2, 10, 100), outage(3, 10, 100)] })
    == [:paused(:too_few_up), :paused(:unwitnessed(1))]
  expect between_turns(Scenario { ..even, crashes: [outage(3, 10, 100)] })
    == [:paused(:handover(1))]
}

test "a lone paddy needs no link" {
  lone = Scenario {
    ..calm,
    plan: Plan { paddies: 1, turn_seconds: 20 },
    crashes: [outage(0, 30, 35)],
  }

  expect Timeline.of(Scenario { ..lone, cuts: [outage(0, 0, 200)] }).spans
    == Timeline.of(lone).spans
}

// The token is lost, and three paddies propose in turn. The second has a majority but is cut off,
// and the third replaces the token at 53. That token's holder crashes while the second still waits.
test "of rival proposers, one that's cut off gives way, and one that's overtaken isn't named" {
  crashes = [outage(0, 10, 15), outage(1, 54, 200)]
  cuts = [outage(1, 30, 47), outage(2, 46, 70), outage(3, 30, 47)]
  spans = Timeline.of(Scenario { ..calm, seconds: 60, crashes, cuts }).spans
  expect spans.last_items(6) == [
    Span { start: 43, end: 46, status: :paused(:voting(2)) },
    Span { start: 46, end: 47, status: :paused(:too_few_reachable) },
    Span { start: 47, end: 52, status: :paused(:voting(1)) },  // It ties with the third.
    Span { start: 52, end: 53, status: :paused(:voting(3)) },
    Span { start: 53, end: 54, status: :paused(:handover(1)) },
    Span { start: 54, end: 60, status: :paused(:holder_down(1)) },
  ]
}

test "a vote whose proposer crashes is taken up by another" {
  statuses = between_turns(Scenario { ..calm, crashes: [outage(1, 10, 200), outage(0, 54, 55)] })
  expect statuses[..3] == [:paused(:holder_down(1)), :paused(:voting(0)), :paused(:holder_down(1))]

  restarted = Scenario { ..calm, crashes: [outage(1, 10, 55), outage(0, 54, 55)] }
  expect between_turns(restarted).has(:paused(:proposer_crashed))
}

// Checks each pause of a faulty run, and returns the reasons that were given.
fn checked_reasons(
  paddies: Int,
  loss: Percent,
  seed: Int,
  shut_seconds: Size = 0,
  cut_count: Size = 0,
) -> List<Reason> {
  var rng = random.new(seed)
  cuts = List.filled_by(cut_count, _ => {
    start = rng.below(2000)
    outage(rng.below(paddies), start, start + rng.between(1, 100))
  })

  faults = Faults { loss, repeat: 10, late: 20, max_delay: 30, crash_every: 100, max_downtime: 30 }
  scenario = Scenario {
    plan: Plan { paddies, turn_seconds: 5, shut_seconds },
    seconds: 2000,
    seed,
    faults,
    cuts,
  }

  var onlooker = Onlooker.new(scenario), reasons = List<Reason>()
  for span in Timeline.of(scenario).spans {
    if span.status is :paused(reason) { reasons.push(reason) }
    for _ in span.start..span.end {
      onlooker.watch_second()
      if span.status is :paused(reason) { expect onlooker.believes(reason) }
    }
  }

  reasons
}

test "each pause's reason is true in every second of it" (
  paddies: FewPaddies,
  loss: Percent,
  seed: Int,
) {
  _ = checked_reasons(paddies, loss, seed, shut_seconds: each(0, 2), cut_count: each(0, 30))
}

test "those faults bring about every kind of pause" {
  reasons = Set.of(
    checked_reasons(4, 20, 1) + checked_reasons(5, 40, 2) + checked_reasons(3, 0, 3, cut_count: 30)
  )
  kinds: List<Reason> = [
    :handover(1),
    :token_late(1),
    :token_missed(1),
    :unwitnessed(1),
    :too_few_up,
    :too_few_reachable,
    :holder_down(1),
    :lost_in_crash(1),
    :voting(1),
    :unconfirmed(1, 0),
    :proposer_crashed,
  ]
  for reason in kinds { expect reasons.has(reason) }
}

// This goes by what happens next, and not by any rule for whether a token can be used.
test "once a pause is blamed on a vote or a proposer's crash, that token never opens a gate" (
  paddies: FewPaddies,
  late: Percent,
  seed: Int,
) {
  faults = Faults { loss: each(0, 30), repeat: 10, late, crash_every: 300, max_downtime: 10 }
  scenario = Scenario { plan: Plan { paddies, turn_seconds: 5 }, seconds: 3000, seed, faults }
  var simulation = Simulation.new(scenario), written_off = Set<Token>()
  for span in Timeline.of(scenario).spans {
    blames_vote = span.status is :paused(:voting(_) | :unconfirmed(_, _) | :proposer_crashed)
    for _ in span.start..span.end {
      _ = simulation.step()
      token = simulation.ring.newest
      holder = simulation.ring.sluices[token.holder]
      if blames_vote and holder.is_up { written_off.add(token) }
      if holder.is_open { expect not written_off.has(token) }
    }
  }
}
