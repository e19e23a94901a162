import random
import ./canal { Plan }
import ./helpers { FewPaddies, calm, outage }
import ./messages { Generation, Token }
import ./scenario { Faults, Outage, Percent }
import ./status { Reason }

// Returns what goes on between the start of the first turn and the start of the next.
fn between_turns(scenario: Scenario) -> List<Status> {
  statuses = Timeline.of(scenario).spans[2..].map(span => span.status)
  next_turn =
    statuses.find_where(status => status is :watering(_, _, _)) else panic("no second turn")
  copy statuses[..next_turn]
}

test "a calm run has only turns and handovers" {
  expect Timeline.of(Scenario { ..calm, seconds: 30 }).spans == [
    Span { start: 0, end: 2, status: :paused(:handover(0)) },
    Span { start: 2, end: 22, status: :watering(0, 1, 20) },
    Span { start: 22, end: 25, status: :paused(:handover(1)) },
    Span { start: 25, end: 30, status: :watering(1, 1, 20) },
  ]
}

const slow_gates = Scenario { ..calm, plan: Plan { ..calm.plan, shut_seconds: 6 } }

test "closing is the last part of a turn" {
  expect Timeline.of(Scenario { ..slow_gates, seconds: 30 }).spans == [
    Span { start: 0, end: 2, status: :paused(:handover(0)) },
    Span { start: 2, end: 16, status: :watering(0, 1, 20) },
    Span { start: 16, end: 22, status: :closing(0) },
    Span { start: 22, end: 25, status: :paused(:handover(1)) },
    Span { start: 25, end: 30, status: :watering(1, 1, 20) },
  ]
}

test "a gate that a crash left open takes the whole time to close, even if it was partway" {
  crash = each(10, 16, 19, 22)  // The last is the very second in which it would have been shut.
  spans = Timeline.of(Scenario { ..slow_gates, seconds: 32, crashes: [outage(0, crash, 25)] }).spans
  expect spans.last_items(3) == [
    Span { start: crash, end: 25, status: :left_open(0) },
    Span { start: 25, end: 31, status: :closing(0) },
    Span { start: 31, end: 32, status: :paused(:lost_in_crash(0)) },
  ]
}

test "a second crash starts the closing over, and the vote waits for the gate to be seated" {
  crashes = [outage(0, 10, 60), outage(0, 65, 66)]
  expect Timeline.of(Scenario { ..slow_gates, seconds: 80, crashes }).spans[2..] == [
    Span { start: 10, end: 60, status: :left_open(0) },
    Span { start: 60, end: 65, status: :closing(0) },
    Span { start: 65, end: 66, status: :left_open(0) },
    Span { start: 66, end: 72, status: :closing(0) },
    Span { start: 72, end: 77, status: :paused(:unconfirmed(1, 0)) },  // It asks again at 75.
    Span { start: 77, end: 80, status: :paused(:handover(1)) },
  ]
}

test "a gate that's already shut needs no closing" {
  crash = each(outage(0, 23, 24), outage(1, 23, 24), outage(1, 24, 26), outage(3, 10, 18))
  statuses = between_turns(Scenario { ..slow_gates, crashes: [crash] })
  expect statuses[0] == :closing(0) and statuses[1..].all(status => status is :paused(_))
}

// Returns each turn's paddy, and how long it watered with its controller up.
fn turn_lengths(scenario: Scenario) -> List<(Int, Int)> {
  var lengths = List<(Int, Int)>()
  for span in Timeline.of(scenario).spans {
    if span.status is :watering(paddy, _, _) { lengths.push((paddy, span.end - span.start)) }
  }

  lengths
}

test "each paddy waters for its own share, even after a restart" {
  plan = Plan { paddies: 3, turn_seconds: 20, shares: Map.of_pairs([(1, 45), (2, 1)]) }
  expect turn_lengths(Scenario { ..calm, plan, crashes: [outage(1, 80, 85)] })[..6]
    == [(0, 20), (1, 45), (2, 1), (0, 20), (1, 45), (2, 1)]
}

test "lost water is made up, and water from a gate that was left open is paid back" {
  plan = Plan { paddies: 3, turn_seconds: 20, make_up: 7 }

  // The second paddy draws 2 seconds of its first 20, or 45.
  (restart, lengths) = each((27, [1, 27, 27, 24, 20]), (70, [1, 10, 10, 15, 20]))
  turns = turn_lengths(Scenario { ..calm, plan, seconds: 400, crashes: [outage(1, 26, restart)] })
  expect turns.filter(turn => turn.0 == 1).map(turn => turn.1)[..5] == lengths
}

test "a lost token, and a lost announcement, are told apart" {
  expect between_turns(Scenario { ..calm, cuts: [outage(1, 22, 23)] })
    == [:paused(:handover(1)), :paused(:token_late(1)), :paused(:unwitnessed(1))]
  expect between_turns(Scenario { ..calm, cuts: [outage(1, 23, 24)] })
    == [:paused(:handover(1)), :paused(:unwitnessed(1))]
}

test "a token that's missed is told apart from one that's lost on its way to a dead controller" {
  missed = Scenario { ..calm, crashes: [outage(1, 22, 25)] }
  expect between_turns(missed)
    == [:paused(:holder_down(1)), :paused(:token_missed(1)), :paused(:unwitnessed(1))]
  expect between_turns(Scenario { ..missed, cuts: [outage(1, 22, 23)] })
    == [:paused(:holder_down(1)), :paused(:token_late(1)), :paused(:unwitnessed(1))]
}

test "a crash leaves a gate open, and the restart leaves the token lost" {
  expect between_turns(Scenario { ..calm, crashes: [outage(0, 10, 15)] })
    == [:left_open(0), :paused(:lost_in_crash(0)), :paused(:voting(1)), :paused(:handover(1))]
}

test "a token that's passed to a dead controller is replaced" {
  expect between_turns(Scenario { ..calm, crashes: [outage(1, 10, 200)] })
    == [:paused(:holder_down(1)), :paused(:voting(0)), :paused(:handover(2))]
}

test "a gate that's shut, but can't be heard from, holds everyone up" {
  statuses = between_turns(Scenario { ..calm, cuts: [outage(0, 10, 100)] })
  expect statuses.has(:paused(:unconfirmed(1, 0)))
}

test "nobody waters while most controllers are down" {
  crashes = [2, 3, 4].map(paddy => outage(paddy, 10, 100))
  expect between_turns(Scenario { ..calm, crashes })
    == [:paused(:too_few_up), :paused(:unwitnessed(1))]
}

test "half of the controllers are too few, and one more is enough" {
  even = Scenario { ..calm, plan: Plan { paddies: 4, turn_seconds: 20 } }
  expect between_turns(Scenario { ..even, crashes: [outage(2, 10, 100), outage(3, 10, 100)] })
    == [:paused(:too_few_up), :paused(:unwitnessed(1))]
  expect between_turns(Scenario { ..even, crashes: [outage(3, 10, 100)] })
    == [:paused(:handover(1))]
}

test "a lone paddy needs no link" {
  lone = Scenario {
    ..calm,
    plan: Plan { paddies: 1, turn_seconds: 20 },
    crashes: [outage(0, 30, 35)],
  }

  expect Timeline.of(Scenario { ..lone, cuts: [outage(0, 0, 200)] }).spans
    == Timeline.of(lone).spans
}

// The token is lost, and three paddies propose in turn. The second has a majority but is cut off,
// and the third replaces the token at 53. That token's holder crashes while the second still waits.
test "of rival proposers, one that's cut off gives way, and one that's overtaken isn't named" {
  crashes = [outage(0, 10, 15), outage(1, 54, 200)]
  cuts = [outage(1, 30, 47), outage(2, 46, 70), outage(3, 30, 47)]
  spans = Timeline.of(Scenario { ..calm, seconds: 60, crashes, cuts }).spans
  expect spans.last_items(6) == [
    Span { start: 43, end: 46, status: :paused(:voting(2)) },
    Span { start: 46, end: 47, status: :paused(:too_few_reachable) },
    Span { start: 47, end: 52, status: :paused(:voting(1)) },  // It ties with the third.
    Span { start: 52, end: 53, status: :paused(:voting(3)) },
    Span { start: 53, end: 54, status: :paused(:handover(1)) },
    Span { start: 54, end: 60, status: :paused(:holder_down(1)) },
  ]
}

test "a vote whose proposer crashes is taken up by another" {
  statuses = between_turns(Scenario { ..calm, crashes: [outage(1, 10, 200), outage(0, 54, 55)] })
  expect statuses[..3] == [:paused(:holder_down(1)), :paused(:voting(0)), :paused(:holder_down(1))]

  restarted = Scenario { ..calm, crashes: [outage(1, 10, 55), outage(0, 54, 55)] }
  expect between_turns(restarted).has(:paused(:proposer_crashed))
}

test "the spans cover every second, and agree with the gates" (seed: Int, loss: Percent) {
  faults = Faults { loss, repeat: 10, late: 10, crash_every: 300, max_downtime: 60 }
  scenario = Scenario { ..each(calm, slow_gates), seconds: 1000, seed, faults }
  var simulation = Simulation.new(scenario)
  for span in Timeline.of(scenario).spans {
    expect span.start == simulation.now and span.start < span.end
    for _ in span.start..span.end {
      _ = simulation.step()
      for paddy, sluice in simulation.ring.sluices {
        expect (span.status is :watering(drawing, _, _) | :closing(drawing) and drawing == paddy)
          == (sluice.is_open and sluice.is_up)
        expect (span.status == :left_open(paddy)) == (sluice.is_open and not sluice.is_up)
      }
    }
  }

  expect simulation.now == 1000
}

test "the timeline has every event, in order and under its own second" (seed: Int) {
  // These faults are so frequent that many seconds have several events.
  faults = Faults { loss: 10, crash_every: 30, max_downtime: 3, until: 400 }
  cuts = [outage(1, 50, 90), outage(2, 50, 90)]
  scenario = Scenario { ..calm, seconds: 500, seed, faults, cuts }
  var simulation = Simulation.new(scenario), events = List<(Int, Event)>()
  for now in 0..500 { events.append(simulation.step().map(event => (now, event))) }
  expect Timeline.of(scenario).events == events
}

const max_delay = 30

// Watches a run, and remembers what it takes to judge a reason. It shares no code with status.stet.
type Onlooker {
  simulation: Simulation,
  cuts: List<Outage>,
  token_age: Int = -1,
  was_sent_badly: Bool = false,  // The network misbehaved as the token was first sent.
  was_holder_down: Bool = false,  // That's at any time since the token was sent.
  dropped_tokens: Set<Token> = Set(),  // Their holders crashed while they held them.
  dropped_proposals: Set<Generation> = Set(),  // Their proposers crashed during the vote.
}

fn Onlooker.watch_second(edit self) {
  token = @simulation.ring.newest
  mishaps = @mishaps()
  for event in @simulation.step() {
    :crashed(paddy) = event else continue
    crashed = @simulation.ring.sluices[paddy].controller
    if crashed.role is :asking(_) | :watering(_, _) { @dropped_tokens.add(crashed.memory.latest) }
    if crashed.role is :proposing(_) { @dropped_proposals.add(crashed.memory.promised) }
  }

  @token_age = if @simulation.ring.newest == token { @token_age + 1 } else { 0 }
  if @token_age == 0 { @was_sent_badly = @mishaps() > mishaps }
  holder = @simulation.ring.sluices[@simulation.ring.newest.holder]
  @was_holder_down = @token_age > 0 and (@was_holder_down or not holder.is_up)
}

fn Onlooker.mishaps(self) -> Int {
  @simulation.network.traffic.lost + @simulation.network.traffic.delayed
}

// That's in the second that it has just watched.
fn Onlooker.is_linked(self, paddy: Int) -> Bool {
  not @cuts.any(cut => cut.paddy == paddy and cut.start < @simulation.now <= cut.end)
}

// Whether the newest token's holder has this paddy's answer, or will once the network has emptied.
fn Onlooker.is_answer_due(self, paddy: Int) -> Bool {
  token = @simulation.ring.newest
  :asking(witnesses) = @simulation.ring.sluices[token.holder].controller.role else return false
  if witnesses.has(paddy) { return true }

  var network = copy @simulation.network
  for wait in 0..=2 * max_delay {
    packets = network.take_arrivals(@simulation.now + wait)
    if packets.any(packet => packet.message == :witness(token, paddy)) { return true }
  }

  false
}

fn is_most(flags: [Bool]) -> Bool { flags.count(it => it) > flags.count(it => not it) }

// Returns who has approved this paddy's proposal, if it's up and no token has overtaken that.
fn Onlooker.approvals(self, paddy: Int) -> List<Bool>? {
  sluice = @simulation.ring.sluices[paddy]
  :proposing(poll) = sluice.controller.role else return none
  is_overtaken = sluice.controller.memory.promised <= @simulation.ring.newest.generation
  if sluice.is_up and not is_overtaken { poll.approvals.answered } else { none }
}

fn Onlooker.believes(self, reason: Reason) -> Bool {
  sluices = @simulation.ring.sluices
  if not is_most(sluices.map(sluice => sluice.is_up)) { return reason == :too_few_up }

  reachable = List.filled_by(sluices.size, paddy => sluices[paddy].is_up and @is_linked(paddy))
  if sluices.size > 1 and not is_most(reachable) { return reason == :too_few_reachable }

  token = @simulation.ring.newest
  holder = sluices[token.holder]
  promises = sluices.map(sluice => sluice.controller.memory.promised)
  is_usable = holder.is_up
    and not @dropped_tokens.has(token)
    and promises[token.holder] <= token.generation
    and is_most(List.filled_by(sluices.size, paddy => {
      promises[paddy] <= token.generation or @is_answer_due(paddy)
    }))

  match reason {
    :too_few_up | :too_few_reachable => false
    :handover(to) => to == token.holder and is_usable and @token_age < 3
    :token_late(to) => to == token.holder
      and is_usable
      and @token_age >= 3
      and holder.controller.memory.latest < token
      and @was_sent_badly
    :token_missed(paddy) => paddy == token.holder
      and is_usable
      and @token_age >= 3
      and holder.controller.memory.latest < token
      and @was_holder_down
    :unwitnessed(paddy) => paddy == token.holder
      and is_usable
      and @token_age >= 3
      and holder.controller.memory.latest == token
      and holder.controller.role is :asking(witnesses)
      and not is_most(witnesses.answered)
    :holder_down(paddy) => paddy == token.holder and not holder.is_up
    :lost_in_crash(paddy) => paddy == token.holder and @dropped_tokens.has(token)
    :voting(proposer) => not is_usable and @approvals(proposer) is not none
    :unconfirmed(proposer, gate) => not is_usable
      and @approvals(proposer) is some(approvals)
      and is_most(approvals)
      and not approvals[gate]
      and sluices[proposer].controller.role is :proposing(poll)
      and gate == poll.latest.token.holder
    :proposer_crashed => not is_usable
      and promises.max() is some(last)
      and last > token.generation
      and @dropped_proposals.has(last)
  }
}

// Checks each pause of a faulty run, and returns the reasons that were given.
fn checked_reasons(
  paddies: Int,
  loss: Percent,
  seed: Int,
  shut_seconds: Size = 0,
  cut_count: Size = 0,
) -> List<Reason> {
  var rng = random.new(seed)
  cuts = List.filled_by(cut_count, _ => {
    start = rng.below(2000)
    outage(rng.below(paddies), start, start + rng.between(1, 100))
  })

  faults = Faults { loss, repeat: 10, late: 20, max_delay, crash_every: 100, max_downtime: 30 }
  scenario = Scenario {
    plan: Plan { paddies, turn_seconds: 5, shut_seconds },
    seconds: 2000,
    seed,
    faults,
    cuts,
  }

  var onlooker = Onlooker { simulation: Simulation.new(scenario), cuts }, reasons = List<Reason>()
  for span in Timeline.of(scenario).spans {
    if span.status is :paused(reason) { reasons.push(reason) }
    for _ in span.start..span.end {
      onlooker.watch_second()
      if span.status is :paused(reason) { expect onlooker.believes(reason) }
    }
  }

  reasons
}

test "each pause's reason is true in every second of it" (
  paddies: FewPaddies,
  loss: Percent,
  seed: Int,
) {
  _ = checked_reasons(paddies, loss, seed, shut_seconds: each(0, 2), cut_count: each(0, 30))
}

test "those faults bring about every kind of pause" {
  reasons = Set.of(
    checked_reasons(4, 20, 1) + checked_reasons(5, 40, 2) + checked_reasons(3, 0, 3, cut_count: 30)
  )
  kinds: List<Reason> = [
    :handover(1),
    :token_late(1),
    :token_missed(1),
    :unwitnessed(1),
    :too_few_up,
    :too_few_reachable,
    :holder_down(1),
    :lost_in_crash(1),
    :voting(1),
    :unconfirmed(1, 0),
    :proposer_crashed,
  ]
  for reason in kinds { expect reasons.has(reason) }
}

// This goes by what happens next, and not by any rule for whether a token can be used.
test "once a pause is blamed on a vote or a proposer's crash, that token never opens a gate" (
  paddies: FewPaddies,
  late: Percent,
  seed: Int,
) {
  faults = Faults { loss: each(0, 30), repeat: 10, late, crash_every: 300, max_downtime: 10 }
  scenario = Scenario { plan: Plan { paddies, turn_seconds: 5 }, seconds: 3000, seed, faults }
  var simulation = Simulation.new(scenario), written_off = Set<Token>()
  for span in Timeline.of(scenario).spans {
    blames_vote = span.status is :paused(:voting(_) | :unconfirmed(_, _) | :proposer_crashed)
    for _ in span.start..span.end {
      _ = simulation.step()
      token = simulation.ring.newest
      holder = simulation.ring.sluices[token.holder]
      if blames_vote and holder.is_up { written_off.add(token) }
      if holder.is_open { expect not written_off.has(token) }
    }
  }
}
