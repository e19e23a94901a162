import ./canal { Plan }
import ./helpers { FewPaddies, Short, calm, outage }
import ./scenario { Faults, Outage, Percent }

data Observed { turns: List<Paddy> = [], events: List<Event> = [] }

fn Simulation.run_for(edit self, seconds: Int) -> Observed {
  var observed = Observed {}
  for _ in 0..seconds {
    before = @ring.drawing()
    observed.events.append(@step())
    expect @ring.sluices.count(sluice => sluice.is_open) <= 1
    if @ring.drawing() is some(paddy) and before != paddy { observed.turns.push(paddy) }
  }

  observed
}

test "a calm run takes turns in order, and nothing else happens" {
  var simulation = Simulation.new(calm)
  expect simulation.run_for(160) == Observed { turns: [0, 1, 2, 3, 4, 0, 1] }
}

test "a turn that lasts for a day isn't mistaken for a lost token" {
  var simulation =
    Simulation.new(Scenario { ..calm, plan: Plan { paddies: 5, turn_seconds: 86_400 } })
  expect simulation.run_for(87_000) == Observed { turns: [0, 1] }
}

test "the ring goes on without a paddy that's down or cut off, and takes it back" {
  outages = [outage(3, 10, 150)]
  is_crash = each(true, false)
  var simulation = Simulation.new(
    if is_crash {
      Scenario { ..calm, crashes: outages }
    } else {
      Scenario { ..calm, cuts: outages }
    }
  )
  expect simulation.run_for(150).turns == [0, 1, 2, 4, 0, 1, 2]
  expect simulation.run_for(150).turns.has(3)
}

test "overlapping crashes make one outage, and the token is replaced after it" {
  crashes = [outage(0, 10, 60), outage(0, 50, 90)]
  var simulation = Simulation.new(Scenario { ..calm, crashes })
  expect simulation.run_for(90) == Observed { turns: [0], events: [:crashed(0)] }
  after = simulation.run_for(20)
  expect after.turns == [1] and after.events is [:restarted(0), :replaced(_, 5, 0)]
}

test "a meter counts while its controller is down, and keeps its count over the restart" {
  var simulation = Simulation.new(Scenario { ..calm, crashes: [outage(1, 30, 90)] })
  _ = simulation.run_for(91)
  expect simulation.ring.sluices.map(sluice => sluice.meter) == [20, 65, 0, 0, 0]
}

fn Simulation.timed_events(edit self, seconds: Int) -> List<(Int, Event)> {
  var events = List<(Int, Event)>()
  for _ in 0..seconds {
    now = @now
    for event in @step() { events.push((now, event)) }
  }

  events
}

// The first paddy loses the token. The next three each miss the others' proposals. The third wins a
// majority and waits for the second, but is cut off while the fourth wins a later one.
const rivals = Scenario {
  ..calm,
  crashes: [outage(0, 10, 15)],
  cuts: [outage(1, 30, 47), outage(2, 46, 70), outage(3, 30, 47)],
}

test "a slow proposer's token isn't reported as a replacement, and opens nothing" {
  var simulation = Simulation.new(rivals)
  winner = Token { generation: Generation { round: 1, issuer: 3 }, turn: 1, holder: 1, lap: 1 }
  expect simulation.run_for(58).events.filter(event => event is :replaced(_, _, _))
    == [:replaced(winner, 4, 0)]

  // The third paddy makes its token now, and takes it, while the second is watering.
  expect simulation.run_for(12) == Observed {}
  slow = simulation.ring.sluices[2].controller
  expect slow.role is :asking(_) and slow.memory.latest.generation.issuer == 2
  expect simulation.ring.drawing() == 1

  expect simulation.run_for(10) == Observed { turns: [2], events: [:reconnected(2)] }
  expect simulation.ring.sluices[2].controller.memory.latest.generation == winner.generation
}

test "scripted outages that touch count as one, and happen after the random faults end" {
  outages = [outage(3, 5, 8), outage(3, 8, 12)]
  faults = Faults { until: 2 }
  expect Simulation.new(Scenario { ..calm, faults, crashes: outages }).timed_events(20)
    == [(2, :faults_ended), (5, :crashed(3)), (12, :restarted(3))]
  expect Simulation.new(Scenario { ..calm, faults, cuts: outages }).timed_events(20)
    == [(2, :faults_ended), (5, :cut_off(3)), (12, :reconnected(3))]
}

test "a message to a controller that's down isn't counted as lost" {
  var simulation = Simulation.new(Scenario { ..calm, crashes: [outage(3, 0, 9)] })
  _ = simulation.run_for(2)

  // Four paddies are told of the first turn, and three answer.
  expect simulation.network.traffic == network.Traffic { sent: 7 }
}

test "a paddy counts as a witness once its answer is on its way, but not if that's lost" {
  var simulation = Simulation.new(Scenario { ..calm, cuts: [outage(3, 1, 2)] })
  _ = simulation.run_for(2)
  token = simulation.ring.newest
  expect simulation.last_witnessed == [none, token, token, none, token]
}

// Returns the crashes that have ended in that time.
fn random_crashes(faults: Faults, seconds: Int) -> List<Outage> {
  var crashed_at = Map<Paddy, Int>(), outages = List<Outage>()
  for (now, event) in Simulation.new(Scenario { ..calm, faults }).timed_events(seconds) {
    if event is :crashed(paddy) { crashed_at[paddy] = now }
    if event is :restarted(paddy) {
      start = crashed_at.swap_remove(paddy) else panic("it restarted without a crash")
      outages.push(outage(paddy, start, now))
    }
  }

  outages
}

test "random crashes come as often as asked, and last from one second to the longest allowed" {
  outages = random_crashes(Faults { crash_every: 48, max_downtime: 4 }, 10_000)
  expect Set.of(outages.map(crash => crash.end - crash.start)) == Set.of([1, 2, 3, 4])

  // Each paddy crashes about every 50 seconds. The range is three standard deviations either way.
  for paddy in 0..5 {
    expect outages.count(crash => crash.paddy == paddy) is 160..=240
  }
}

test "when the random faults end, no crash begins, and those that have begun run their course" {
  faults = Faults { crash_every: 5, max_downtime: 50 }
  begun = random_crashes(faults, 300).filter(crash => crash.start < 100)
  expect begun.any(crash => crash.end > 101)
  expect random_crashes(Faults { ..faults, until: 100 }, 300) == begun
}

test "the network's faults don't change when controllers crash" {
  faults = Faults { crash_every: 50, max_downtime: 20 }
  expect random_crashes(Faults { ..faults, loss: 30, late: 30, repeat: 30 }, 500)
    == random_crashes(faults, 500)
}

test "the seed decides both the crashes and the network's faults" {
  faults = each(Faults { crash_every: 50 }, Faults { loss: 50 })
  var first = Simulation.new(Scenario { ..calm, faults, seed: 1 })
  var second = Simulation.new(Scenario { ..calm, faults, seed: 2 })
  _ = first.run_for(500)
  _ = second.run_for(500)
  expect first.network.traffic != second.network.traffic
}

test "once faults clear, the paddies take their turns in order again" (
  paddies: FewPaddies,
  turn_seconds: Short,
  seed: Int,
  chances: (Percent, Percent, Percent),
  times: (Short, Short, Short),
) {
  (loss, repeat, late) = chances
  (max_delay, uptime, max_downtime) = times
  faults = Faults {
    loss,
    repeat,
    late,
    max_delay,
    crash_every: 10 * uptime,
    max_downtime,
    until: 1000,
  }

  plan = Plan { paddies, turn_seconds, shut_seconds: each(0, (turn_seconds - 1) / 2) }
  var simulation = Simulation.new(Scenario { ..calm, plan, seed, faults })

  // The last faults run their course.
  _ = simulation.run_for(1000 + max(2 * max_delay, max_downtime))
  simulation.expect_recovery()
}

// Once the faults are over, it may take one timeout, one turn and one vote until all is in order.
fn Simulation.expect_recovery(edit self) {
  Plan { paddies, turn_seconds, .. } = @scenario.plan
  _ = @run_for(turn_seconds + 90)

  handover = if paddies == 1 { 1 } else { 3 }  // A lone paddy needs no witness but itself.
  two_laps = @run_for(2 * paddies * (turn_seconds + handover))
  expect two_laps.events.is_empty() and two_laps.turns.size == 2 * paddies
  for index, paddy in two_laps.turns { expect paddy == (two_laps.turns[0] + index) % paddies }
}

test "nobody gives up, even if a fault lasts for a day" {
  end = 86_400
  start = each(10, 23, 24)  // This is during a turn, as the token arrives, or as it's announced.
  everyone = [0, 1, 2, 3, 4].map(paddy => outage(paddy, start, end))
  outages = each(everyone, copy everyone[..1], copy everyone[1..2], copy everyone[2..])
  var simulation =
    Simulation.new(each(Scenario { ..calm, crashes: outages }, Scenario { ..calm, cuts: outages }))
  _ = simulation.run_for(end)
  simulation.expect_recovery()
}

// A paddy, a start and a length.
type Drawn = List<(Short, Short, Short)>

fn outages_of(drawn: Drawn, paddies: Int) -> List<Outage> {
  drawn.map(((paddy, start, length)) => { outage(paddy % paddies, start - 1, start - 1 + length) })
}

test "after any crashes and cuts, the paddies take their turns in order again" (
  paddies: FewPaddies,
  turn_seconds: Short,
  crashes: Drawn,
  cuts: Drawn,
) {
  var simulation = Simulation.new(Scenario {
    ..calm,
    plan: Plan { paddies, turn_seconds, shut_seconds: each(0, (turn_seconds - 1) / 2) },
    crashes: outages_of(crashes, paddies),
    cuts: outages_of(cuts, paddies),
  })

  _ = simulation.run_for(200)
  simulation.expect_recovery()
}

fn times_of(events: [(Int, Event)], event: Event) -> List<Int> {
  events.filter(timed => timed.1 == event).map(timed => timed.0)
}

// Returns the seconds in which an outage of this paddy begins, and those in which one ends.
fn edges_of(outages: [Outage], paddy: Paddy) -> (List<Int>, List<Int>) {
  var is_out = List.filled(200, false), starts = List<Int>(), ends = List<Int>()
  for fault in outages.filter(fault => fault.paddy == paddy) {
    for now in fault.start..fault.end { is_out[now] = true }
  }

  for now in 0..200 {
    was_out = now > 0 and is_out[now - 1]
    if is_out[now] and not was_out { starts.push(now) }
    if was_out and not is_out[now] { ends.push(now) }
  }

  (starts, ends)
}

test "each crash and cut is an event, whatever else happens in that second" (
  paddies: FewPaddies,
  drawn: Drawn,
  more: Drawn,
) {
  crashes = outages_of(drawn, paddies)
  cuts = crashes + outages_of(more, paddies)
  scenario = Scenario { ..calm, plan: Plan { paddies, turn_seconds: 20 }, crashes, cuts }
  events = Simulation.new(scenario).timed_events(200)
  for paddy in 0..paddies {
    expect (times_of(events, :crashed(paddy)), times_of(events, :restarted(paddy)))
      == edges_of(crashes, paddy)
    expect (times_of(events, :cut_off(paddy)), times_of(events, :reconnected(paddy)))
      == edges_of(cuts, paddy)
  }
}

// Counts the places around the ring from the start of the run.
fn place_of(token: Token, paddies: Int) -> Int { (token.lap - 1) * paddies + token.holder }

// `was_bound` says that it had agreed to a proposal that was later than a token made in that pause.
data Skip { paddy: Paddy, was_bound: Bool }

// Returns the paddies that were passed over between one opening of a gate and the next.
fn skips_in(scenario: Scenario, seconds: Int) -> List<Skip> {
  paddies = scenario.plan.paddies
  var simulation = Simulation.new(scenario), skips = List<Skip>()
  var next_place = 0, bound = Set<Paddy>()
  for _ in 0..seconds {
    earlier = simulation.ring.newest
    _ = simulation.step()
    token = simulation.ring.newest
    for paddy, sluice in simulation.ring.sluices {
      if token != earlier and sluice.controller.memory.promised > token.generation {
        bound.add(paddy)
      }
    }

    if simulation.ring.drawing() is none { continue }
    for place in next_place..place_of(token, paddies) {
      skips.push(Skip { paddy: place % paddies, was_bound: bound.has(place % paddies) })
    }

    next_place = place_of(token, paddies) + 1
    bound.clear()
  }

  skips
}

// This is rule 12 in NOTES.md, with its exception.
test "a paddy with no outage isn't skipped, unless most have one and miss a proposal that it heard" (
  paddies: FewPaddies,
  turn_seconds: Short,
  crashes: Drawn,
  cuts: Drawn,
) {
  for faulty in 1..paddies {
    scenario = Scenario {
      ..calm,
      plan: Plan { paddies, turn_seconds },
      crashes: outages_of(crashes, faulty),
      cuts: outages_of(cuts, faulty),
    }

    for skip in skips_in(scenario, 500) {
      expect skip.paddy < faulty or (2 * faulty > paddies and skip.was_bound)
    }
  }
}

test "a paddy that approves a proposal which the majority misses is taken for silent" {
  cuts = [outage(4, 0, 86), outage(4, 87, 163), outage(3, 56, 90), outage(2, 27, 87)]
  expect skips_in(Scenario { ..calm, plan: Plan { paddies: 5, turn_seconds: 100 }, cuts }, 1000)
    == [Skip { paddy: 1, was_bound: true }]
}

test "a cut that recurs in every lap costs the other paddies no turn" {
  lap_seconds = 5 * 23
  for offset in 0..lap_seconds {
    cuts = List.filled_by(20, lap => {
      outage(2, offset + lap * lap_seconds, offset + lap * lap_seconds + 60)
    })

    expect skips_in(Scenario { ..calm, cuts }, 20 * lap_seconds).all(skip => skip.paddy == 2)
  }
}

test "a holder that confirms before it has opened or crashed keeps its turn, whatever the faults" (
  paddies: FewPaddies,
  loss: Percent,
  seed: Int,
) {
  faults = Faults { loss, repeat: 10, late: 40, crash_every: 300, max_downtime: 30 }
  var simulation =
    Simulation.new(Scenario { ..calm, plan: Plan { paddies, turn_seconds: 5 }, seed, faults })
  var spent = Set<Token>()  // Their holders opened a gate for them, or crashed after taking them.
  for _ in 0..2000 {
    replaced = simulation.ring.newest
    had_taken = simulation.ring.sluices[replaced.holder].controller.memory.latest == replaced
    events = simulation.step()
    for paddy, sluice in simulation.ring.sluices {
      latest = sluice.controller.memory.latest
      if latest.holder == paddy and (sluice.is_open or not sluice.is_up) { spent.add(latest) }
    }

    for event in events {
      :replaced(token, _, confirmed) = event else continue
      if confirmed == replaced.holder and had_taken and not spent.has(replaced) {
        expect token.holder == replaced.holder and token.lap == replaced.lap
      }
    }
  }
}
