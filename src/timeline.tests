import ./canal { Plan }
import ./helpers { between_turns, calm, outage }
import ./scenario { Faults, Percent }

test "a calm run has only turns and handovers" {
  expect Timeline.of(Scenario { ..calm, seconds: 30 }).spans == [
    Span { start: 0, end: 2, status: :paused(:handover(0)) },
    Span { start: 2, end: 22, status: :watering(0, 1, 20) },
    Span { start: 22, end: 25, status: :paused(:handover(1)) },
    Span { start: 25, end: 30, status: :watering(1, 1, 20) },
  ]
}

const slow_gates = Scenario { ..calm, plan: Plan { ..calm.plan, shut_seconds: 6 } }

test "closing is the last part of a turn" {
  expect Timeline.of(Scenario { ..slow_gates, seconds: 30 }).spans == [
    Span { start: 0, end: 2, status: :paused(:handover(0)) },
    Span { start: 2, end: 16, status: :watering(0, 1, 20) },
    Span { start: 16, end: 22, status: :closing(0) },
    Span { start: 22, end: 25, status: :paused(:handover(1)) },
    Span { start: 25, end: 30, status: :watering(1, 1, 20) },
  ]
}

test "a gate that a crash left open takes the whole time to close, even if it was partway" {
  crash = each(10, 16, 19, 22)  // The last is the very second in which it would have been shut.
  spans = Timeline.of(Scenario { ..slow_gates, seconds: 32, crashes: [outage(0, crash, 25)] }).spans
  expect spans.last_items(3) == [
    Span { start: crash, end: 25, status: :left_open(0) },
    Span { start: 25, end: 31, status: :closing(0) },
    Span { start: 31, end: 32, status: :paused(:lost_in_crash(0)) },
  ]
}

test "a second crash starts the closing over, and the vote waits for the gate to be seated" {
  crashes = [outage(0, 10, 60), outage(0, 65, 66)]
  expect Timeline.of(Scenario { ..slow_gates, seconds: 80, crashes }).spans[2..] == [
    Span { start: 10, end: 60, status: :left_open(0) },
    Span { start: 60, end: 65, status: :closing(0) },
    Span { start: 65, end: 66, status: :left_open(0) },
    Span { start: 66, end: 72, status: :closing(0) },
    Span { start: 72, end: 77, status: :paused(:unconfirmed(1, 0)) },  // It asks again at 75.
    Span { start: 77, end: 80, status: :paused(:handover(1)) },
  ]
}

test "a gate that's already shut needs no closing" {
  crash = each(outage(0, 23, 24), outage(1, 23, 24), outage(1, 24, 26), outage(3, 10, 18))
  statuses = between_turns(Scenario { ..slow_gates, crashes: [crash] })
  expect statuses[0] == :closing(0) and statuses[1..].all(status => status is :paused(_))
}

// Returns each turn's paddy, and how long it watered with its controller up.
fn turn_lengths(scenario: Scenario) -> List<(Int, Int)> {
  var lengths = List<(Int, Int)>()
  for span in Timeline.of(scenario).spans {
    if span.status is :watering(paddy, _, _) { lengths.push((paddy, span.end - span.start)) }
  }

  lengths
}

test "each paddy waters for its own share, even after a restart" {
  plan = Plan { paddies: 3, turn_seconds: 20, shares: Map.of_pairs([(1, 45), (2, 1)]) }
  expect turn_lengths(Scenario { ..calm, plan, crashes: [outage(1, 80, 85)] })[..6]
    == [(0, 20), (1, 45), (2, 1), (0, 20), (1, 45), (2, 1)]
}

test "lost water is made up, and water from a gate that was left open is paid back" {
  plan = Plan { paddies: 3, turn_seconds: 20, make_up: 7 }

  // The second paddy draws 2 seconds of its first 20, or 45.
  (restart, lengths) = each((27, [1, 27, 27, 24, 20]), (70, [1, 10, 10, 15, 20]))
  turns = turn_lengths(Scenario { ..calm, plan, seconds: 400, crashes: [outage(1, 26, restart)] })
  expect turns.filter(turn => turn.0 == 1).map(turn => turn.1)[..5] == lengths
}

test "the spans cover every second, and agree with the gates" (seed: Int, loss: Percent) {
  faults = Faults { loss, repeat: 10, late: 10, crash_every: 300, max_downtime: 60 }
  scenario = Scenario { ..each(calm, slow_gates), seconds: 1000, seed, faults }
  var simulation = Simulation.new(scenario)
  for span in Timeline.of(scenario).spans {
    expect span.start == simulation.now and span.start < span.end
    for _ in span.start..span.end {
      _ = simulation.step()
      for paddy, sluice in simulation.ring.sluices {
        expect (span.status is :watering(drawing, _, _) | :closing(drawing) and drawing == paddy)
          == (sluice.is_open and sluice.is_up)
        expect (span.status == :left_open(paddy)) == (sluice.is_open and not sluice.is_up)
      }
    }
  }

  expect simulation.now == 1000
}

test "the timeline has every event, in order and under its own second" (seed: Int) {
  // These faults are so frequent that many seconds have several events.
  faults = Faults { loss: 10, crash_every: 30, max_downtime: 3, until: 400 }
  cuts = [outage(1, 50, 90), outage(2, 50, 90)]
  scenario = Scenario { ..calm, seconds: 500, seed, faults, cuts }
  var simulation = Simulation.new(scenario), events = List<(Int, Event)>()
  for now in 0..500 { events.append(simulation.step().map(event => (now, event))) }
  expect Timeline.of(scenario).events == events
}
