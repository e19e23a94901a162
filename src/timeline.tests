import ./controller { Plan }
import ./scenario { Faults, Outage, Percent }

// With no faults, the first paddy waters from 2 to 22, and the second from 25 to 45.
const calm = Scenario { plan: Plan { paddies: 5, turn_seconds: 20 }, seconds: 200 }

fn outage(paddy: Int, start: Int, end: Int) -> Outage { Outage { paddy, start, end } }

// Returns what goes on between the start of the first turn and the start of the next.
fn between_turns(scenario: Scenario) -> List<Status> {
  statuses = Timeline.of(scenario).spans[2..].map(span => span.status)
  next_turn = statuses.find_where(status => status is :watering(_)) else panic("no second turn")
  copy statuses[..next_turn]
}

test "a calm run has only turns and handovers" {
  expect Timeline.of(Scenario { ..calm, seconds: 30 }).spans == [
    Span { start: 0, end: 2, status: :paused(:handover(0)) },
    Span { start: 2, end: 22, status: :watering(0) },
    Span { start: 22, end: 25, status: :paused(:handover(1)) },
    Span { start: 25, end: 30, status: :watering(1) },
  ]
}

test "a lost token, and a lost announcement, are told apart" {
  expect between_turns(Scenario { ..calm, cuts: [outage(1, 22, 23)] })
    == [:paused(:handover(1)), :paused(:token_late(1)), :paused(:unwitnessed(1))]
  expect between_turns(Scenario { ..calm, cuts: [outage(1, 23, 24)] })
    == [:paused(:handover(1)), :paused(:unwitnessed(1))]
}

test "a crash leaves a gate open, and the restart leaves the token lost" {
  expect between_turns(Scenario { ..calm, crashes: [outage(0, 10, 15)] })
    == [:left_open(0), :paused(:lost_in_crash(0)), :paused(:voting(1)), :paused(:handover(1))]
}

test "a token that's passed to a dead controller is replaced" {
  expect between_turns(Scenario { ..calm, crashes: [outage(1, 10, 200)] })
    == [:paused(:holder_down(1)), :paused(:voting(0)), :paused(:handover(2))]
}

test "a gate that's shut, but can't be heard from, holds everyone up" {
  statuses = between_turns(Scenario { ..calm, cuts: [outage(0, 10, 100)] })
  expect statuses.has(:paused(:unconfirmed(1, 0)))
}

test "nobody waters while most controllers are down" {
  crashes = [2, 3, 4].map(paddy => outage(paddy, 10, 100))
  expect between_turns(Scenario { ..calm, crashes })
    == [:paused(:too_few_up), :paused(:unwitnessed(1))]
}

test "a vote whose proposer crashes is taken up by another" {
  statuses = between_turns(Scenario { ..calm, crashes: [outage(1, 10, 200), outage(0, 54, 55)] })
  expect statuses[..3] == [:paused(:holder_down(1)), :paused(:voting(0)), :paused(:holder_down(1))]

  restarted = Scenario { ..calm, crashes: [outage(1, 10, 55), outage(0, 54, 55)] }
  expect between_turns(restarted).has(:paused(:proposer_crashed))
}

test "the spans cover every second, and agree with the gates" (seed: Int, loss: Percent) {
  faults = Faults { loss, repeat: 10, late: 10, crash_every: 300, max_downtime: 60 }
  scenario = Scenario { ..calm, seconds: 1000, seed, faults }
  var simulation = Simulation.new(scenario)
  for span in Timeline.of(scenario).spans {
    expect span.start == simulation.now and span.start < span.end
    for _ in span.start..span.end {
      _ = simulation.step()
      for paddy, sluice in simulation.ring.sluices {
        expect (span.status == :watering(paddy)) == (sluice.is_open and sluice.is_up)
        expect (span.status == :left_open(paddy)) == (sluice.is_open and not sluice.is_up)
      }
    }
  }

  expect simulation.now == 1000
}
