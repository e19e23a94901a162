// Runs a scenario, and records what happened in every second of it.
import ./network { Traffic }
import ./scenario { Scenario }
import ./schedule { is_on_time }
import ./simulation { Event, Simulation }
import ./status { Status, status_of }

// A stretch of time in which the status stayed the same. `end` isn't part of it.
pub data Span { start: Int, end: Int, status: Status }

pub data Timeline {
  spans: List<Span>,
  events: List<(Int, Event)>,
  traffic: Traffic,
  meters: ProofOnly<List<Int>> = proof_only([]),  // What each gate's meter reads at the end.
}

// The spans follow each other from 0 to `end`, with no gap and no overlap, and none is empty.
pub spec fn covers_every_second(spans: [Span], end: Int) -> Bool {
  (spans.last()?.end else 0) == end and every index, span in spans {
    span.start < span.end and span.start == (if index == 0 { 0 } else { spans[index - 1].end })
  }
}

// How long the spans say that this paddy was watering, closing or left open.
pub spec fn seconds_drawn(spans: [Span], paddy: Int) -> Int {
  spans.sum(span => {
    if span.status is :watering(drawing, _, _) | :closing(drawing) | :left_open(drawing)
        and drawing == paddy {
      span.end - span.start
    } else {
      0
    }
  })
}

pub fn Timeline.of(scenario: Scenario) -> Timeline {
  claim covers_every_second(result.spans, scenario.seconds)

  // Each second that a gate is open, closing or not, is put down once to its paddy.
  claim result.meters.size == scenario.plan.paddies
  claim every paddy, meter in result.meters { seconds_drawn(result.spans, paddy) == meter }

  var simulation = Simulation.new(scenario), token_made_at = 0
  var spans = List<Span>(), events = List<(Int, Event)>()
  for now in 0..scenario.seconds {
    // Each second leaves the gates on time for the next.
    invariant every sluice in simulation.ring.sluices { is_on_time(sluice) }

    // There's a meter for each paddy.
    invariant simulation.ring.sluices.size == scenario.plan.paddies

    // The spans so far account for all that each meter reads.
    invariant every paddy, sluice in simulation.ring.sluices {
      seconds_drawn(spans, paddy) == sluice.meter
    }

    token = simulation.ring.newest
    for event in simulation.step() { events.push((now, event)) }
    if simulation.ring.newest != token { token_made_at = now }

    status = status_of(simulation, now - token_made_at)
    if spans.last()?.status == status {
      spans[spans.size - 1].end = now + 1
    } else {
      spans.push(Span { start: now, end: now + 1, status })
    }
  }

  Timeline {
    spans,
    events,
    traffic: simulation.network.traffic,
    meters: proof_only(simulation.ring.sluices.map(sluice => sluice.meter)),
  }
}
