import ./controller { Plan }
import ./scenario { Faults, Outage, Percent }

const calm = Scenario { plan: Plan { paddies: 5, turn_seconds: 20 }, seconds: 1 }

data Observed { turns: List<Paddy> = [], events: List<Event> = [] }

fn Simulation.run_for(edit self, seconds: Int) -> Observed {
  var observed = Observed {}
  for _ in 0..seconds {
    before = @ring.drawing()
    observed.events.append(@step())
    expect @ring.sluices.count(sluice => sluice.is_open) <= 1
    if @ring.drawing() is some(paddy) and before != paddy { observed.turns.push(paddy) }
  }

  observed
}

test "a calm run takes turns in order, and nothing else happens" {
  var simulation = Simulation.new(calm)
  expect simulation.run_for(160) == Observed { turns: [0, 1, 2, 3, 4, 0, 1] }
}

test "the ring goes on without a paddy that's down or cut off, and takes it back" {
  outages = [Outage { paddy: 3, start: 10, end: 150 }]
  is_crash = each(true, false)
  var simulation = Simulation.new(
    if is_crash {
      Scenario { ..calm, crashes: outages }
    } else {
      Scenario { ..calm, cuts: outages }
    }
  )
  expect simulation.run_for(150).turns == [0, 1, 2, 4, 0, 1, 2]
  expect simulation.run_for(150).turns.has(3)
}

test "overlapping crashes make one outage, and the token is replaced after it" {
  crashes = [Outage { paddy: 0, start: 10, end: 60 }, Outage { paddy: 0, start: 50, end: 90 }]
  var simulation = Simulation.new(Scenario { ..calm, crashes })
  expect simulation.run_for(90) == Observed { turns: [0], events: [:crashed(0)] }
  after = simulation.run_for(20)
  expect after.turns == [1] and after.events is [:restarted(0), :replaced(_, 5, 0)]
}

type FewPaddies = Int where 1 <= it <= 7
type Short = Int where 1 <= it <= 100

test "once faults clear, the paddies take their turns in order again" (
  paddies: FewPaddies,
  turn_seconds: Short,
  seed: Int,
  chances: (Percent, Percent, Percent),
  times: (Short, Short, Short),
) {
  (loss, repeat, late) = chances
  (max_delay, uptime, max_downtime) = times
  faults = Faults {
    loss,
    repeat,
    late,
    max_delay,
    crash_every: 10 * uptime,
    max_downtime,
    until: 1000,
  }

  var simulation =
    Simulation.new(Scenario { ..calm, plan: Plan { paddies, turn_seconds }, seed, faults })

  // The last faults run their course. Then it may take one timeout, one turn and one vote.
  _ = simulation.run_for(1000 + max(2 * max_delay, max_downtime) + turn_seconds + 90)

  handover = if paddies == 1 { 1 } else { 3 }  // A lone paddy needs no witness but itself.
  two_laps = simulation.run_for(2 * paddies * (turn_seconds + handover))
  expect two_laps.events.is_empty() and two_laps.turns.size == 2 * paddies
  for index, paddy in two_laps.turns { expect paddy == (two_laps.turns[0] + index) % paddies }
}
