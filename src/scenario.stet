// What a run simulates. All times are in seconds from its start.
import ./canal { Plan, Positive }
import ./messages { Paddy }

pub type Percent = Int where 0 <= it <= 100, "has to be from 0 to 100"

// Faults that strike at random.
pub data Faults {
  loss: Percent = 0,
  repeat: Percent = 0,
  late: Percent = 0,
  max_delay: Positive = 60,
  crash_every: Positive? = none,  // How long each controller stays up, on average.
  max_downtime: Positive = 600,
  until: Int? = none,  // No more strike from this time on.
}

pub fn Faults.at(self, now: Int) -> Faults {
  if @until is some(end) and now >= end { Faults {} } else { self }
}

// A stretch of time in which one paddy's controller is out of action. `end` isn't part of it.
pub data Outage { paddy: Paddy, start: Int, end: Int }

pub data Scenario {
  plan: Plan,
  seconds: Positive,
  seed: Int = 1,
  faults: Faults = Faults {},
  crashes: List<Outage> = [],
  cuts: List<Outage> = [],  // The controller runs, but whatever is sent to it or by it is lost.
}
