// What the tests of several modules share.
import time
import ./canal { Plan }
import ./scenario { Outage, Scenario }
import ./status { Status }
import ./timeline { Timeline }

pub type FewPaddies = Int where 1 <= it <= 7
pub type Short = Int where 1 <= it <= 100

// With no faults, the first paddy waters from 2 to 22, and the second from 25 to 45.
pub const calm = Scenario { plan: Plan { paddies: 5, turn_seconds: 20 }, seconds: 200 }

pub fn outage(paddy: Int, start: Int, end: Int) -> Outage { Outage { paddy, start, end } }

// Returns what goes on between the start of the first turn and the start of the next.
pub fn between_turns(scenario: Scenario) -> List<Status> {
  statuses = Timeline.of(scenario).spans[2..].map(span => span.status)
  next_turn =
    statuses.find_where(status => status is :watering(_, _, _)) else panic("no second turn")
  copy statuses[..next_turn]
}

// Reads a length such as 1h5s back from the report.
pub fn seconds_in(text: Str) -> Int {
  length = time.parse_duration(text) else panic("not a length")
  length.seconds()
}
