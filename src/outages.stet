// Follows scripted outages as time goes by. Each is looked at only when it begins and when it ends,
// so a second costs the same however many there are.
import ./messages { Paddy }
import ./scenario { Outage }

// `change` is 1 where an outage begins, and -1 where it ends.
data Edge { time: Int, paddy: Paddy, change: Int }

pub type Outages {
  upcoming: List<Edge>,    // The soonest is last.
  in_progress: List<Int>,  // How many each paddy has, since they may overlap.
}

pub fn Outages.new(paddies: Size, script: [Outage]) -> Outages {
  var upcoming = List<Edge>()
  for outage in script {
    upcoming.push(Edge { time: outage.start, paddy: outage.paddy, change: 1 })
    upcoming.push(Edge { time: outage.end, paddy: outage.paddy, change: -1 })
  }

  upcoming.sort_by_int(edge => -edge.time)
  Outages { upcoming, in_progress: List.filled(paddies, 0) }
}

pub fn Outages.advance_to(edit self, now: Int) {
  while @upcoming.last() is some(edge) and edge.time <= now {
    @in_progress[edge.paddy] += edge.change
    _ = @upcoming.pop()
  }
}

pub fn Outages.is_out(self, paddy: Paddy) -> Bool { @in_progress[paddy] > 0 }
