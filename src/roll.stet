// Keeps track of which controllers have answered a question.
import ./messages { Paddy }

pub fn makes_majority(count: Int, paddies: Size) -> Bool { 2 * count > paddies }

// There's one flag for each paddy, so a repeated answer can't count twice.
pub data Roll { answered: List<Bool> }

// Starts a roll in which only the paddy that's asking has answered.
pub fn Roll.new(paddies: Size, asker: Paddy) -> Roll {
  var answered = List.filled(paddies, false)
  answered[asker] = true
  Roll { answered }
}

pub fn Roll.add(edit self, paddy: Paddy) { @answered[paddy] = true }

pub fn Roll.has(self, paddy: Paddy) -> Bool { @answered[paddy] }

pub fn Roll.count(self) -> Int { @answered.count(has_answered => has_answered) }

pub fn Roll.is_majority(self) -> Bool { makes_majority(@count(), @answered.size) }

// Returns the next paddy around the ring that has answered, or `paddy` itself if no other has.
pub fn Roll.next_after(self, paddy: Paddy) -> Paddy {
  for next in paddy + 1..@answered.size {
    if @answered[next] { return next }
  }

  for next in 0..paddy {
    if @answered[next] { return next }
  }

  paddy
}

test "half isn't a majority, however often it answers" {
  var roll = Roll.new(4, 0)
  roll.add(2)
  roll.add(2)
  expect not roll.is_majority()
  roll.add(3)
  expect roll.is_majority()
}

test "the next paddy is the nearest that answered, around the ring" {
  roll = Roll { answered: [false, true, false, true, false] }
  expect [0, 1, 2, 3, 4].map(paddy => roll.next_after(paddy)) == [1, 3, 3, 1, 1]
  expect Roll.new(3, 1).next_after(1) == 1
}
