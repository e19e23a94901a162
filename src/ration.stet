// How much water one paddy gets. All amounts are seconds with the gate open.
import ./canal { Plan, Positive }
import ./messages { Paddy }

pub data Ration {
  share: Positive,
  make_up: Positive? = none,  // How much longer than its share a turn may be, if water is made up.
}

pub fn Ration.new(plan: Plan, paddy: Paddy) -> Ration {
  Ration { share: plan.shares.get(paddy) else plan.turn_seconds, make_up: plan.make_up }
}

// Returns what the paddy is due for that many laps, less what it has drawn. A long share that's
// missed for many short laps doesn't fit in an Int.
pub fn Ration.owed(self, laps: Int, drawn: Int) -> i128 { i128(laps) * @share - drawn }

// Returns the length of the paddy's turn in this lap, given all that it drew before.
pub fn Ration.allowance(self, lap: Int, drawn: Int) -> Positive {
  claim if @make_up is none { result == @share }

  // The others aren't kept waiting, and the rice doesn't go dry.
  claim result <= @share + (@make_up else 0) and 2 * result >= @share

  // It gets more than its share only as far as it's behind, and less only as far as it's ahead.
  claim if result > @share { drawn + result <= lap * @share }
  claim if result < @share { drawn + result >= lap * @share }

  // The turn settles the account, unless it's as long or as short as a turn may be.
  claim if @make_up is some(extra) {
    (drawn + result >= lap * @share or result == @share + extra)
      and (drawn + result <= lap * @share or 2 * (result - 1) < @share)
  }

  extra = @make_up else return @share
  Int(@owed(lap, drawn).clamp(@share.ceil_div(2), @share + extra))
}

test "a turn is allowed what's owed, from half a share to a share and the extra time" {
  ration = Ration { share: 301, make_up: 60 }
  expect [0, 241, 242, 301, 450, 451, 452, 5000].map(drawn => ration.allowance(2, drawn))
    == [361, 361, 360, 301, 152, 151, 151, 151]
  expect Ration { share: 1, make_up: 60 }.allowance(2, 5000) == 1
}

test "if water isn't made up, a turn is always allowed its share" {
  expect Ration { share: 301 }.allowance(2, each(0, 301, 5000)) == 301
}

test "a debt may be too large for an Int" {
  share = 1_000_000_000_000
  expect Ration { share, make_up: 60 }.allowance(100_000_000, 0) == share + 60
}
