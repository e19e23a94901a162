// These tests follow the water through whole runs, and keep their own books from the gates.
import ./helpers { FewPaddies, outage, seconds_in }
import ./report { report }
import ./scenario { Faults, Percent, Scenario }
import ./simulation { Simulation }
import ./timeline { Timeline }

data Account { share: Int, drawn: Int = 0, left_open: Int = 0, dry: Int = 0, longest_dry: Int = 0 }

// `was_behind` is what the paddy was owed for the laps before this one.
data Turn { paddy: Int, lap: Int, was_behind: Int, allowed: Int }

// It reads no meter and shares no code with ration.stet. It takes each lap from the token.
type Bookkeeper {
  simulation: Simulation,
  make_up: Int?,
  shut_seconds: Int,
  accounts: List<Account>,
  turns: List<Turn> = [],
  shuts_at: Int = 0,                // When the open gate is due to be shut, unless there's a crash.
  closings: List<(Int, Int)> = [],  // Each second in which a gate is closing, with its paddy.
}

fn Bookkeeper.watch_second(edit self) {
  before = copy @simulation.ring.sluices
  now = @simulation.now
  _ = @simulation.step()
  for paddy, sluice in copy @simulation.ring.sluices {
    if sluice.is_open and not before[paddy].is_open { @begin_turn(paddy, now) }
    edit account = @accounts[paddy]
    account.dry = if sluice.is_open { 0 } else { account.dry + 1 }
    account.longest_dry = max(account.longest_dry, account.dry)
    if not sluice.is_open and not before[paddy].is_open { continue }

    // A gate is shut just when the turn is over, or a whole closing after a restart.
    if sluice.is_up and not before[paddy].is_up { @shuts_at = now + @shut_seconds }
    expect sluice.is_open == (now < @shuts_at or not sluice.is_up)
    if not sluice.is_open { continue }

    account.drawn += 1
    if not sluice.is_up {
      account.left_open += 1
    } else if @shuts_at - now <= @shut_seconds {
      @closings.push((now, paddy))
    }
  }
}

fn Bookkeeper.begin_turn(edit self, paddy: Int, now: Int) {
  lap = @simulation.ring.newest.lap
  expect not @turns.any(turn => turn.paddy == paddy and turn.lap == lap)

  Account { share, drawn, .. } = @accounts[paddy]
  var allowed = share
  if @make_up is some(extra) {
    allowed = max(min(lap * share - drawn, share + extra), share - share / 2)
  }

  @turns.push(Turn { paddy, lap, was_behind: (lap - 1) * share - drawn, allowed })
  @shuts_at = now + allowed
}

fn Bookkeeper.watch_turns(edit self, count: Int) {
  goal = @turns.size + count
  for _ in 0..500 * count {
    if @turns.size == goal { return }
    @watch_second()
  }

  panic("the turns have stopped")
}

// Shares this brief fit many laps into a trial.
type Brief = Int where 1 <= it <= 20
type Second = Int where 0 <= it <= 200

// A run whose faults are all over by `calm_from`.
data Trial {
  paddies: FewPaddies,
  shares: [Brief; 7],  // Each is that much more than twice the time to close.
  shut_time: Brief?,
  seed: Int,
  chances: (Percent, Percent, Percent),
  uptime: Brief,
  outages: [(FewPaddies, Second, Second); 2],  // One is a crash and one is a cut.
}

const calm_from = 500

fn Trial.share(self, paddy: Int) -> Positive { @shares[paddy] + 2 * (@shut_time else 0) }

fn Trial.scenario(self, make_up: Brief?) -> Scenario {
  (loss, repeat, late) = @chances
  [crash, cut] = @outages.map(((paddy, start, length)) => {
    outage(paddy % @paddies, start, start + length)
  }) else panic("there are two")

  var plan = Plan { paddies: @paddies, turn_seconds: @share(0), shut_seconds: @shut_time else 0 }
  for paddy in 1..@paddies { plan.shares[paddy] = @share(paddy) }
  if make_up is some(extra) { plan.make_up = extra }
  faults = Faults {
    loss,
    repeat,
    late,
    max_delay: 40,
    crash_every: 50 * @uptime,
    max_downtime: 40,
    until: 400,
  }

  Scenario { plan, seconds: calm_from, seed: @seed, faults, crashes: [crash], cuts: [cut] }
}

// Returns the books as they stand at the end of the run.
fn Trial.watch(self, make_up: Brief?) -> Bookkeeper {
  var keeper = Bookkeeper {
    simulation: Simulation.new(@scenario(make_up)),
    make_up: if make_up is some(extra) { extra } else { none },
    shut_seconds: @shut_time else 0,
    accounts: List.filled_by(@paddies, paddy => Account { share: @share(paddy) }),
  }

  for _ in 0..calm_from { keeper.watch_second() }
  keeper
}

test "once faults clear, every paddy is paid all that it's owed" (trial: Trial, make_up: Brief) {
  var keeper = trial.watch(make_up)

  // One turn and one vote may still be out of order. Then each lap pays what it may of each debt.
  keeper.watch_turns(2 + trial.paddies)
  loop {
    earlier = copy keeper.turns.last_items(trial.paddies)
    keeper.watch_turns(trial.paddies)
    for index, turn in keeper.turns.last_items(trial.paddies) {
      expect turn.paddy == earlier[index].paddy and turn.lap == earlier[index].lap + 1
      expect max(turn.was_behind, 0) == max(earlier[index].was_behind - make_up, 0)
    }

    if earlier.all(turn => turn.was_behind <= 0) { break }
  }
}

test "the report agrees with the books, whatever the faults" (trial: Trial, make_up: Brief?) {
  keeper = trial.watch(make_up)
  var scenario = trial.scenario(make_up)
  scenario.plan.shares[0] = trial.share(0)  // Even a lone paddy gets the extra columns.
  rows = report(scenario.plan, Timeline.of(scenario)).lines().map(line => line.words().list())

  turn_rows = rows.filter(row => row.get(4) is some("waters" | "waters,"))
  expect turn_rows.size == keeper.turns.size
  for index, turn in keeper.turns {
    row = turn_rows[index]
    expect row[3] == "{turn.paddy + 1}"
    if turn.allowed == keeper.accounts[turn.paddy].share {
      expect row.size == 5
    } else {
      expect seconds_in(row[6]) == turn.allowed
      expect row[9] == if turn.was_behind > 0 { "behind" } else { "ahead" }
    }
  }

  var closings = List<(Int, Int)>(), now = 0
  for row in rows[1..rows.size - 6 - trial.paddies] {
    if row[1] == "*" { continue }
    end = now + seconds_in(row[1])
    if row[2..] is ["paddy", whose, "gate", "is", "closing"] {
      number = whose.trim_suffix("'s").to_int() else panic("not a paddy")
      for second in now..end { closings.push((second, number - 1)) }
    }

    now = end
  }

  expect closings == keeper.closings and now == calm_from
  expect seconds_in(rows[rows.size - 3][2])
    == calm_from - keeper.accounts.sum(account => account.drawn)

  // A share falls due each time that the turn reaches a paddy or goes past it.
  places = if keeper.turns.last() is some(last) {
    (last.lap - 1) * trial.paddies + last.paddy + 1
  } else {
    0
  }

  for paddy, account in keeper.accounts {
    var owed = -account.drawn
    for _ in paddy..places by trial.paddies { owed += account.share }
    row = rows[rows.size - 4 - trial.paddies + paddy]
    expect row[1] == "{keeper.turns.count(turn => turn.paddy == paddy)}"
    expect row[2..].map(cell => seconds_in(cell))
      == [account.drawn, account.left_open, account.share, owed, account.longest_dry]
  }
}
