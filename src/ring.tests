import random
import ./helpers { FewPaddies }

// A ring whose network is in the test's hands. It checks the rules after every step, from the gates
// and the messages alone.
type Bench {
  ring: Ring,
  sent: List<Message> = [],
  next_unsent: Size = 0,         // How much of `sent` the calm network has dealt with.
  holding: List<Token?>,         // The token that each paddy last announced.
  used: Set<Token> = Set(),      // The tokens that have opened a gate.
  current: Token = first_token,  // The first token of the latest generation.
  newest: Token = first_token,   // The latest token that was passed.
  turns: List<Paddy> = [],
  closed_for: Int = 0,  // Real seconds of closing since the gate opened or was restarted.
}

fn Bench.new(paddies: Int, shut_seconds: Size = 0) -> Bench {
  var holding = List<Token?>()
  holding.grow_to(paddies, none)
  holding[0] = first_token
  Bench {
    ring: Ring.new(Plan { paddies, turn_seconds: 4 + 2 * shut_seconds, shut_seconds }),
    holding,
  }
}

fn Bench.record(edit self, paddy: Paddy, was_open: Bool, message: Message?) {
  expect @ring.sluices.count(sluice => sluice.is_open) <= 1
  if @ring.sluices[paddy].is_open and not was_open {
    token = @holding[paddy] else panic("a gate opened with no token")
    expect token.holder == paddy and token.generation == @current.generation
    expect not @used.has(token)
    expect @used.all(earlier => (earlier.lap, earlier.holder) < (token.lap, paddy))
    @used.add(token)
    @turns.push(paddy)
    @closed_for = 0
  }

  if was_open and not @ring.sluices[paddy].is_open { expect @closed_for >= @ring.plan.shut_seconds }

  if message is some(:announce(token)) { @holding[paddy] = token }
  if message is some(:pass(token)) and token.generation > @current.generation {
    @check_replacement(token)
  }

  if message is some(:pass(token)) and token > @newest { @newest = token }
  if message is some(:approve(_, _, _) | :propose(_)) { expect not @ring.sluices[paddy].is_open }
  if message is some(sent) { @sent.push(sent) }
}

fn Bench.check_replacement(edit self, token: Token) {
  var approvers = Set.of([token.generation.issuer]), witnesses = Set.of([@newest.holder])
  for message in @sent {
    if message is :witness(seen, by) and seen == @newest { witnesses.add(by) }
    if message is :approve(generation, by, _) and generation == token.generation {
      approvers.add(by)
    }
  }

  expect 2 * approvers.size > @ring.sluices.size
  expect @ring.sluices.all(sluice => not sluice.is_open)

  // If the old token had the witnesses to open a gate, that gate's own controller has answered.
  if 2 * witnesses.size > @ring.sluices.size { expect approvers.has(@newest.holder) }
  @current = token
}

fn Bench.tick(edit self, paddy: Paddy) {
  was_open = @ring.sluices[paddy].is_open
  message = @ring.tick(paddy)
  @record(paddy, was_open, message)
}

fn Bench.deliver(edit self, paddy: Paddy, message: Message) {
  was_open = @ring.sluices[paddy].is_open
  answer = @ring.deliver(paddy, message)
  @record(paddy, was_open, answer)
}

fn Bench.restart(edit self, paddy: Paddy) {
  was_open = @ring.sluices[paddy].is_open
  if was_open { @closed_for = 0 }
  @ring.restart(paddy)
  @record(paddy, was_open, none)
}

fn Bench.flow(edit self) {
  if @ring.sluices.any(sluice => sluice.is_up and sluice.controller.is_closing()) {
    @closed_for += 1
  }

  @ring.flow()
}

// Runs on a network that delivers each message once, a second later, except to the deaf paddies.
fn Bench.run(edit self, seconds: Int, deaf: [Paddy] = []) {
  for _ in 0..seconds {
    arriving = copy @sent[@next_unsent..]
    @next_unsent = @sent.size
    for paddy in 0..@ring.sluices.size {
      for message in arriving {
        if (message.recipient() else paddy) == paddy and not deaf.has(paddy) {
          @deliver(paddy, message)
        }
      }

      @tick(paddy)
    }

    @flow()
  }
}

fn Bench.run_until_drawing(edit self, paddy: Paddy, deaf: [Paddy] = []) {
  for _ in 0..500 {
    if @ring.drawing() == paddy { return }
    @run(1, deaf)
  }

  panic("paddy {paddy} never got its turn")
}

test "with no faults, the turns go around the ring in order" {
  paddies = each(1..=6)
  var bench = Bench.new(paddies)
  bench.run(100)
  expect bench.turns.size >= 12 and bench.current == first_token
  for index, paddy in bench.turns { expect paddy == index % paddies }
  for index, token in bench.used.keys() { expect token.lap == index / paddies + 1 }
}

test "a crash leaves the gate open, and nobody else draws until it's confirmed shut" {
  var bench = Bench.new(5)
  bench.run_until_drawing(1)
  bench.ring.crash(1)
  bench.run(600)
  expect bench.ring.drawing() == 1 and bench.current == first_token

  // Now the gate is shut, but nobody has been told.
  bench.ring.restart(1)
  bench.run(20, deaf: [1])
  expect bench.ring.drawing() is none and bench.current == first_token
  bench.run_until_drawing(2)
  expect bench.turns == [0, 1, 2] and bench.current != first_token
}

test "a token that went to a dead controller is replaced without it, and later opens nothing" {
  var bench = Bench.new(5)
  bench.run_until_drawing(0)
  bench.ring.crash(1)
  bench.run_until_drawing(2)
  expect bench.turns == [0, 2]

  // The old token turns up at a controller that has heard nothing of the replacement.
  late = Token { ..first_token, turn: 1, holder: 1 }
  expect bench.sent.has(:pass(late))
  bench.ring.restart(1)
  bench.deliver(1, :pass(late))
  expect bench.ring.sluices[1].controller.role is :asking(_)
  bench.run_until_drawing(1)
  expect bench.turns == [0, 2, 3, 4, 0, 1] and not bench.used.has(late)
}

test "a minority waters nothing and replaces nothing" {
  var bench = Bench.new(4)
  for paddy in [2, 3] { bench.ring.crash(paddy) }
  bench.run(600)
  expect bench.turns.is_empty() and bench.current == first_token
}

// One step of a hostile world. Clocks run at any speed, and any message that was ever sent may
// arrive anywhere, any number of times. Recent ones are likelier, so that the ring gets somewhere.
fn Bench.misbehave(edit self, edit rng: random.Rng) {
  if rng.below(10) == 0 { @flow() }
  paddy = rng.below(@ring.sluices.size)
  match rng.below(100) {
    0 => @ring.crash(paddy)
    1..=3 => @restart(paddy)
    4..=5 => for _ in 0..40 { @tick(paddy) }
    6..=25 => @tick(paddy)
    26..=35 => if rng.choice(@sent) is some(message) { @deliver(paddy, message) }
    else => if rng.choice(@sent.last_items(6)) is some(message) {
      @deliver(message.recipient() else paddy, message)
    }
  }
}

test "the rules hold in a hostile world, and afterward every paddy gets its turn" (
  paddies: FewPaddies,
  seed: Int,
) {
  shut_seconds = each(0, 3)
  var bench = Bench.new(paddies, shut_seconds), rng = random.new(seed)
  for _ in 0..3000 { bench.misbehave(edit rng) }

  for paddy in 0..paddies {
    if not bench.ring.sluices[paddy].is_up { bench.restart(paddy) }
  }

  bench.next_unsent = bench.sent.size
  bench.run(120)
  bench.turns.clear()
  bench.run((bench.ring.plan.turn_seconds + 3) * paddies)
  expect Set.of(bench.turns).size == paddies
}
