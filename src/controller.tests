const plan = Plan { paddies: 5, turn_seconds: 10 }
const second_token = Token { ..first_token, turn: 1, holder: 1 }
const proposal = Generation { round: 1, issuer: 2 }

fn known(token: Token) -> KnownTurn { KnownTurn { token, is_unused: false } }

fn unused(token: Token) -> KnownTurn { KnownTurn { token, is_unused: true } }

// Returns what the controller sends in that many seconds.
fn Controller.run_for(edit self, seconds: Int) -> List<Message> {
  var sent = List<Message>()
  for _ in 0..seconds {
    if @tick(0, true) is some(message) { sent.push(message) }
  }

  sent
}

// Returns the first paddy's controller, just as it opens its gate.
fn watering_with(witnesses: [Paddy], shut_seconds: Size = 0) -> Controller {
  var holder = Controller.new(Plan { ..plan, shut_seconds }, 0)
  for paddy in witnesses { _ = holder.receive(:witness(first_token, paddy)) }
  _ = holder.tick(0, true)
  expect holder.has_gate_open()
  holder
}

test "the holder opens its gate only once a majority has witnessed its turn" {
  var holder = Controller.new(plan, 1)
  expect holder.receive(:pass(second_token)) == :announce(second_token)
  _ = holder.receive(:witness(second_token, 2))
  _ = holder.receive(:witness(second_token, 2))
  _ = holder.receive(:witness(first_token, 3))
  expect holder.run_for(1000).all(message => message == :announce(second_token))
  expect not holder.has_gate_open()

  _ = holder.receive(:witness(second_token, 3))
  _ = holder.tick(0, true)
  expect holder.has_gate_open()
}

test "a turn ends on time, and the token skips a paddy that was silent throughout" {
  var holder = watering_with([2, 4])
  _ = holder.run_for(9)
  expect holder.has_gate_open()
  expect holder.tick(0, true) == :pass(Token { ..second_token, holder: 2 })
  expect not holder.has_gate_open()
}

test "a holder starts closing early, and passes and confirms nothing until the gate is seated" {
  var holder = watering_with([1, 2], shut_seconds: 3)
  for second in 1..=100 {
    expect holder.tick(second, false) is none | some(:announce(_))
    expect holder.receive(:propose(proposal)) is none
    expect holder.has_gate_open() and holder.is_closing() == (second >= 7)
  }

  expect holder.tick(101, true) == :pass(second_token)
  expect not holder.has_gate_open() and not holder.is_closing()
}

test "a turn's length is fixed when the gate opens, from the token's lap and the meter" {
  (meter, length) = each((0, 14), (18, 12), (20, 10), (23, 7), (500, 5))
  token = Token { ..second_token, lap: 3 }
  var holder = Controller.new(Plan { ..plan, make_up: 4 }, 1)
  _ = holder.receive(:pass(token))
  for paddy in [2, 3] { _ = holder.receive(:witness(token, paddy)) }
  for second in 0..=length {
    _ = holder.tick(meter + second, true)
    expect holder.has_gate_open() == (second < length)
  }
}

test "the token is sent again until its new holder announces it" {
  var passer = watering_with([1, 2])
  _ = passer.run_for(10)
  expect passer.run_for(10) == [:pass(second_token), :pass(second_token)]
  expect passer.receive(:announce(second_token)) == :witness(second_token, 0)
  expect passer.run_for(10).is_empty()
}

test "a repeated token, another paddy's token and an old announcement are ignored" {
  var holder = Controller.new(plan, 1)
  _ = holder.receive(:pass(second_token))
  expect holder.receive(:pass(second_token)) is none
  expect holder.receive(:pass(Token { ..first_token, turn: 2, holder: 2 })) is none
  expect holder.receive(:announce(first_token)) is none
}

// Returns the third paddy's controller, just as it gives the token up for lost.
fn proposing() -> Controller {
  var proposer = Controller.new(plan, 2)
  expect proposer.run_for(35).is_empty()
  expect proposer.tick(0, true) == :propose(proposal)
  proposer
}

fn Controller.only_proposes(edit self) -> Bool {
  @run_for(10_000).all(message => message == :propose(proposal))
}

test "a majority can't replace the token while the latest holder is silent" {
  var proposer = proposing()
  _ = proposer.receive(:approve(proposal, 3, known(second_token)))
  for paddy in [0, 4] {
    _ = proposer.receive(:approve(proposal, paddy, known(first_token)))
  }

  expect proposer.only_proposes()

  _ = proposer.receive(:approve(proposal, 1, known(second_token)))
  expect proposer.tick(0, true) == :pass(Token { generation: proposal, turn: 2, holder: 2, lap: 1 })
}

test "the latest holder's word can't replace the token without a majority" {
  var proposer = proposing()
  for _ in 0..3 {
    _ = proposer.receive(:approve(proposal, 0, known(first_token)))
  }

  _ = proposer.receive(:approve(Generation { round: 0, issuer: 2 }, 1, known(first_token)))
  expect proposer.only_proposes()
}

test "a replacement waits a little for the paddy that's next in line, and then skips it" {
  var proposer = proposing()
  for paddy in [0, 3] {
    _ = proposer.receive(:approve(proposal, paddy, known(first_token)))
  }

  expect proposer.run_for(14).all(message => message == :propose(proposal))
  expect proposer.tick(0, true) == :pass(Token { generation: proposal, turn: 1, holder: 2, lap: 1 })
}

test "a replacement begins the next lap if it's numbered no higher than the latest known turn" {
  (previous, holder, lap) = each((1, 2, 7), (2, 3, 7), (3, 1, 8))
  latest = Token { ..first_token, turn: 30, holder: previous, lap: 7 }
  var proposer = proposing()
  for paddy in [1, 3] {
    _ = proposer.receive(:approve(proposal, paddy, known(latest)))
  }

  expect proposer.run_for(15).has(:pass(Token { generation: proposal, turn: 31, holder, lap }))
}

test "an unused turn goes back to its holder in the same lap, with no wait for the next in line" {
  latest = Token { ..first_token, turn: 30, holder: 3, lap: 7 }
  var proposer = proposing()
  for paddy in each([1, 3], [3, 1]) {
    _ = proposer.receive(
      :approve(proposal, paddy, if paddy == 3 { unused(latest) } else { known(latest) })
    )
  }

  expect proposer.tick(0, true) == :pass(Token { ..latest, generation: proposal })
}

test "an unused turn isn't given again if a later turn is known" {
  later = Token { ..first_token, turn: 2, holder: 3 }
  older = Message.approve(proposal, 1, unused(second_token))
  newer = Message.approve(proposal, 3, known(later))
  var proposer = proposing()
  for message in each([older, newer], [newer, older]) { _ = proposer.receive(message) }
  expect proposer.run_for(15).has(:pass(Token { generation: proposal, turn: 3, holder: 1, lap: 2 }))
}

test "a holder tells every proposer that its turn is unused, until it crashes" {
  var holder = Controller.new(plan, 1)
  _ = holder.receive(:pass(second_token))
  rival = Generation { round: 1, issuer: 3 }
  for generation in [proposal, rival] {
    expect holder.receive(:propose(generation)) == :approve(generation, 1, unused(second_token))
  }

  var after = Controller.restarted(plan, 1, holder.memory, is_open: false)
  expect after.receive(:propose(rival)) == :approve(rival, 1, known(second_token))
}

test "a holder that replaces its own unused token keeps the turn" {
  var holder = Controller.new(plan, 0)
  _ = holder.receive(:propose(proposal))
  own = Generation { round: 2, issuer: 0 }
  expect holder.run_for(30) == [:propose(own)]
  for paddy in [3, 4] { _ = holder.receive(:approve(own, paddy, known(first_token))) }
  expect holder.tick(0, true) == :pass(Token { ..first_token, generation: own })
}

test "a holder confirms nothing until its turn is over" {
  var holder = watering_with([1, 2])
  expect holder.receive(:propose(proposal)) is none
  expect holder.has_gate_open()
  _ = holder.run_for(10)
  expect holder.receive(:propose(proposal)) == :approve(proposal, 0, known(first_token))
}

test "a controller that restarts with its gate open is silent until the gate is seated" {
  memory = watering_with([1, 2]).memory
  var after = Controller.restarted(Plan { ..plan, shut_seconds: 3 }, 0, memory, is_open: true)
  for _ in 0..100 {
    expect after.is_closing() and after.has_gate_open()
    expect after.receive(:propose(proposal)) is none and after.tick(0, false) is none
  }

  expect after.tick(0, true) is none and not after.has_gate_open()
  expect after.receive(:propose(proposal)) == :approve(proposal, 0, known(first_token))
}

test "an approval binds a controller even after a crash" {
  var before = Controller.new(plan, 1)
  _ = before.receive(:propose(proposal))
  var after = Controller.restarted(plan, 1, before.memory, is_open: false)
  expect after.receive(:pass(second_token)) is none
  expect after.receive(:announce(Token { ..second_token, holder: 3 })) is none
  expect after.receive(:propose(Generation { round: 1, issuer: 0 })) is none
  expect after.receive(:propose(proposal)) == :approve(proposal, 1, known(first_token))
}

test "a token isn't taken a second time after a crash" {
  var before = Controller.new(plan, 1)
  _ = before.receive(:pass(second_token))
  var after = Controller.restarted(plan, 1, before.memory, is_open: false)
  expect after.receive(:pass(second_token)) is none
}

test "a late copy of a proposal doesn't unseat the token that it made" {
  var holder = Controller.new(plan, 1)
  _ = holder.receive(:pass(Token { ..second_token, generation: proposal }))
  expect holder.receive(:propose(proposal)) is none
  expect holder.role is :asking(_)
}
