const plan = Plan { paddies: 5, turn_seconds: 10 }
const second_token = Token { turn: 1, holder: 1 }

// Returns what the controller sends in that many seconds.
fn Controller.run_for(edit self, seconds: Int) -> List<Message> {
  var sent = List<Message>()
  for _ in 0..seconds {
    if @tick() is some(message) { sent.push(message) }
  }

  sent
}

// Returns the first paddy's controller, just as it opens its gate.
fn watering_with(witnesses: [Paddy]) -> Controller {
  var holder = Controller.new(plan, 0)
  for paddy in witnesses { _ = holder.receive(:witness(first_token, paddy)) }
  _ = holder.tick()
  expect holder.wants_gate_open()
  holder
}

test "the holder opens its gate only once a majority has witnessed its turn" {
  var holder = Controller.new(plan, 1)
  expect holder.receive(:pass(second_token)) == :announce(second_token)
  _ = holder.receive(:witness(second_token, 2))
  _ = holder.receive(:witness(second_token, 2))
  _ = holder.receive(:witness(first_token, 3))
  expect holder.run_for(1000).all(message => message == :announce(second_token))
  expect not holder.wants_gate_open()

  _ = holder.receive(:witness(second_token, 3))
  _ = holder.tick()
  expect holder.wants_gate_open()
}

test "a turn ends on time, and the token skips a paddy that was silent throughout" {
  var holder = watering_with([2, 4])
  _ = holder.run_for(9)
  expect holder.wants_gate_open()
  expect holder.tick() == :pass(Token { turn: 1, holder: 2 })
  expect not holder.wants_gate_open()
}

test "the token is sent again until its new holder announces it" {
  var passer = watering_with([1, 2])
  _ = passer.run_for(10)
  expect passer.run_for(10) == [:pass(second_token), :pass(second_token)]
  expect passer.receive(:announce(second_token)) == :witness(second_token, 0)
  expect passer.run_for(10).is_empty()
}

test "a repeated token, another paddy's token and an old announcement are ignored" {
  var holder = Controller.new(plan, 1)
  _ = holder.receive(:pass(second_token))
  expect holder.receive(:pass(second_token)) is none
  expect holder.receive(:pass(Token { turn: 2, holder: 2 })) is none
  expect holder.receive(:announce(first_token)) is none
}
