import ./controller { Plan }
import ./messages { first_token }
import ./scenario { Faults, Outage }

const calm = Scenario { plan: Plan { paddies: 4, turn_seconds: 1 }, seconds: 1 }

// Has the second paddy send one message, and returns when and where it arrives.
fn arrivals_of(message: Message, scenario: Scenario, seed: Int = 1) -> List<(Int, Int)> {
  var network = Network.new(random.new(seed)), arrivals = List<(Int, Int)>()
  network.send(scenario, 0, 1, message)
  for now in 0..200 {
    for packet in network.take_arrivals(now) {
      expect packet.message == message
      arrivals.push((now, packet.to))
    }
  }

  arrivals
}

test "a calm network delivers each message once, a second later" {
  expect arrivals_of(:pass(first_token), calm) == [(1, 0)]
  expect arrivals_of(:announce(first_token), calm) == [(1, 0), (1, 2), (1, 3)]
}

test "messages are lost, delayed and repeated" (seed: Int) {
  message = Message.pass(first_token)
  expect arrivals_of(message, Scenario { ..calm, faults: Faults { loss: 100 } }, seed).is_empty()

  late = arrivals_of(message, Scenario { ..calm, faults: Faults { late: 100, max_delay: 3 } }, seed)
  expect late is [(2..=4, 0)]

  repeated = arrivals_of(message, Scenario { ..calm, faults: Faults { repeat: 100 } }, seed)
  expect repeated is [(1, 0), (2..=61, 0)]
}

test "faults stop at their time" {
  scenario = Scenario { ..calm, faults: Faults { loss: 100, until: 0 } }
  expect arrivals_of(:pass(first_token), scenario) == [(1, 0)]
}

test "a controller that's cut off reaches only itself" {
  one_cut = Scenario { ..calm, cuts: [Outage { paddy: 2, start: 0, end: 1 }] }
  expect arrivals_of(:announce(first_token), one_cut) == [(1, 0), (1, 3)]

  sender_cut = Scenario { ..calm, cuts: [Outage { paddy: 1, start: 0, end: 1 }] }
  expect arrivals_of(:announce(first_token), sender_cut).is_empty()
  expect arrivals_of(:pass(messages.Token { ..first_token, holder: 1 }), sender_cut) == [(1, 1)]
}
