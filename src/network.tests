import ./helpers { Short, outage }
import ./messages { Token, first_token }
import ./outages { Outages }
import ./scenario { Outage }

// Has the second of four paddies send one message, and returns when and where it arrives.
fn arrivals_of(
  message: Message,
  faults: Faults = Faults {},
  seed: Int = 1,
  cuts: [Outage] = [],
) -> List<(Int, Int)> {
  var network = Network.new(4, faults, random.new(seed)), arrivals = List<(Int, Int)>()
  var outages = Outages.new(4, cuts)
  var is_on_its_way = false
  for now in 0..200 {
    outages.advance_to(now)
    for paddy in 0..4 { network.set_cut_off(paddy, outages.is_out(paddy)) }
    if now == 0 { is_on_its_way = network.send(now, 1, message) }
    for packet in network.take_arrivals(now) {
      expect packet.message == message
      arrivals.push((now, packet.to))
    }
  }

  expect is_on_its_way == (arrivals.size > 0)
  arrivals
}

test "a calm network delivers each message once, a second later" {
  expect arrivals_of(:pass(first_token)) == [(1, 0)]
  expect arrivals_of(:announce(first_token)) == [(1, 0), (1, 2), (1, 3)]
}

test "messages are lost, delayed and repeated" (seed: Int) {
  message = Message.pass(first_token)
  expect arrivals_of(message, Faults { loss: 100 }, seed).is_empty()
  expect arrivals_of(message, Faults { late: 100, max_delay: 3 }, seed) is [(2..=4, 0)]
  expect arrivals_of(message, Faults { repeat: 100 }, seed) is [(1, 0), (2..=61, 0)]
}

test "faults stop at their time" {
  expect arrivals_of(:pass(first_token), Faults { loss: 100, until: 0 }) == [(1, 0)]
}

test "a controller that's cut off reaches only itself" {
  one_cut = [outage(2, 0, 1)]
  expect arrivals_of(:announce(first_token), cuts: one_cut) == [(1, 0), (1, 3)]

  sender_cut = [outage(1, 0, 1)]
  expect arrivals_of(:announce(first_token), cuts: sender_cut).is_empty()
  expect arrivals_of(:pass(Token { ..first_token, holder: 1 }), cuts: sender_cut) == [(1, 1)]
}

test "a cut loses what's sent during it, but not what was already on its way" {
  (start, end, arrivals) = each((0, 1, 0), (1, 50, 1), (-50, 0, 1))
  cut = outage(each(0, 1), start, end)
  expect arrivals_of(:pass(first_token), cuts: [cut]).size == arrivals
}

// Sends that many different messages at once. Returns the times that each arrives, and the counts.
fn burst(messages: Size, faults: Faults, seed: Int) -> (List<List<Int>>, Traffic) {
  var network = Network.new(4, faults, random.new(seed)), times = List.filled(messages, List<Int>())
  for turn in 0..messages { _ = network.send(0, 1, :pass(Token { ..first_token, turn })) }

  for now in 0..=latency + 2 * faults.max_delay {
    for packet in network.take_arrivals(now) {
      :pass(token) = packet.message else panic("the message was altered")
      times[token.turn].push(now)
    }
  }

  expect network.arrivals.is_empty()
  (times, network.traffic)
}

test "the counts are what happened to the messages" (
  chances: (Percent, Percent, Percent),
  max_delay: Short,
  seed: Int,
) {
  (loss, late, repeat) = chances
  (times, traffic) = burst(100, Faults { loss, late, repeat, max_delay }, seed)
  expect traffic == Traffic {
    sent: 100,
    lost: times.count(arrivals => arrivals.is_empty()),
    delayed: times.count(arrivals => arrivals.first() is some(first) and first > latency),
    repeated: times.count(arrivals => arrivals.size == 2),
  }
}

test "each fault strikes as often as it's asked to, and never if it isn't" {
  expect burst(10_000, Faults {}, 1).1 == Traffic { sent: 10_000 }
  expect burst(10_000, Faults { loss: 100 }, 1).1 == Traffic { sent: 10_000, lost: 10_000 }

  // Only the 5,000 that aren't lost can be delayed or repeated. Each range is about three standard
  // deviations either way.
  (_, traffic) = burst(10_000, Faults { loss: 50, late: 20, repeat: 10 }, 1)
  expect traffic is Traffic { lost: 4850..=5150, delayed: 910..=1090, repeated: 435..=565, .. }
}

test "a delay, and the wait for a repeat, take from one second to the longest allowed" {
  (times, _) = burst(1000, Faults { late: 100, repeat: 100, max_delay: 4 }, 1)
  expect Set.of(times.map(arrivals => arrivals[0] - latency)) == Set.of([1, 2, 3, 4])
  expect Set.of(times.map(arrivals => arrivals[1] - arrivals[0])) == Set.of([1, 2, 3, 4])
}
