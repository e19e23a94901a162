// A simulated network that loses, delays and repeats messages. It never makes one up or alters it.
import random
import ./messages { Message, Paddy }
import ./scenario { Faults, Percent }

// The number of seconds that a message takes if it isn't delayed.
pub const latency = 1

pub data Packet { to: Paddy, message: Message }
pub data Traffic { sent: Int = 0, lost: Int = 0, delayed: Int = 0, repeated: Int = 0 }

pub type Network {
  faults: Faults,
  rng: random.Rng,
  arrivals: Map<Int, List<Packet>> = Map(),  // The key is the time that they arrive.
  pub readonly is_cut_off: List<Bool>,       // There's a flag for each paddy.
  pub readonly traffic: Traffic = Traffic {},
}

pub spec fn Network.carries(self, message: Message) -> Bool {
  any _, packets in @arrivals {
    any packet in packets { packet.message == message }
  }
}

pub fn Network.new(paddies: Size, faults: Faults, take rng: random.Rng) -> Network {
  claim every message: Message { not result.carries(message) }

  Network { faults, rng, is_cut_off: List.filled(paddies, false) }
}

pub fn Network.set_cut_off(edit self, paddy: Paddy, is_cut_off: Bool) {
  @is_cut_off[paddy] = is_cut_off
}

// Sends a message to its recipient, or else to everyone but the sender. Returns whether it's on its
// way to anyone.
pub fn Network.send(edit self, now: Int, sender: Paddy, message: Message) -> Bool {
  claim every other: Message {
    if @carries(other) { other == message or (old self).carries(other) }
  }

  if message.recipient() is some(to) { return @send_packet(now, sender, Packet { to, message }) }

  var is_on_its_way = false
  for to in 0..@is_cut_off.size {
    if to != sender and @send_packet(now, sender, Packet { to, message }) { is_on_its_way = true }
  }

  is_on_its_way
}

// Returns false if the packet is lost.
fn Network.send_packet(edit self, now: Int, sender: Paddy, packet: Packet) -> Bool {
  // What a controller sends to itself never touches the wire.
  if packet.to == sender {
    @schedule(now + latency, packet)
    return true
  }

  faults = @faults.at(now)
  is_cut = @is_cut_off[sender] or @is_cut_off[packet.to]
  @traffic.sent += 1
  if is_cut or @strikes(faults.loss) {
    @traffic.lost += 1
    return false
  }

  var arrival = now + latency
  if @strikes(faults.late) {
    @traffic.delayed += 1
    arrival += @rng.between(1, faults.max_delay)
  }

  @schedule(arrival, packet)
  if @strikes(faults.repeat) {
    @traffic.repeated += 1
    @schedule(arrival + @rng.between(1, faults.max_delay), packet)
  }

  true
}

fn Network.strikes(edit self, chance: Percent) -> Bool { @rng.below(100) < chance }

fn Network.schedule(edit self, arrival: Int, packet: Packet) {
  @arrivals.get_or_insert(arrival, []).push(packet)
}

// Removes and returns the packets that arrive at this time.
pub fn Network.take_arrivals(edit self, now: Int) -> List<Packet> {
  claim every packet in result { (old self).carries(packet.message) }
  claim every message: Message {
    if @carries(message) { (old self).carries(message) }
  }

  @arrivals.swap_remove(now) else []
}
