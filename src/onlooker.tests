// A second opinion on each pause's reason, for status.tests. It shares no code with status.stet.
import ./messages { Generation, Token }
import ./scenario { Scenario }
import ./simulation { Simulation }
import ./status { Reason }

// Watches a run, and remembers what it takes to judge a reason.
pub type Onlooker {
  scenario: Scenario,
  simulation: Simulation,
  token_age: Int = -1,
  was_sent_badly: Bool = false,  // The network misbehaved as the token was first sent.
  was_holder_down: Bool = false,  // That's at any time since the token was sent.
  dropped_tokens: Set<Token> = Set(),  // Their holders crashed while they held them.
  dropped_proposals: Set<Generation> = Set(),  // Their proposers crashed during the vote.
}

pub fn Onlooker.new(scenario: Scenario) -> Onlooker {
  Onlooker { scenario, simulation: Simulation.new(scenario) }
}

pub fn Onlooker.watch_second(edit self) {
  token = @simulation.ring.newest
  mishaps = @mishaps()
  for event in @simulation.step() {
    :crashed(paddy) = event else continue
    crashed = @simulation.ring.sluices[paddy].controller
    if crashed.role is :asking(_) | :watering(_, _) { @dropped_tokens.add(crashed.memory.latest) }
    if crashed.role is :proposing(_) { @dropped_proposals.add(crashed.memory.promised) }
  }

  @token_age = if @simulation.ring.newest == token { @token_age + 1 } else { 0 }
  if @token_age == 0 { @was_sent_badly = @mishaps() > mishaps }
  holder = @simulation.ring.sluices[@simulation.ring.newest.holder]
  @was_holder_down = @token_age > 0 and (@was_holder_down or not holder.is_up)
}

fn Onlooker.mishaps(self) -> Int {
  @simulation.network.traffic.lost + @simulation.network.traffic.delayed
}

// That's in the second that it has just watched.
fn Onlooker.is_linked(self, paddy: Int) -> Bool {
  not @scenario.cuts.any(cut => cut.paddy == paddy and cut.start < @simulation.now <= cut.end)
}

// Whether the newest token's holder has this paddy's answer, or will once the network has emptied.
fn Onlooker.is_answer_due(self, paddy: Int) -> Bool {
  token = @simulation.ring.newest
  :asking(witnesses) = @simulation.ring.sluices[token.holder].controller.role else return false
  if witnesses.has(paddy) { return true }

  var network = copy @simulation.network
  for wait in 0..=2 * @scenario.faults.max_delay {
    packets = network.take_arrivals(@simulation.now + wait)
    if packets.any(packet => packet.message == :witness(token, paddy)) { return true }
  }

  false
}

fn is_most(flags: [Bool]) -> Bool { flags.count(it => it) > flags.count(it => not it) }

// Returns who has approved this paddy's proposal, if it's up and no token has overtaken that.
fn Onlooker.approvals(self, paddy: Int) -> List<Bool>? {
  sluice = @simulation.ring.sluices[paddy]
  :proposing(poll) = sluice.controller.role else return none
  is_overtaken = sluice.controller.memory.promised <= @simulation.ring.newest.generation
  if sluice.is_up and not is_overtaken { poll.approvals.answered } else { none }
}

pub fn Onlooker.believes(self, reason: Reason) -> Bool {
  sluices = @simulation.ring.sluices
  if not is_most(sluices.map(sluice => sluice.is_up)) { return reason == :too_few_up }

  reachable = List.filled_by(sluices.size, paddy => sluices[paddy].is_up and @is_linked(paddy))
  if sluices.size > 1 and not is_most(reachable) { return reason == :too_few_reachable }

  token = @simulation.ring.newest
  holder = sluices[token.holder]
  promises = sluices.map(sluice => sluice.controller.memory.promised)
  is_usable = holder.is_up
    and not @dropped_tokens.has(token)
    and promises[token.holder] <= token.generation
    and is_most(List.filled_by(sluices.size, paddy => {
      promises[paddy] <= token.generation or @is_answer_due(paddy)
    }))

  match reason {
    :too_few_up | :too_few_reachable => false
    :handover(to) => to == token.holder and is_usable and @token_age < 3
    :token_late(to) => to == token.holder
      and is_usable
      and @token_age >= 3
      and holder.controller.memory.latest < token
      and @was_sent_badly
    :token_missed(paddy) => paddy == token.holder
      and is_usable
      and @token_age >= 3
      and holder.controller.memory.latest < token
      and @was_holder_down
    :unwitnessed(paddy) => paddy == token.holder
      and is_usable
      and @token_age >= 3
      and holder.controller.memory.latest == token
      and holder.controller.role is :asking(witnesses)
      and not is_most(witnesses.answered)
    :holder_down(paddy) => paddy == token.holder and not holder.is_up
    :lost_in_crash(paddy) => paddy == token.holder and @dropped_tokens.has(token)
    :voting(proposer) => not is_usable and @approvals(proposer) is not none
    :unconfirmed(proposer, gate) => not is_usable
      and @approvals(proposer) is some(approvals)
      and is_most(approvals)
      and not approvals[gate]
      and sluices[proposer].controller.role is :proposing(poll)
      and gate == poll.latest.token.holder
    :proposer_crashed => not is_usable
      and promises.max() is some(last)
      and last > token.generation
      and @dropped_proposals.has(last)
  }
}
