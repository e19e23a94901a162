// What each status tells the reader of a report, stated apart from the code that chooses one.
part of status

import ./conduct { is_holding, is_majority }

pub spec fn Status.is_true_of(self, run: Simulation, token_age: Int) -> Bool {
  match self {
    :watering(paddy, lap, allowed) => run.ring.sluices.get(paddy) is some(sluice)
      and sluice.is_open
      and sluice.is_up
      and not sluice.is_closing()
      and lap == sluice.controller.memory.latest.lap
      and sluice.controller.role is :watering(_, length)
      and allowed == length
    :closing(paddy) => run.ring.sluices.get(paddy) is some(sluice)
      and sluice.is_open
      and sluice.is_up
      and sluice.is_closing()
    :left_open(paddy) =>
      run.ring.sluices.get(paddy) is some(sluice) and sluice.is_open and not sluice.is_up
    :paused(reason) => (every sluice in run.ring.sluices { not sluice.is_open })
      and reason.is_true_of(run, token_age)
  }
}

pub spec fn Reason.is_true_of(self, run: Simulation, token_age: Int) -> Bool {
  if not has_majority_up(run.ring) { return self == :too_few_up }
  if not can_reach_majority(run) { return self == :too_few_reachable }

  token = run.ring.newest
  holder = run.ring.sluices.get(token.holder) else return false
  has_taken = holder.controller.memory.latest == token
  is_voting = any paddy in 0..run.ring.sluices.size { running_poll(run.ring, paddy) is not none }
  match self {
    :too_few_up | :too_few_reachable => false
    :handover(to) => to == token.holder and is_usable(run) and token_age < 3
    :token_late(to) => to == token.holder
      and is_usable(run)
      and token_age >= 3
      and not has_taken
      and run.ring.delivery == :pending
    :token_missed(paddy) => paddy == token.holder
      and is_usable(run)
      and token_age >= 3
      and not has_taken
      and run.ring.delivery == :missed
    :unwitnessed(paddy) => paddy == token.holder and is_usable(run) and token_age >= 3 and has_taken
    :holder_down(paddy) => paddy == token.holder and not holder.is_up and not is_voting
    :lost_in_crash(paddy) => paddy == token.holder
      and holder.is_up
      and has_taken
      and not is_holding(holder.controller)
      and not is_contested(run.ring)
      and not is_voting
    :voting(proposer) => not is_usable(run)
      and leading_poll(run, proposer) is some(poll)
      and not lacks_only_confirmation(poll)
    :unconfirmed(proposer, gate) => not is_usable(run)
      and leading_poll(run, proposer) is some(poll)
      and lacks_only_confirmation(poll)
      and gate == poll.latest.token.holder
    :proposer_crashed =>
      not is_usable(run) and holder.is_up and is_contested(run.ring) and not is_voting
  }
}

pub spec fn is_cut_off(network: Network, paddy: Int) -> Bool {
  network.is_cut_off.get(paddy) == true
}

pub spec fn has_majority_up(ring: Ring) -> Bool {
  is_majority(ring.sluices.map(sluice => sluice.is_up))
}

// Those that are up and not cut off are a majority. A lone paddy needs no link.
pub spec fn can_reach_majority(run: Simulation) -> Bool {
  sluices = run.ring.sluices
  reachable =
    sluices.map(sluice => sluice.is_up and not is_cut_off(run.network, sluice.controller.paddy))
  sluices.size == 1 or is_majority(reachable)
}

// The newest token's holder is up, and either holds it or would take it. It can get its witnesses.
pub spec fn is_usable(run: Simulation) -> Bool {
  holder = run.ring.sluices.get(run.ring.newest.holder) else return false
  holder.is_up
    and (holder.controller.memory.latest != run.ring.newest or is_holding(holder.controller))
    and holder.controller.memory.promised <= run.ring.newest.generation
    and is_majority(possible_witnesses(run))
}

// Flags each paddy that hasn't approved a later proposal, or whose answer to the newest token has
// arrived or is on its way.
pub spec fn possible_witnesses(run: Simulation) -> [Bool] {
  run.ring.sluices.map(sluice => {
    sluice.controller.memory.promised <= run.ring.newest.generation
      or (run.last_witnessed.get(sluice.controller.paddy) is some(token)
        and token == run.ring.newest)
  })
}

// A proposal has won over the newest token's holder, or at least half of the paddies.
pub spec fn is_contested(ring: Ring) -> Bool {
  moved_on = ring.sluices.map(sluice => sluice.controller.memory.promised > ring.newest.generation)
  moved_on.get(ring.newest.holder) == true or 2 * moved_on.count(flag => flag) >= ring.sluices.size
}

// Whoever can't witness the token has approved a later proposal.
proof fn contested_or_witnessable(run: Simulation) {
  claim is_contested(run.ring) or is_majority(possible_witnesses(run))

  moved_on =
    run.ring.sluices.map(sluice => sluice.controller.memory.promised > run.ring.newest.generation)
  flags_cover(moved_on, possible_witnesses(run))
}

proof fn flags_cover(these: [Bool], those: [Bool]) {
  require these.size == those.size, every i in 0..these.size { these[i] or those[i] }
  claim these.count(flag => flag) + those.count(flag => flag) >= these.size

  if these.size > 0 {
    flags_cover(these[..these.size - 1], those[..those.size - 1])
  }
}

// The paddy's poll, if it's up and proposing, and no token has overtaken its proposal.
pub spec fn running_poll(ring: Ring, paddy: Int) -> Poll? {
  sluice = try ring.sluices.get(paddy)
  :proposing(poll) = sluice.controller.role else return none
  if sluice.is_up and sluice.controller.memory.promised > ring.newest.generation {
    poll
  } else {
    none
  }
}

// The same, if it comes before every rival.
pub spec fn leading_poll(run: Simulation, paddy: Int) -> Poll? {
  poll = try running_poll(run.ring, paddy)
  is_leading = every rival in 0..run.ring.sluices.size {
    if running_poll(run.ring, rival) is some(other) {
      is_named_before(run.network, paddy, poll, rival, other)
    }
  }

  if is_leading { poll } else { none }
}

// One that's cut off comes last. After that the most approvals decide, and then the lowest number.
pub spec fn is_named_before(
  network: Network,
  paddy: Int,
  poll: Poll,
  rival: Int,
  other: Poll,
) -> Bool {
  if is_cut_off(network, paddy) != is_cut_off(network, rival) { return is_cut_off(network, rival) }
  if approvals_in(poll) != approvals_in(other) { return approvals_in(poll) > approvals_in(other) }
  paddy <= rival
}

pub spec fn approvals_in(poll: Poll) -> Int { poll.approvals.answered.count(flag => flag) }

pub spec fn lacks_only_confirmation(poll: Poll) -> Bool {
  is_majority(poll.approvals.answered)
    and poll.approvals.answered.get(poll.latest.token.holder) == false
}
