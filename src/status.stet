// Says who is drawing, or why nobody is. It sees the whole ring and network, as no controller can.
import ./controller { Poll }
import ./messages { Paddy }
import ./network { Network, latency }
import ./ring { Ring }
import ./roll { makes_majority }
import ./simulation { Simulation }

part truth

// The token, its announcement and the witnesses' answers each take one trip.
const handover_seconds = 3 * latency

pub type Status =
  | watering(paddy: Paddy, lap: Int, allowed: Int)
  | closing(Paddy)
  | left_open(Paddy)
  | paused(Reason)

pub type Reason =
  | handover(to: Paddy)
  | token_late(to: Paddy)
  | token_missed(holder: Paddy)
  | unwitnessed(holder: Paddy)
  | too_few_up
  | too_few_reachable
  | holder_down(Paddy)
  | lost_in_crash(Paddy)
  | voting(proposer: Paddy)
  | unconfirmed(proposer: Paddy, gate: Paddy)
  | proposer_crashed

// `token_age` is the number of seconds since the newest token was made.
pub fn status_of(run: Simulation, token_age: Int) -> Status {
  claim result.is_true_of(run, token_age)

  paddy = run.ring.drawing() else return :paused(pause_reason(run, token_age))
  sluice = run.ring.sluices[paddy]
  if not sluice.is_up { return :left_open(paddy) }
  if sluice.is_closing() { return :closing(paddy) }
  :watering(_, allowed) = sluice.controller.role else panic("a gate is open outside a turn")
  :watering(paddy, run.ring.newest.lap, allowed)
}

fn pause_reason(run: Simulation, token_age: Int) -> Reason {
  proved require every sluice in run.ring.sluices { not sluice.is_open }
  claim result.is_true_of(run, token_age)

  if shortage_reason(run) is some(reason) { return reason }
  if is_token_usable(run) { return token_reason(run.ring, token_age) }
  if leading_proposal(run) is some(proposal) { return vote_reason(proposal) }

  proof contested_or_witnessable(run)
  crash_reason(run.ring)
}

// Returns none if there are enough controllers for a majority. A lone paddy needs no link.
fn shortage_reason(run: Simulation) -> Reason? {
  sluices = run.ring.sluices
  up = sluices.count(sluice => sluice.is_up)
  if not makes_majority(up, sluices.size) { return :too_few_up }

  reachable =
    sluices.count(sluice => sluice.is_up and not run.network.is_cut_off[sluice.controller.paddy])
  if sluices.size > 1 and not makes_majority(reachable, sluices.size) { return :too_few_reachable }
  none
}

// Says how far a token that can still be used has come.
fn token_reason(ring: Ring, token_age: Int) -> Reason {
  holder = ring.newest.holder
  if token_age < handover_seconds { return :handover(holder) }
  if ring.sluices[holder].controller.memory.latest == ring.newest { return :unwitnessed(holder) }
  if ring.delivery is :missed { :token_missed(holder) } else { :token_late(holder) }
}

fn vote_reason(proposal: Proposal) -> Reason {
  Proposal { proposer, poll } = proposal
  is_unconfirmed = poll.approvals.is_majority() and not poll.permits_replacement()
  if is_unconfirmed { :unconfirmed(proposer, poll.latest.token.holder) } else { :voting(proposer) }
}

// With no token to use and no vote running, either the holder or a proposer has crashed.
fn crash_reason(ring: Ring) -> Reason {
  holder = ring.newest.holder
  if not ring.sluices[holder].is_up { return :holder_down(holder) }
  if is_token_contested(ring) { :proposer_crashed } else { :lost_in_crash(holder) }
}

// An answer counts unless it was lost, even if its sender has approved a later proposal since.
fn is_token_usable(run: Simulation) -> Bool {
  proved require every sluice in run.ring.sluices { not sluice.is_open }
  claim result == is_usable(run)

  token = run.ring.newest
  holder = run.ring.sluices[token.holder]
  is_forgotten =
    holder.controller.memory.latest == token and holder.controller.role is not :asking(_)
  if not holder.is_up or is_forgotten or holder.controller.memory.promised > token.generation {
    return false
  }

  witnesses = run.ring.sluices.count(sluice => {
    sluice.controller.memory.promised <= token.generation
      or run.last_witnessed[sluice.controller.paddy] == token
  })

  makes_majority(witnesses, run.ring.sluices.size)
}

// Whether later proposals have won over the newest token's holder, or so many paddies that the rest
// aren't a majority. The token may still be usable, if some of those had witnessed it first.
fn is_token_contested(ring: Ring) -> Bool {
  claim result == is_contested(ring)

  has_moved_on =
    ring.sluices.map(sluice => sluice.controller.memory.promised > ring.newest.generation)
  rest = ring.sluices.size - has_moved_on.count(it => it)
  has_moved_on[ring.newest.holder] or not makes_majority(rest, ring.sluices.size)
}

data Proposal { proposer: Paddy, poll: Poll }

// The poll of a proposer that's cut off may be long out of date, however many approvals it has.
fn Proposal.rank(self, network: Network) -> (Bool, Int) {
  (not network.is_cut_off[@proposer], @poll.approvals.count())
}

// Of the running controllers that want to replace the newest token, finds the first of the best
// rank.
fn leading_proposal(run: Simulation) -> Proposal? {
  claim if result is some(leader) {
    leading_poll(run, leader.proposer) == leader.poll
  } else {
    every paddy in 0..run.ring.sluices.size { running_poll(run.ring, paddy) is none }
  }

  var leader: Proposal? = none
  for proposer, sluice in run.ring.sluices {
    invariant if leader is some(best) {
      best.proposer < proposer and running_poll(run.ring, best.proposer) == best.poll
    }

    invariant every rival in 0..proposer {
      if running_poll(run.ring, rival) is some(other) {
        leader is some(best)
          and is_named_before(run.network, best.proposer, best.poll, rival, other)
      }
    }

    is_current = sluice.is_up and sluice.controller.memory.promised > run.ring.newest.generation
    if is_current and sluice.controller.role is :proposing(poll) {
      proposal = Proposal { proposer, poll }
      if leader is some(best) and best.rank(run.network) >= proposal.rank(run.network) { continue }
      leader = proposal
    }
  }

  leader
}
