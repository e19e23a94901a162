// Runs a ring on the simulated network, one second at a time, while controllers crash and restart.
import random
import ./messages { Generation, Message, Paddy, Token }
import ./network { Network }
import ./outages { Outages }
import ./ring { Ring }
import ./scenario { Scenario }
import ./schedule { has_ticked, is_on_time, is_ready_to_tick, keeps_schedule }

pub type Event =
  | crashed(Paddy)
  | restarted(Paddy)
  | cut_off(Paddy)
  | reconnected(Paddy)
  | replaced(token: Token, approvals: Int, confirmed: Paddy)
  | faults_ended

pub type Simulation {
  scenario: Scenario,
  pub readonly ring: Ring,
  pub readonly network: Network,
  scripted_crashes: Outages,
  scripted_cuts: Outages,
  crash_rng: random.Rng,
  down_until: List<Int>,  // When each controller's latest random crash ends.
  // For each paddy, the latest token that it has witnessed in an answer that wasn't lost. Only the
  // report needs this, to judge whether the newest token can still get its majority. One token is
  // enough, since a paddy that has witnessed the newest never witnesses an earlier one again.
  pub readonly last_witnessed: List<Token?>,
  pub readonly now: Int = 0,
}
  // Only what was really sent can arrive, which is all that the ring's claims ask of a network.
  claim every message: Message {
    if @network.carries(message) { @ring.sent.has(message) }
  }
  claim @ring.sluices.size == @scenario.plan.paddies

pub fn Simulation.new(take scenario: Scenario) -> Simulation {
  Simulation {
    ring: Ring.new(scenario.plan),
    // With a stream each, a change to the network's faults leaves the crashes as they were.
    network: Network.new(scenario.plan.paddies, scenario.faults, random.stream(scenario.seed, 0)),
    crash_rng: random.stream(scenario.seed, 1),
    scripted_crashes: Outages.new(scenario.plan.paddies, scenario.crashes),
    scripted_cuts: Outages.new(scenario.plan.paddies, scenario.cuts),
    down_until: List.filled(scenario.plan.paddies, 0),
    last_witnessed: List.filled(scenario.plan.paddies, none),
    scenario,
  }
}

// Each gate that's reported as confirmed did answer that very proposal.
pub spec fn confirmations_are_real(events: [Event], ring: Ring) -> Bool {
  every event in events {
    if event is :replaced(token, _, confirmed) {
      ring.world().said_yes(confirmed, token.generation)
    }
  }
}

pub spec fn reports_generation(events: [Event], generation: Generation) -> Bool {
  any event in events {
    event is :replaced(token, _, _) and token.generation == generation
  }
}

pub spec fn has_same_meters(ring: Ring, earlier: Ring) -> Bool {
  ring.sluices.size == earlier.sluices.size
    and every paddy, sluice in earlier.sluices { ring.sluices[paddy].meter == sluice.meter }
}

// Simulates one second, and returns what happened in it.
pub fn Simulation.step(edit self) -> List<Event> {
  proved require every sluice in @ring.sluices { is_on_time(sluice) }
  claim confirmations_are_real(result, @ring)

  // If the second ends with a replacement in force, that's among its events.
  claim @ring.newest.generation == old @ring.newest.generation
    or reports_generation(result, @ring.newest.generation)

  // A meter counts this second just if its gate is open for it, whoever crashed or restarted.
  claim every paddy, sluice in old @ring.sluices {
    @ring.sluices[paddy].meter == sluice.meter + if @ring.sluices[paddy].is_open { 1 } else { 0 }
  }

  // A turn that no crash interrupts draws exactly what it's allowed, closing included.
  claim every paddy, sluice in old @ring.sluices {
    keeps_schedule(sluice, @ring.sluices[paddy]) and is_on_time(@ring.sluices[paddy])
  }

  var events = List<Event>()
  if @scenario.faults.until == @now { events.push(:faults_ended) }
  @scripted_crashes.advance_to(@now)
  @scripted_cuts.advance_to(@now)
  for paddy in 0..@scenario.plan.paddies {
    invariant every event in events { event is not :replaced(_, _, _) }
    invariant every other, was in old @ring.sluices {
      if other < paddy {
        is_ready_to_tick(was, @ring.sluices[other])
      } else {
        @ring.sluices[other] == was
      }
    }

    if @crash_or_restart(paddy) is some(event) { events.push(event) }
    if @cut_or_reconnect(paddy) is some(event) { events.push(event) }
  }

  for packet in @network.take_arrivals(@now) {
    invariant every paddy, was in old @ring.sluices { is_ready_to_tick(was, @ring.sluices[paddy]) }

    if @ring.deliver(packet.to, packet.message) is some(answer) { @send(packet.to, answer) }
  }

  spec ready = @ring.sluices
  for paddy in 0..@scenario.plan.paddies {
    invariant confirmations_are_real(events, @ring)
    invariant @ring.sluices.size == ready.size and every other, was in ready {
      if other < paddy {
        has_ticked(was, @ring.sluices[other])
      } else {
        @ring.sluices[other] == was
      }
    }

    if @tick(paddy) is some(event) { events.push(event) }
  }

  @ring.flow()
  @now += 1
  events
}

fn Simulation.crash_or_restart(edit self, paddy: Paddy) -> Event? {
  faults = @scenario.faults.at(@now)
  is_up = @ring.sluices[paddy].is_up
  if is_up and faults.crash_every is some(mean) and @crash_rng.below(mean) == 0 {
    @down_until[paddy] = @now + @crash_rng.between(1, faults.max_downtime)
  }

  is_due_down = @now < @down_until[paddy] or @scripted_crashes.is_out(paddy)
  if is_up and is_due_down {
    @ring.crash(paddy)
    :crashed(paddy)
  } else if not is_up and not is_due_down {
    @ring.restart(paddy)
    :restarted(paddy)
  } else {
    none
  }
}

fn Simulation.cut_or_reconnect(edit self, paddy: Paddy) -> Event? {
  is_due_cut = @scripted_cuts.is_out(paddy)
  if is_due_cut == @network.is_cut_off[paddy] { return none }
  @network.set_cut_off(paddy, is_due_cut)
  if is_due_cut { :cut_off(paddy) } else { :reconnected(paddy) }
}

fn Simulation.send(edit self, sender: Paddy, message: Message) {
  proved require @ring.sent.has(message)

  is_on_its_way = @network.send(@now, sender, message)
  if is_on_its_way and message is :witness(token, by) { @last_witnessed[by] = token }
}

fn Simulation.tick(edit self, paddy: Paddy) -> Event? {
  // Every replacement is reported, and nothing else is reported as one.
  claim (result is some(:replaced(_, _, _)))
    == (@ring.newest.generation != old @ring.newest.generation)

  // What's reported of it had really happened before the token was made.
  claim if result is some(:replaced(token, approvals, confirmed)) {
    before = (old self).ring.world()
    token == @ring.newest
      and token.generation.issuer == paddy
      and 2 * approvals > before.controllers.size
      and approvals <= before.supporters(token.generation).count(flag => flag)
      and before.is_confirmed_by(confirmed, token.generation)
  }

  // A tick that ends a vote discards its poll, so the outcome is noted first.
  vote = if @ring.sluices[paddy].controller.role is :proposing(poll) {
    some((poll.approvals.count(), poll.latest.token.holder))
  } else {
    none
  }

  message = try @ring.tick(paddy)
  @send(paddy, message)

  // A slow proposer may make a token that a later one has already replaced. That isn't news.
  if vote is some((approvals, confirmed)) and message == :pass(@ring.newest) {
    return :replaced(@ring.newest, approvals, confirmed)
  }

  none
}
