part of safety

pub proof fn more_flags(fewer: [Bool], more: [Bool]) {
  require fewer.size == more.size,
    every i in 0..fewer.size {
      if fewer[i] { more[i] }
    }

  claim fewer.count(flag => flag) <= more.count(flag => flag)

  if fewer.size > 0 { more_flags(fewer[..fewer.size - 1], more[..more.size - 1]) }
}

// A majority has witnessed the token of a controller whose gate is open, though a crash may have
// made it forget who.
proof fn open_gate_is_witnessed(world: World, paddy: Int) {
  require world.accounts_for(paddy),
    every other, controller in world.controllers { controller.paddy == other }
  require world.controllers[paddy].has_gate_open()
  claim is_majority(world.witnesses(world.controllers[paddy].memory.latest))

  if world.controllers[paddy].role is :watering(witnesses, _) {
    more_flags(witnesses.answered, world.witnesses(world.controllers[paddy].memory.latest))
  }
}

// So no majority can refuse that token.
proof fn only_newest_waters(world: World, paddy: Int) {
  require world.is_safe(), 0 <= paddy < world.controllers.size
  require world.controllers[paddy].has_gate_open()
  claim world.controllers[paddy].memory.latest == world.newest and world.newest.holder == paddy
  claim not world.is_dead(world.newest)

  token = world.controllers[paddy].memory.latest
  open_gate_is_witnessed(world, paddy)

  // Two majorities overlap, but nobody is both a witness and a refuser.
  prove every i in 0..world.controllers.size {
    not (world.witnesses(token)[i] and world.refusers(token)[i])
  }
}

proof fn dead_stays_dead(world: World, next: World, step: Step, token: Token) {
  require world.is_safe(), world.steps_to(next, step), world.is_dead(token)
  claim next.is_dead(token)

  more_flags(world.refusers(token), next.refusers(token))
}

// This is the heart of the protocol. If the latest token that a majority reports is the newest,
// then its holder has confirmed. If it isn't, then none of that majority witnessed the newest.
proof fn replacement_kills_newest(world: World, next: World, step: Step, token: Token) {
  require world.is_safe(), world.steps_to(next, step)
  require step.sent == :pass(token), step.before.role is :proposing(_), token > world.newest
  claim world.is_dead(world.newest) and token.generation > world.newest.generation
  claim is_majority(world.promisers(token.generation))
  claim step.before.role is :proposing(poll)
    and world.is_confirmed_by(poll.latest.token.holder, token.generation)

  if step.before.role is :proposing(poll) {
    approvals = poll.approvals.answered
    more_flags(approvals, world.promisers(token.generation))
    if poll.latest.token == world.newest {
      // Its holder is among those who approved.
      prove world.is_spent(world.newest)
    } else {
      more_flags(approvals, world.refusers(world.newest))
    }
  }
}

// A slow proposer's token may come after a later generation's. A majority already refuses it.
proof fn slow_replacement_is_dead(world: World, next: World, step: Step, token: Token) {
  require world.is_safe(), world.steps_to(next, step)
  require step.sent == :pass(token), step.before.role is :proposing(_), token <= world.newest
  claim token < world.newest and world.is_dead(token)

  // The token is new, so nobody has witnessed it.
  prove not world.sent.has(:pass(token))

  more_flags(world.promisers(world.newest.generation), world.refusers(token))
}

proof fn newest_is_kept_or_dead(world: World, next: World, step: Step) {
  require world.is_safe(), world.steps_to(next, step)
  claim next.newest == world.newest or (next.newest > world.newest and next.is_dead(world.newest))
  claim is_majority(next.promisers(next.newest.generation))

  if step.sent is some(:pass(token)) and token > world.newest {
    if step.before.role is :proposing(_) {
      replacement_kills_newest(world, next, step, token)
      dead_stays_dead(world, next, step, world.newest)
    } else if step.before.role is :watering(_, _) {
      only_newest_waters(world, step.before.paddy)

      // In an ordinary handover, the holder has just let go of the newest token.
      prove next.is_spent(world.newest)
    }
  }
}

proof fn latest_was_sent(world: World, next: World, step: Step) {
  require world.is_safe(), world.steps_to(next, step)
  claim world.sent.has(:pass(step.after.memory.latest))
}

proof fn new_message_is_true(world: World, next: World, step: Step, message: Message) {
  require world.is_safe(), world.steps_to(next, step), step.sent == message
  claim next.bears_out(message)

  if message is :pass(token) {
    if step.before.role is :watering(_, _) {
      only_newest_waters(world, step.before.paddy)
    } else if step.before.role is :proposing(_) and token <= world.newest {
      slow_replacement_is_dead(world, next, step, token)
      dead_stays_dead(world, next, step, token)
    }
  }
}

proof fn bystander_is_accounted_for(world: World, next: World, step: Step, paddy: Int) {
  require world.accounts_for(paddy), world.steps_to(next, step), paddy != step.before.paddy
  claim next.accounts_for(paddy)

  token = world.controllers[paddy].memory.latest
  more_flags(world.witnesses(token), next.witnesses(token))
}

proof fn actor_is_accounted_for(world: World, next: World, step: Step) {
  require world.is_safe(), world.steps_to(next, step)
  claim next.accounts_for(step.before.paddy)

  latest_was_sent(world, next, step)
  if step.after.role is :recovering {
    token = step.before.memory.latest
    open_gate_is_witnessed(world, step.before.paddy)
    more_flags(world.witnesses(token), next.witnesses(token))
  }
}

pub proof fn step_keeps_safety(world: World, next: World, step: Step) {
  require world.is_safe(), world.steps_to(next, step)
  claim next.is_safe()

  newest_is_kept_or_dead(world, next, step)
  prove every paddy in 0..next.controllers.size { next.accounts_for(paddy) } by {
    if paddy == step.before.paddy {
      actor_is_accounted_for(world, next, step)
    } else {
      bystander_is_accounted_for(world, next, step, paddy)
    }
  }

  prove every message in next.sent { next.bears_out(message) } by {
    if step.sent == message { new_message_is_true(world, next, step, message) }
  }
}

proof fn replacement_has_support(world: World, next: World, step: Step, token: Token) {
  require world.is_safe(), world.steps_to(next, step)
  require step.sent == :pass(token), step.before.role is :proposing(_)
  claim is_majority(world.supporters(token.generation))
  claim step.before.role is :proposing(poll)
    and poll.approvals.count() <= world.supporters(token.generation).count(flag => flag)

  if step.before.role is :proposing(poll) {
    approvals = poll.approvals.answered
    more_flags(approvals, world.supporters(token.generation))
  }
}

// What a safe world means for the gates.
pub proof fn safety_means(world: World) {
  require world.is_safe()
  claim world.goes_by_newest()

  prove every paddy, controller in world.controllers {
    if controller.has_gate_open() {
      controller.memory.latest == world.newest and world.newest.holder == paddy
    }
  } by {
    if controller.has_gate_open() { only_newest_waters(world, paddy) }
  }
}

// A new generation takes over only with a majority's support and the one confirmation that matters,
// and while no gate is open.
pub proof fn takeover_is_approved(world: World, next: World, step: Step) {
  require world.is_safe(), world.steps_to(next, step)
  claim if next.newest.generation != world.newest.generation {
    is_majority(world.supporters(next.newest.generation))
      and every controller in world.controllers { not controller.has_gate_open() }
  }

  claim if next.newest.generation != world.newest.generation {
    step.before.role is :proposing(poll)
      and poll.approvals.count() <= world.supporters(next.newest.generation).count(flag => flag)
      and world.is_confirmed_by(poll.latest.token.holder, next.newest.generation)
  }

  if next.newest.generation == world.newest.generation { return }
  replacement_has_support(world, next, step, next.newest)
  replacement_kills_newest(world, next, step, next.newest)
  prove every paddy, controller in world.controllers { not controller.has_gate_open() } by {
    if controller.has_gate_open() { only_newest_waters(world, paddy) }
  }
}
