part of safety

proof fn more_flags(fewer: [Bool], more: [Bool]) {
  require fewer.size == more.size,
    every i in 0..fewer.size {
      if fewer[i] { more[i] }
    }

  claim fewer.count(flag => flag) <= more.count(flag => flag)

  if fewer.size > 0 { more_flags(fewer[..fewer.size - 1], more[..more.size - 1]) }
}

proof fn disjoint_flags(a: [Bool], b: [Bool]) {
  require a.size == b.size, every i in 0..a.size { not (a[i] and b[i]) }
  claim a.count(flag => flag) + b.count(flag => flag) <= a.size

  if a.size > 0 { disjoint_flags(a[..a.size - 1], b[..b.size - 1]) }
}

// A majority has witnessed a watering controller's token, so no majority can refuse it.
pub proof fn only_newest_waters(world: World, paddy: Int) {
  require world.is_safe(), 0 <= paddy < world.controllers.size
  require world.controllers[paddy].role is :watering(_)
  claim world.controllers[paddy].memory.latest == world.newest and world.newest.holder == paddy
  claim not world.is_dead(world.newest)

  token = world.controllers[paddy].memory.latest
  prove world.accounts_for(paddy)
  prove world.bears_out(:pass(token))
  if world.controllers[paddy].role is :watering(witnesses) {
    prove every i in 0..world.controllers.size {
      not (witnesses.answered[i] and world.refusers(token)[i])
    } by {
      prove world.accounts_for(i)
    }

    disjoint_flags(witnesses.answered, world.refusers(token))
  }
}

proof fn dead_stays_dead(world: World, next: World, step: Step, token: Token) {
  require world.is_safe(), world.steps_to(next, step), world.is_dead(token)
  claim next.is_dead(token)

  prove world.accounts_for(step.before.paddy)
  prove if world.is_spent(token) { next.is_spent(token) }
  prove every i in 0..world.controllers.size {
    if world.refusers(token)[i] { next.refusers(token)[i] }
  } by {
    prove world.accounts_for(i)
  }

  more_flags(world.refusers(token), next.refusers(token))
}

proof fn approval_stands(
  world: World,
  next: World,
  step: Step,
  paddy: Int,
  generation: Generation,
  latest: Token,
) {
  require world.steps_to(next, step), world.has_approved(paddy, generation, latest)
  claim next.has_approved(paddy, generation, latest)
}

// A controller that has just approved has witnessed nothing later than its latest token.
proof fn approval_is_true(world: World, next: World, step: Step) {
  require world.is_safe(), world.steps_to(next, step)
  claim next.has_approved(step.before.paddy, step.after.memory.promised, step.after.memory.latest)

  prove every message in world.sent {
    if message is :witness(token, by) and by == step.before.paddy {
      token <= step.before.memory.latest
    }
  } by {
    prove world.bears_out(message)
  }
}

// This is the heart of the protocol. If the latest token that a majority reports is the newest,
// then its holder has confirmed. If it isn't, then none of that majority witnessed the newest.
pub proof fn replacement_kills_newest(world: World, next: World, step: Step, token: Token) {
  require world.is_safe(), world.steps_to(next, step)
  require step.sent == :pass(token), step.before.role is :proposing(_), token > world.newest
  claim world.is_dead(world.newest) and token.generation > world.newest.generation
  claim is_majority(world.promisers(token.generation))

  prove world.accounts_for(step.before.paddy)
  prove world.bears_out(:pass(world.newest))
  prove token.generation > world.newest.generation

  if step.before.role is :proposing(poll) {
    approvals = poll.approvals.answered
    prove every i in 0..approvals.size {
      if approvals[i] { world.promisers(token.generation)[i] }
    }

    more_flags(approvals, world.promisers(token.generation))
    prove world.bears_out(:pass(poll.latest))
    if poll.latest == world.newest {
      prove world.has_approved(poll.latest.holder, token.generation, poll.latest)
      prove world.is_spent(world.newest)
    } else {
      prove every i in 0..approvals.size {
        if approvals[i] { world.refusers(world.newest)[i] }
      } by {
        prove world.accounts_for(i)
        prove world.has_approved(i, token.generation, poll.latest)
      }

      more_flags(approvals, world.refusers(world.newest))
    }
  }
}

// A slow proposer's token may come after a later generation's. A majority already refuses it.
proof fn slow_replacement_is_dead(world: World, next: World, step: Step, token: Token) {
  require world.is_safe(), world.steps_to(next, step)
  require step.sent == :pass(token), step.before.role is :proposing(_), token <= world.newest
  claim token < world.newest and world.is_dead(token)

  prove world.accounts_for(step.before.paddy)
  prove not world.is_issued(token.generation)
  prove world.bears_out(:pass(world.newest))
  prove token.generation < world.newest.generation
  prove not world.sent.has(:pass(token)) by {
    prove if world.sent.has(:pass(token)) { world.bears_out(:pass(token)) }
  }

  prove every message in world.sent { not (message is :witness(seen, _) and seen == token) } by {
    prove world.bears_out(message)
  }

  more_flags(world.promisers(world.newest.generation), world.refusers(token))
}

proof fn newest_is_kept_or_dead(world: World, next: World, step: Step) {
  require world.is_safe(), world.steps_to(next, step)
  claim next.newest == world.newest or (next.newest > world.newest and next.is_dead(world.newest))
  claim is_majority(next.promisers(next.newest.generation))

  prove world.accounts_for(step.before.paddy)

  if step.sent is some(:pass(token)) and token > world.newest {
    if step.before.role is :proposing(_) {
      replacement_kills_newest(world, next, step, token)
      dead_stays_dead(world, next, step, world.newest)
    } else if step.before.role is :watering(_) {
      only_newest_waters(world, step.before.paddy)
      prove next.is_spent(world.newest)
    } else {
      prove world.bears_out(:pass(token))
    }
  }

  prove is_majority(world.promisers(next.newest.generation))
  more_flags(world.promisers(next.newest.generation), next.promisers(next.newest.generation))
}

proof fn old_message_stays_true(world: World, next: World, step: Step, message: Message) {
  require world.is_safe(), world.steps_to(next, step), world.sent.has(message)
  claim next.bears_out(message)

  prove world.bears_out(message)

  match message {
    :pass(token) => {
      newest_is_kept_or_dead(world, next, step)
      prove next.is_issued(token.generation)
      if token != world.newest { dead_stays_dead(world, next, step, token) }
    }
    :approve(generation, by, latest) => approval_stands(world, next, step, by, generation, latest)
    else => {}
  }
}

proof fn latest_was_sent(world: World, next: World, step: Step) {
  require world.is_safe(), world.steps_to(next, step)
  claim world.sent.has(:pass(step.after.memory.latest))

  prove world.accounts_for(step.before.paddy)

  if step.heard is some(message) { prove world.bears_out(message) }
}

proof fn new_message_is_true(world: World, next: World, step: Step, message: Message) {
  require world.is_safe(), world.steps_to(next, step), step.sent == message
  claim next.bears_out(message)

  prove world.accounts_for(step.before.paddy)

  latest_was_sent(world, next, step)
  approval_is_true(world, next, step)
  if message is :pass(token) {
    if step.before.role is :watering(_) {
      only_newest_waters(world, step.before.paddy)
      prove world.bears_out(:pass(world.newest))
      prove next.is_issued(token.generation)
    } else if step.before.role is :passing(_) {
      old_message_stays_true(world, next, step, message)
    } else if token <= world.newest {
      slow_replacement_is_dead(world, next, step, token)
      dead_stays_dead(world, next, step, token)
    }
  }
}

proof fn bystander_is_accounted_for(world: World, next: World, step: Step, paddy: Int) {
  require world.accounts_for(paddy), world.steps_to(next, step), paddy != step.before.paddy
  claim next.accounts_for(paddy)

  controller = world.controllers[paddy]
  if controller.role is :proposing(poll) {
    prove every other, has_answered in poll.approvals.answered {
      if has_answered {
        next.has_approved(other, controller.memory.promised, poll.latest)
      }
    } by {
      approval_stands(world, next, step, other, controller.memory.promised, poll.latest)
    }
  }
}

proof fn actor_is_accounted_for(world: World, next: World, step: Step) {
  require world.is_safe(), world.steps_to(next, step)
  claim next.accounts_for(step.before.paddy)

  prove world.accounts_for(step.before.paddy)

  latest_was_sent(world, next, step)
  if step.heard is some(message) { prove world.bears_out(message) }
  if step.after.role is :proposing(poll) {
    promised = step.after.memory.promised
    if promised != step.before.memory.promised {
      approval_is_true(world, next, step)
    } else {
      prove every other, has_answered in poll.approvals.answered {
        if has_answered { next.has_approved(other, promised, poll.latest) }
      } by {
        prove world.has_approved(other, promised, poll.latest)
        approval_stands(world, next, step, other, promised, poll.latest)
      }
    }
  }
}

pub proof fn step_keeps_safety(world: World, next: World, step: Step) {
  require world.is_safe(), world.steps_to(next, step)
  claim next.is_safe()

  newest_is_kept_or_dead(world, next, step)
  prove every paddy in 0..next.controllers.size { next.accounts_for(paddy) } by {
    if paddy == step.before.paddy {
      actor_is_accounted_for(world, next, step)
    } else {
      bystander_is_accounted_for(world, next, step, paddy)
    }
  }

  prove every message in next.sent { next.bears_out(message) } by {
    if step.sent == message {
      new_message_is_true(world, next, step, message)
    } else {
      old_message_stays_true(world, next, step, message)
    }
  }
}

pub proof fn replacement_has_support(world: World, next: World, step: Step, token: Token) {
  require world.is_safe(), world.steps_to(next, step)
  require step.sent == :pass(token), step.before.role is :proposing(_)
  claim is_majority(world.supporters(token.generation))

  prove world.accounts_for(step.before.paddy)

  if step.before.role is :proposing(poll) {
    approvals = poll.approvals.answered
    prove every i in 0..approvals.size {
      if approvals[i] { world.supporters(token.generation)[i] }
    } by {
      prove world.accounts_for(i)
    }

    more_flags(approvals, world.supporters(token.generation))
  }
}

pub proof fn safety_means(world: World) {
  require world.is_safe()
  claim every paddy, controller in world.controllers {
    if controller.role is :watering(_) {
      controller.memory.latest == world.newest and world.newest.holder == paddy
    }
  } by {
    if controller.role is :watering(_) { only_newest_waters(world, paddy) }
  }

  claim every message in world.sent {
    if message is :pass(token) { token <= world.newest }
  } by {
    prove world.bears_out(message)
  }
}

// A new generation takes over only with a majority's support, and while nobody is watering.
pub proof fn takeover_is_approved(world: World, next: World, step: Step) {
  require world.is_safe(), world.steps_to(next, step)
  claim if next.newest.generation != world.newest.generation {
    is_majority(world.supporters(next.newest.generation))
      and every controller in world.controllers { controller.role is not :watering(_) }
  }

  if next.newest.generation == world.newest.generation { return }
  prove world.accounts_for(step.before.paddy)
  safety_means(world)
  prove step.before.role is :proposing(_)
  replacement_has_support(world, next, step, next.newest)
  replacement_kills_newest(world, next, step, next.newest)
  prove every paddy, controller in world.controllers { controller.role is not :watering(_) } by {
    if controller.role is :watering(_) { only_newest_waters(world, paddy) }
  }
}

pub proof fn starts_safe(world: World) {
  require world.controllers.size > 0,
    world.newest == first_token,
    world.sent == [:pass(first_token)]
  require every paddy, controller in world.controllers {
    controller.paddy == paddy
      and controller.plan.paddies == world.controllers.size
      and is_new(controller)
  }

  claim world.is_safe()

  prove every paddy in 0..world.controllers.size { world.accounts_for(paddy) }
  prove every flag in world.promisers(first_token.generation) { flag }
  prove world.is_issued(first_token.generation)
}
