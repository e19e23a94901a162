// Why a paddy has at most one turn in a lap: a majority knows of each turn that opened a gate, so
// every later token follows that turn or one after it, and is further around the ring. A token that
// opened no gate may be forgotten, or reported as unused, and its place given out again.
import ./conduct { Step, is_majority }
import ./messages { Token }
import ./safety { World }

pub spec fn is_further(token: Token, than: Token) -> Bool {
  token.lap > than.lap or (token.lap == than.lap and token.holder > than.holder)
}

// The ring has reached this turn's place, and will never go back to it.
pub spec fn has_reached(world: World, turn: Token) -> Bool {
  world.sent.has(:pass(turn))
    and is_majority(knowers(world, turn))
    and is_used(world, turn)
    and every message in world.sent {
      if message is :pass(token) and token > turn { is_further(token, turn) }
    }
}

// No controller, poll or message takes the turn for unused, and its holder won't take it again.
pub spec fn is_used(world: World, turn: Token) -> Bool {
  world.controllers.get(turn.holder) is some(holder)
    and holder.memory.latest >= turn
    and not (holder.memory.latest == turn and holder.has_unused_turn)
    and (every proposer in world.controllers {
      if proposer.role is :proposing(poll) and poll.latest.is_unused { poll.latest.token != turn }
    })
    and every message in world.sent {
      if message is :approve(_, _, latest) and latest.is_unused { latest.token != turn }
    }
}

pub spec fn knowers(world: World, turn: Token) -> [Bool] {
  world.controllers.map(controller => knows_of(world, controller.paddy, turn))
}

// The paddy remembers this turn or a later one, and has said so to each later proposal it approved.
pub spec fn knows_of(world: World, paddy: Int, turn: Token) -> Bool {
  controller = world.controllers.get(paddy) else return false
  controller.memory.latest >= turn
    and (every message in world.sent {
      if message is :approve(generation, by, latest)
          and by == paddy
          and generation > turn.generation {
        latest.token >= turn
      }
    })
    and every proposer in world.controllers {
      if proposer.role is :proposing(poll)
          and proposer.memory.promised > turn.generation
          and poll.approvals.answered.get(paddy) == true {
        poll.latest.token >= turn
      }
    }
}

// The majority that witnessed a turn knows of it.
pub proof fn watering_is_reached(world: World, paddy: Int) {
  require world.is_safe(), 0 <= paddy < world.controllers.size
  require world.controllers[paddy].role is :watering(_, _)
  claim has_reached(world, world.newest)

  safety.safety_means(world)
  if world.controllers[paddy].role is :watering(witnesses, _) {
    safety.more_flags(witnesses.answered, knowers(world, world.newest))
  }
}

// One of those who approve a replacement knows of the turn, since two majorities overlap.
proof fn poll_knows(world: World, paddy: Int, turn: Token) {
  require world.is_safe(), has_reached(world, turn), 0 <= paddy < world.controllers.size
  require world.controllers[paddy].memory.promised >= turn.generation
  claim if world.controllers[paddy].role is :proposing(poll)
      and is_majority(poll.approvals.answered) {
    poll.latest.token >= turn
  }

  if world.controllers[paddy].role is :proposing(poll) and poll.latest.token < turn {
    prove every i in 0..world.controllers.size {
      not (poll.approvals.answered[i] and knowers(world, turn)[i])
    }
  }
}

pub proof fn stays_reached(world: World, next: World, step: Step, turn: Token) {
  require world.is_safe(), world.steps_to(next, step), has_reached(world, turn)
  claim has_reached(next, turn)

  // Memory only moves forward, and an approval reports all of it, so nobody forgets the turn.
  prove every paddy in 0..world.controllers.size {
    if knows_of(world, paddy, turn) { knows_of(next, paddy, turn) }
  }

  safety.more_flags(knowers(world, turn), knowers(next, turn))
  if step.sent is some(:pass(token)) and token > turn {
    safety.safety_means(world)
    if step.before.role is :proposing(_) { poll_knows(world, step.before.paddy, turn) }
  }
}
