// Why two gates are never open at once: every token but the newest is dead, and a gate opens only
// for a token that isn't. This module says so exactly, and proves that each allowed step keeps it
// so.
import ./conduct { Step, is_holding, is_majority, is_well_formed }
import ./controller { Controller }
import ./messages { Generation, Message, Token }

part proofs/safety

// `sent` has every message that was ever sent, since any of them may still arrive.
pub spec data World { controllers: List<Controller>, newest: Token, sent: List<Message> }

pub spec fn World.is_safe(self) -> Bool {
  @sent.has(:pass(@newest))
    and is_majority(@promisers(@newest.generation))
    and (every paddy in 0..@controllers.size { @accounts_for(paddy) })
    and every message in @sent { @bears_out(message) }
}

// No token is later than `newest`, and only its holder has a gate open. That follows from
// `is_safe`.
pub spec fn World.goes_by_newest(self) -> Bool {
  (every paddy, controller in @controllers {
    if controller.has_gate_open() {
      controller.memory.latest == @newest and @newest.holder == paddy
    }
  })
    and every message in @sent {
      if message is :pass(token) { token <= @newest }
    }
}

// Flags the controllers that have given up every generation before this one.
pub spec fn World.promisers(self, generation: Generation) -> [Bool] {
  @controllers.map(controller => controller.memory.promised >= generation)
}

// All that a controller believes came from messages that were really sent.
pub spec fn World.accounts_for(self, paddy: Int) -> Bool {
  controller = @controllers.get(paddy) else return false
  memory = controller.memory
  controller.paddy == paddy
    and controller.paddies == @controllers.size
    and is_well_formed(controller)
    and @sent.has(:pass(memory.latest))
    and match controller.role {
      :waiting => true
      :asking(witnesses)
        | :watering(witnesses, _) => every other, has_answered in witnesses.answered {
          if has_answered { other == paddy or @has_witnessed(other, memory.latest) }
        }
      :recovering => is_majority(@witnesses(memory.latest))
      :passing(token) => @sent.has(:pass(token))
      :proposing(poll) => @sent.has(:pass(poll.latest.token))
        and (not poll.latest.is_unused or @is_given_up(poll.latest.token))
        and every other, has_answered in poll.approvals.answered {
          if has_answered {
            @said_yes(other, memory.promised)
              and @has_approved(other, memory.promised, poll.latest.token)
          }
        }
    }
}

// Whatever a message says is still true, however late it arrives.
pub spec fn World.bears_out(self, message: Message) -> Bool {
  match message {
    :propose(_) => true
    :pass(token) =>
      @is_issued(token.generation) and (token == @newest or (token < @newest and @is_dead(token)))
    :announce(token) => @sent.has(:pass(token))
    :witness(token, by) => @sent.has(:pass(token))
      and @controllers.get(by) is some(witness)
      and token <= witness.memory.latest
    :approve(generation, by, latest) => @sent.has(:pass(latest.token))
      and @has_approved(by, generation, latest.token)
      and (not latest.is_unused or @is_given_up(latest.token))
  }
}

// The token's holder has agreed to replace it.
pub spec fn World.is_given_up(self, token: Token) -> Bool {
  @controllers.get(token.holder) is some(holder) and holder.memory.promised > token.generation
}

pub spec fn World.has_witnessed(self, paddy: Int, token: Token) -> Bool {
  @sent.any(message => message is :witness(seen, by) and seen == token and by == paddy)
}

// Flags the token's holder, and the controllers that have witnessed it.
pub spec fn World.witnesses(self, token: Token) -> [Bool] {
  @controllers.map(
    controller => controller.paddy == token.holder or @has_witnessed(controller.paddy, token)
  )
}

// The paddy proposed this very generation, or sent its approval of it.
pub spec fn World.said_yes(self, paddy: Int, generation: Generation) -> Bool {
  paddy == generation.issuer
    or @sent.any(
      message => message is :approve(approved, by, _) and approved == generation and by == paddy
    )
}

pub spec fn World.supporters(self, generation: Generation) -> [Bool] {
  @controllers.map(controller => @said_yes(controller.paddy, generation))
}

// The paddy said yes to this very generation, and no other paddy's gate could be open or still open
// under the newest token: either it's that token's holder, or the token can never get its
// witnesses.
pub spec fn World.is_confirmed_by(self, paddy: Int, generation: Generation) -> Bool {
  @said_yes(paddy, generation) and (paddy == @newest.holder or is_majority(@refusers(@newest)))
}

// The paddy has given up the earlier generations, and took no part in any turn of theirs after
// `latest`.
pub spec fn World.has_approved(self, paddy: Int, generation: Generation, latest: Token) -> Bool {
  controller = @controllers.get(paddy) else return false
  controller.memory.promised >= generation and every message in @sent {
    if message is :witness(token, by) and by == paddy and token.generation < generation {
      token <= latest
    }
  }
}

// The generation's vote is over, so it won't make a second token.
pub spec fn World.is_issued(self, generation: Generation) -> Bool {
  issuer = @controllers.get(generation.issuer) else return false
  issuer.memory.promised > generation
    or (issuer.memory.promised == generation and issuer.role is not :proposing(_))
}

// The token has no gate open, and can never open one.
pub spec fn World.is_dead(self, token: Token) -> Bool {
  @is_spent(token) or is_majority(@refusers(token))
}

// The token's holder doesn't hold it now, has no gate open for it, and will never take it.
pub spec fn World.is_spent(self, token: Token) -> Bool {
  holder = @controllers.get(token.holder) else return true
  holder.memory.promised > token.generation
    or holder.memory.latest > token
    or (holder.memory.latest == token and not is_holding(holder) and not holder.has_gate_open())
}

// Flags the controllers that haven't witnessed the token, and never will.
pub spec fn World.refusers(self, token: Token) -> [Bool] {
  @controllers.map(controller => {
    controller.memory.promised > token.generation and not @has_witnessed(controller.paddy, token)
  })
}

// `next` is this world after one of its controllers takes the step.
pub spec fn World.steps_to(self, next: World, step: Step) -> Bool {
  paddy = step.before.paddy
  step.is_allowed()
    and @controllers.get(paddy) == step.before
    and (if step.heard is some(message) { @sent.has(message) } else { true })
    and next.controllers == @controllers.with_item_at(paddy, step.after)
    and next.sent == (if step.sent is some(message) { @sent + [message] } else { @sent })
    and next.newest
      == (if step.sent is some(:pass(token)) and token > @newest { token } else { @newest })
}
