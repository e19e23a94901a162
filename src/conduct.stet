// What one step of a controller may do. The controller is proved to keep to this, and the ring's
// safety is proved from this alone, so timeouts and the choice of the next paddy can change freely.
import ./controller { Controller, Poll }
import ./messages { Message, Token, first_token }
import ./roll { Roll }

pub spec fn is_majority(flags: [Bool]) -> Bool { 2 * flags.count(flag => flag) > flags.size }

pub spec fn is_holding(controller: Controller) -> Bool {
  controller.role is :asking(_) | :watering(_, _)
}

pub spec fn is_well_formed(controller: Controller) -> Bool {
  memory = controller.memory
  could_open = memory.latest.holder == controller.paddy and not controller.has_gate_open()
  if controller.has_unused_turn and not could_open { return false }
  memory.latest.generation <= memory.promised and match controller.role {
    :waiting | :passing(_) => true
    :recovering =>
      memory.latest.holder == controller.paddy and memory.latest.generation == memory.promised
    :asking(witnesses) => holds_own_token(controller, witnesses)
    :watering(witnesses, _) =>
      holds_own_token(controller, witnesses) and is_majority(witnesses.answered)
    :proposing(poll) => memory.promised.issuer == controller.paddy
      and poll.approvals.answered.size == controller.paddies
  }
}

spec fn holds_own_token(controller: Controller, witnesses: Roll) -> Bool {
  controller.memory.latest.holder == controller.paddy
    and controller.memory.latest.generation == controller.memory.promised
    and witnesses.answered.size == controller.paddies
}

pub spec fn is_new(controller: Controller) -> Bool {
  is_well_formed(controller)
    and controller.memory.latest == first_token
    and controller.memory.promised == first_token.generation
    and (controller.role is :waiting
      or (controller.role is :asking(roll) and is_alone(roll, controller)))
}

// One step of one controller. It heard nothing if the step is a tick, a crash or a restart.
pub spec data Step { before: Controller, heard: Message?, after: Controller, sent: Message? }

pub spec fn Step.is_allowed(self) -> Bool {
  @after.paddy == @before.paddy
    and @after.paddies == @before.paddies
    and @after.ration == @before.ration
    and @after.shut_seconds == @before.shut_seconds
    and is_well_formed(@after)
    and @keeps_promises()
    and @earns_unused_turn()
    and @earns_role()
    and @tells_truth()
}

// Memory only moves forward, and only to a token that it heard of and hadn't renounced.
pub spec fn Step.keeps_promises(self) -> Bool {
  was = @before.memory
  now = @after.memory
  is_adopted = (@heard == :pass(now.latest) or @heard == :announce(now.latest))
    and now.latest > was.latest
    and now.latest.generation >= was.promised
  now.promised >= was.promised and (now.latest == was.latest or is_adopted)
}

// Only a token that's new to it gives a controller an unused turn.
pub spec fn Step.earns_unused_turn(self) -> Bool {
  not @after.has_unused_turn
    or @before.has_unused_turn
    or @after.memory.latest != @before.memory.latest
}

pub spec fn Step.earns_role(self) -> Bool {
  match @after.role {
    :waiting => true
    :asking(witnesses) => @before.role is not :watering(_, _) and @earns_witnesses(witnesses)
    :watering(witnesses, _) => @earns_witnesses(witnesses)
    :recovering => @before.has_gate_open() and @after.memory == @before.memory
    :passing(token) => @before.role == :passing(token) or @sent == :pass(token)
    :proposing(poll) => @earns_poll(poll)
  }
}

// A controller starts to hold only a token that's new to it, and counts only witnesses that it
// heard.
pub spec fn Step.earns_witnesses(self, witnesses: Roll) -> Bool {
  token = @after.memory.latest
  if token != @before.memory.latest { return is_alone(witnesses, @after) }
  :asking(earlier) | :watering(earlier, _) = @before.role else return false
  every paddy, has_answered in witnesses.answered {
    if has_answered {
      earlier.answered.get(paddy) == true or @heard == :witness(token, paddy)
    }
  }
}

// Likewise for a proposal and its approvals. The poll keeps the latest token that they report, and
// takes it for unused only if it was reported so.
pub spec fn Step.earns_poll(self, poll: Poll) -> Bool {
  if @after.memory.promised != @before.memory.promised {
    return is_alone(poll.approvals, @after)
      and poll.latest.token == @after.memory.latest
      and poll.latest.token.generation < @after.memory.promised
      and poll.latest.is_unused == @after.has_unused_turn
  }

  :proposing(earlier) = @before.role else return false
  if poll == earlier { return true }
  some(:approve(generation, by, reported)) = @heard else return false
  generation == @after.memory.promised
    and poll.latest.token
      == (if reported.token > earlier.latest.token { reported.token } else { earlier.latest.token })
    and (not poll.latest.is_unused or poll.latest == reported or poll.latest == earlier.latest)
    and every paddy, has_answered in poll.approvals.answered {
      if has_answered { earlier.approvals.answered.get(paddy) == true or paddy == by }
    }
}

pub spec fn is_alone(roll: Roll, asker: Controller) -> Bool {
  every paddy, has_answered in roll.answered {
    if has_answered { paddy == asker.paddy }
  }
}

pub spec fn Step.tells_truth(self) -> Bool {
  memory = @after.memory
  match @sent {
    none | some(:propose(_)) => true
    some(:announce(token)) => token == memory.latest
    some(:witness(token, by)) =>
      by == @after.paddy and token == memory.latest and token.generation >= @before.memory.promised
    some(:approve(generation, by, latest)) => by == @after.paddy
      and generation == memory.promised
      and latest.token == memory.latest
      and latest.token.generation < generation
      and latest.is_unused == @after.has_unused_turn
      and @after.role is :waiting
    some(:pass(token)) =>
      @after.role == :passing(token) and memory == @before.memory and @may_pass(token)
  }
}

// A token comes from the end of a turn, or from a majority that includes the latest holder.
pub spec fn Step.may_pass(self, token: Token) -> Bool {
  memory = @before.memory
  match @before.role {
    :waiting | :asking(_) | :recovering => false
    :passing(earlier) => token == earlier
    :watering(_, _) => token.generation == memory.latest.generation
      and token > memory.latest
      and has_right_lap(token, memory.latest)
    :proposing(poll) => token.generation == memory.promised
      and is_majority(poll.approvals.answered)
      and poll.approvals.answered.get(poll.latest.token.holder) == true
      and if poll.latest.is_unused {
        token.holder == poll.latest.token.holder and token.lap == poll.latest.token.lap
      } else {
        has_right_lap(token, poll.latest.token)
      }
  }
}

// A token begins the next lap just when its paddy is numbered no higher than the one it follows.
pub spec fn has_right_lap(token: Token, previous: Token) -> Bool {
  token.lap - previous.lap == if token.holder > previous.holder { 0 } else { 1 }
}
