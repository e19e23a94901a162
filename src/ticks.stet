// What `Ring.tick` claims, one subject at a time.
part of ring

// One second of one controller's clock, as the whole ring sees it.
pub spec data Tick { before: Ring, paddy: Int, after: Ring, sent: Message? }

pub spec fn Tick.is_allowed(self) -> Bool {
  @keeps_message_rules() and @keeps_turn_rules() and @keeps_motor_rules() and @keeps_vote_rules()
}

pub spec fn Tick.keeps_message_rules(self) -> Bool {
  now = @after.sluices.get(@paddy) else return false
  @after.sent == with_message(@before.sent, @sent)
    and @after.newest >= @before.newest
    and @after.delivery
      == (if @after.newest == @before.newest { @before.delivery } else { :pending })
    and match @sent {
      some(:pass(_)) => not now.is_open
      // A proposer says yes by proposing, so its gate has to be shut.
      some(:propose(generation)) => generation.issuer == @paddy and not now.is_open
      some(:approve(_, _, _)) => false
      else => true
    }
}

// Each opening of a gate is recorded as a turn. Water is never made up twice: a long turn can't
// take a paddy past what it's due in this lap.
pub spec fn Tick.keeps_turn_rules(self) -> Bool {
  was = @before.sluices.get(@paddy) else return false
  now = @after.sluices.get(@paddy) else return false
  if was.is_open or not now.is_open { return @after.turns == @before.turns }

  allowed = now.allowed() else return false
  share = now.controller.ration.share
  @after.turns == @before.turns + [@after.newest]
    and (allowed <= share or now.meter + allowed <= @after.newest.lap * share)
}

// However fast the clock runs, a gate isn't shut until its motor has run for the whole time.
pub spec fn Tick.keeps_motor_rules(self) -> Bool {
  was = @before.sluices.get(@paddy) else return false
  now = @after.sluices.get(@paddy) else return false
  has_shut = was.is_open and not now.is_open
  (not has_shut or was.motor_seconds >= @after.plan.shut_seconds)
    and now.motor_seconds == (if now.is_open { was.motor_seconds } else { 0 })
    and has_ticked(was, now)
}

pub spec fn Tick.keeps_vote_rules(self) -> Bool {
  was = @before.sluices.get(@paddy) else return false
  generation = @after.newest.generation
  is_replaced = generation != @before.newest.generation

  // The token is replaced just when a proposer makes one that isn't already out of date.
  :proposing(poll) = was.controller.role else return not is_replaced
  if @sent != :pass(@after.newest) { return not is_replaced }

  // Then every gate is shut, and a majority has said yes. Silence confirms nothing: the paddies
  // that the proposer counts really said yes, and so did the one whose gate it was waiting for.
  supporters = @before.world().supporters(generation)
  is_replaced
    and generation.issuer == @paddy
    and (every sluice in @before.sluices { not sluice.is_open })
    and is_majority(supporters)
    and poll.approvals.count() <= supporters.count(flag => flag)
    and @before.world().is_confirmed_by(poll.latest.token.holder, generation)
}
