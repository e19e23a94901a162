// The whole canal: every controller with its gate. The caller decides what happens next, in any
// order: which controller ticks, crashes or restarts, and which message arrives where. So the
// claims here hold whatever the network does, and however fast each controller's clock runs.
import ./canal { Plan }
import ./conduct { Step, is_majority }
import ./controller { Controller }
import ./laps { has_reached, is_further }
import ./messages { Message, Paddy, Token, first_token }
import ./ration { Ration }
import ./safety { World }
import ./schedule { has_ticked, shuts_at }

part ticks, proofs/ring

pub data Sluice {
  controller: Controller,
  is_up: Bool = true,
  is_open: Bool = false,
  meter: Int = 0,  // How many seconds the gate has been open. It works without the controller.
  motor_seconds: Int = 0,  // How long the motor has run in this closing.
}

// A crash stops the motor.
pub fn Sluice.is_closing(self) -> Bool { @is_up and @controller.is_closing() }

// What has become of a token since it was made.
pub type Delivery =
  | pending  // No copy has reached its holder.
  | missed   // Each copy that did found the controller down.
  | heard

pub type Ring {
  pub readonly plan: Plan,
  pub readonly sluices: List<Sluice>,
  // The latest token that anyone has made, and its fate. Only observers can see these.
  pub readonly newest: Token = first_token,
  pub readonly delivery: Delivery = :heard,
  pub readonly sent: ProofOnly<List<Message>> = proof_only([:pass(first_token)]),
  // The token of each turn so far.
  pub readonly turns: ProofOnly<List<Token>> = proof_only([]),
}
  // Two paddies never draw at once.
  claim every a in 0..@sluices.size {
    every b in 0..@sluices.size {
      if @sluices[a].is_open and @sluices[b].is_open { a == b }
    }
  }

  // Only the newest token opens a gate, and only its holder's. So a replaced one opens nothing.
  claim every paddy, sluice in @sluices {
    if sluice.is_open {
      sluice.controller.memory.latest == @newest and @newest.holder == paddy
    }
  }
  claim every message in @sent {
    if message is :pass(token) { token <= @newest }
  }

  // Each turn has a later token than those before it, so no token opens a gate twice.
  claim every a in 0..@turns.size {
    every b in 0..a { @turns[b] < @turns[a] }
  }

  // Each turn is further around the ring than those before it, so no paddy has two in one lap.
  claim every a in 0..@turns.size {
    every b in 0..a { is_further(@turns[a], @turns[b]) }
  }

  // Each controller goes by its own paddy's ration, even after a crash.
  claim @sluices.size == @plan.paddies
  claim every paddy, sluice in @sluices { sluice.controller.ration == Ration.new(@plan, paddy) }
  claim every sluice in @sluices { sluice.controller.shut_seconds == @plan.shut_seconds }

  // A shut gate has no closing to its credit.
  claim every sluice in @sluices { sluice.is_open or sluice.motor_seconds == 0 }

  // These are why.
  claim every token in @turns {
    token < @newest or (token == @newest and has_begun_turn(@sluices, token))
  }
  claim every sluice in @sluices {
    sluice.is_open == (sluice.controller.role is :watering(_, _) | :recovering)
  }
  claim world_of(@sluices, @newest, @sent).is_safe()
  claim every turn in @turns { has_reached(world_of(@sluices, @newest, @sent), turn) }

  // A holder that hears the newest token takes it, unless it has agreed to replace it.
  claim if @delivery == :heard {
    @sluices.get(@newest.holder) is some(holder)
      and (holder.controller.memory.latest == @newest
        or holder.controller.memory.promised > @newest.generation)
  }

pub spec fn has_begun_turn(sluices: [Sluice], token: Token) -> Bool {
  sluices.get(token.holder) is some(holder)
    and holder.controller.memory.latest == token
    and holder.controller.role is not :asking(_)
}

// The length of the turn that it's taking, if any.
pub spec fn Sluice.allowed(self) -> Int? {
  if @controller.role is :watering(_, allowed) { allowed } else { none }
}

// This stands in for `Ring.world` where the ring's claims are still to be proved: in those claims,
// and just after a method's edits.
pub spec fn world_of(sluices: [Sluice], newest: Token, sent: [Message]) -> World {
  World { controllers: sluices.map(sluice => sluice.controller), newest, sent }
}

pub spec fn Ring.world(self) -> World { world_of(@sluices, @newest, @sent) }

pub spec fn with_message(sent: [Message], message: Message?) -> [Message] {
  if message is some(added) { sent + [added] } else { sent }
}

// Only this paddy's sluice may have changed, and not even that if its controller is down. No meter
// has moved.
pub spec fn only_acted(before: [Sluice], after: [Sluice], paddy: Int) -> Bool {
  after.size == before.size and every index, sluice in before {
    after[index].is_up == sluice.is_up
      and after[index].meter == sluice.meter
      and (after[index] == sluice or (index == paddy and sluice.is_up))
  }
}

pub fn Ring.new(plan: Plan) -> Ring {
  claim identical(result.plan, plan)
    and every sluice in result.sluices { sluice.meter == 0 and not sluice.is_open }

  sluices =
    List.filled_by(plan.paddies, paddy => Sluice { controller: Controller.new(plan, paddy) })
  Ring { plan, sluices }
}

// Lets one second pass for one controller, and returns what it sends.
pub fn Ring.tick(edit self, paddy: Paddy) -> Message? {
  claim only_acted(old @sluices, @sluices, paddy) and (@sluices[paddy].is_up or result is none)
  claim Tick { before: old self, paddy, after: self, sent: result }.is_allowed()

  // A turn's length is fixed when the gate opens, by the paddy's own ration, the lap and its meter.
  claim if @sluices[paddy].allowed() is some(allowed) {
    allowed
      == ((old @sluices[paddy]).allowed()
        else Ration.new(@plan, paddy).allowance(@newest.lap, @sluices[paddy].meter))
  }

  if not @sluices[paddy].is_up { return none }
  spec world = @world()

  edit sluice = @sluices[paddy]
  spec was_open = sluice.is_open
  message = sluice.controller.tick(sluice.meter, sluice.motor_seconds >= @plan.shut_seconds)
  sluice.is_open = sluice.controller.has_gate_open()
  if not sluice.is_open { sluice.motor_seconds = 0 }
  @turns = proof_only(if sluice.is_open and not was_open { @turns + [@newest] } else { @turns })
  if message is some(:pass(token)) and token > @newest {
    @newest = token
    @delivery = :pending
  }

  @sent = proof_only(with_message(@sent, message))

  spec next = world_of(@sluices, @newest, @sent)
  spec step = step_between(world, next, paddy, none, message)
  proof step_keeps_rules(world, next, step, old @turns)
  proof safety.takeover_is_approved(world, next, step)
  message
}

// Hands a message to a controller, and returns its answer. One that's down hears nothing.
pub fn Ring.deliver(edit self, paddy: Paddy, message: Message) -> Message? {
  proved require @sent.has(message)
  claim @sent == with_message(old @sent, result) and @newest == old @newest
  claim only_acted(old @sluices, @sluices, paddy) and (@sluices[paddy].is_up or result is none)

  // A message moves no gate, and changes no turn's length.
  claim @sluices[paddy].is_open == old @sluices[paddy].is_open and @turns == old @turns
  claim @sluices[paddy].allowed() == (old @sluices[paddy]).allowed()
  claim @sluices[paddy].motor_seconds == old @sluices[paddy].motor_seconds
  claim shuts_at(@sluices[paddy]) == shuts_at(old @sluices[paddy])

  // A paddy approves only in its own name, only the proposal that it heard, and with its gate shut.
  claim if result is some(:approve(generation, by, _)) {
    by == paddy and message == :propose(generation) and not @sluices[paddy].is_open
  }

  // The newest token stops being pending just when it reaches its holder, and only one that's down
  // misses it.
  claim if message == :pass(@newest) and paddy == @newest.holder {
    @delivery == if @sluices[paddy].is_up or old @delivery == :heard { :heard } else { :missed }
  } else {
    @delivery == old @delivery
  }

  spec world = @world()
  if message == :pass(@newest) and paddy == @newest.holder and @delivery != :heard {
    @delivery = if @sluices[paddy].is_up { :heard } else { :missed }
  }

  if not @sluices[paddy].is_up { return none }

  edit sluice = @sluices[paddy]
  answer = sluice.controller.receive(message)
  sluice.is_open = sluice.controller.has_gate_open()
  @sent = proof_only(with_message(@sent, answer))

  spec next = world_of(@sluices, @newest, @sent)
  proof step_keeps_rules(world, next, step_between(world, next, paddy, message, answer), old @turns)
  answer
}

pub fn Ring.crash(edit self, paddy: Paddy) {
  claim identical(self, Ring { ..old self, sluices: @sluices })

  // The gate stays as it was.
  claim @sluices[paddy].is_open == old @sluices[paddy].is_open

  // The controller goes down, and nothing else changes.
  claim @sluices
    == (old @sluices).with_item_at(paddy, Sluice { ..old @sluices[paddy], is_up: false })

  @sluices[paddy].is_up = false
}

// Starts a controller again from its memory alone.
pub fn Ring.restart(edit self, paddy: Paddy) {
  claim identical(self, Ring { ..old self, sluices: @sluices })

  // It comes back with its memory and no token, and the others aren't touched.
  claim @sluices[paddy].is_up
  claim @sluices[paddy].controller.memory == old @sluices[paddy].controller.memory
  claim @sluices[paddy].controller.role is :waiting | :recovering
  claim @sluices[paddy].meter == old @sluices[paddy].meter
  claim @sluices == (old @sluices).with_item_at(paddy, @sluices[paddy])

  // A gate that was left open has its whole closing ahead of it. One that was shut needs none.
  claim @sluices[paddy].is_open == (old @sluices[paddy].is_open and @plan.shut_seconds > 0)
  claim @sluices[paddy].is_closing() == @sluices[paddy].is_open
    and @sluices[paddy].motor_seconds == 0

  spec world = @world()
  controller =
    Controller.restarted(@plan, paddy, @sluices[paddy].controller.memory, @sluices[paddy].is_open)
  @sluices[paddy] = Sluice {
    controller,
    is_open: controller.has_gate_open(),
    meter: @sluices[paddy].meter,
  }

  spec next = world_of(@sluices, @newest, @sent)
  proof step_keeps_rules(world, next, step_between(world, next, paddy, none, none), old @turns)
}

// Lets one real second's water flow, and a motor run, whatever the controllers' clocks say.
pub fn Ring.flow(edit self) {
  claim identical(self, Ring { ..old self, sluices: @sluices })

  // An open gate's meter counts that second, even if its controller is down, and a closing gate's
  // motor runs for it. Nothing else changes.
  claim @sluices.size == old @sluices.size and every paddy, sluice in old @sluices {
    @sluices[paddy] == Sluice {
      ..sluice,
      meter: @sluices[paddy].meter,
      motor_seconds: @sluices[paddy].motor_seconds,
    }
      and @sluices[paddy].meter == sluice.meter + (if sluice.is_open { 1 } else { 0 })
      and @sluices[paddy].motor_seconds
        == sluice.motor_seconds + (if sluice.is_closing() { 1 } else { 0 })
  }

  paddy = @drawing() else return
  edit sluice = @sluices[paddy]
  sluice.meter += 1
  if sluice.is_closing() { sluice.motor_seconds += 1 }
}

// Returns the paddy whose gate is open.
pub fn Ring.drawing(self) -> Paddy? { @sluices.find_where(sluice => sluice.is_open) }
