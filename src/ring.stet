// The whole canal: every controller with its gate. The caller decides what happens next, in any
// order: which controller ticks, crashes or restarts, and which message arrives where.
import ./controller { Controller, Plan }
import ./messages { Message, Paddy, Token, first_token }

pub data Sluice { controller: Controller, is_up: Bool = true, is_open: Bool = false }

pub type Ring {
  pub readonly sluices: List<Sluice>,
  // The latest token that anyone has made. It's for observers, and no controller can see it.
  pub readonly newest: Token = first_token,
}

pub fn Ring.new(plan: Plan) -> Ring {
  Ring {
    sluices: List.filled_by(plan.paddies, paddy => Sluice {
      controller: Controller.new(plan, paddy),
    }),
  }
}

// Lets one second pass for one controller, and returns what it sends.
pub fn Ring.tick(edit self, paddy: Paddy) -> Message? {
  edit sluice = @sluices[paddy]
  if not sluice.is_up { return none }
  message = sluice.controller.tick()
  sluice.is_open = sluice.controller.wants_gate_open()
  if message is some(:pass(token)) and token > @newest { @newest = token }
  message
}

// Hands a message to a controller, and returns its answer. One that's down hears nothing.
pub fn Ring.deliver(edit self, paddy: Paddy, message: Message) -> Message? {
  edit sluice = @sluices[paddy]
  if not sluice.is_up { return none }
  answer = sluice.controller.receive(message)
  sluice.is_open = sluice.controller.wants_gate_open()
  answer
}

// The gate stays as it was.
pub fn Ring.crash(edit self, paddy: Paddy) { @sluices[paddy].is_up = false }

// Starts a controller again from its memory alone.
pub fn Ring.restart(edit self, paddy: Paddy) {
  crashed = @sluices[paddy].controller
  controller = Controller.restarted(crashed.plan, paddy, crashed.memory)
  @sluices[paddy] = Sluice { controller, is_open: controller.wants_gate_open() }
}

// Returns the paddy whose gate is open.
pub fn Ring.drawing(self) -> Paddy? { @sluices.find_where(sluice => sluice.is_open) }
