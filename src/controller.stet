// The rules that each sluice controller follows. A controller knows only its own state and the
// messages that reach it. Each step takes a message or a second's tick, and may send one message.
//
// Holding the token isn't enough to open a gate. The holder first announces its turn, and waits
// until a majority has witnessed it, so that any later majority knows whose gate could be open.
import ./messages { Message, Paddy, Token, first_token }
import ./roll { Roll }

// The number of seconds between repeats of a message that may have been lost.
const resend_interval = 5

pub type Positive = Int where it >= 1

// Every controller on the canal is set up with the same plan.
pub data Plan { paddies: Positive, turn_seconds: Positive }

pub type Role =
  | waiting
  | asking(witnesses: Roll)    // It holds the token, and its gate is still shut.
  | watering(witnesses: Roll)  // This is the only role in which the gate is open.
  | passing(Token)

pub type Controller {
  pub readonly plan: Plan,
  pub readonly paddy: Paddy,
  pub readonly latest: Token,  // The latest token that it has held or witnessed.
  pub readonly role: Role,
  seconds_in_role: Int = 0,
}

// Returns a newly installed controller. The first paddy starts with the token.
pub fn Controller.new(plan: Plan, paddy: Paddy) -> Controller {
  role: Role = if paddy == first_token.holder {
    :asking(Roll.new(plan.paddies, paddy))
  } else {
    :waiting
  }

  Controller { plan, paddy, latest: first_token, role }
}

pub fn Controller.wants_gate_open(self) -> Bool { @role is :watering(_) }

fn Controller.become(edit self, take role: Role) {
  @role = role
  @seconds_in_role = 0
}

pub fn Controller.receive(edit self, message: Message) -> Message? {
  match message {
    :pass(token) => @take_token(token)
    :announce(token) => @witness(token)
    :witness(token, by) => {
      @count_witness(token, by)
      none
    }
  }
}

// A token is taken at most once, so a repeated one starts no second turn.
fn Controller.take_token(edit self, token: Token) -> Message? {
  if @wants_gate_open() or token.holder != @paddy or token <= @latest { return none }
  @latest = token
  @become(:asking(Roll.new(@plan.paddies, @paddy)))
  :announce(token)
}

fn Controller.witness(edit self, token: Token) -> Message? {
  if @wants_gate_open() or token.holder == @paddy or token < @latest { return none }
  @latest = token
  @become(:waiting)
  :witness(token, @paddy)
}

// Witnesses still count after the gate opens, since they show who's there to take the next turn.
fn Controller.count_witness(edit self, token: Token, by: Paddy) {
  if token != @latest { return }
  if edit @role is :asking(witnesses) | :watering(witnesses) { witnesses.add(by) }
}

// Lets one second pass.
pub fn Controller.tick(edit self) -> Message? {
  is_resend_due = @seconds_in_role % resend_interval == 0
  @seconds_in_role += 1
  match @role {
    :asking(witnesses) if witnesses.is_majority() => {
      @become(:watering(witnesses))
      none
    }
    :watering(witnesses) if @seconds_in_role >= @plan.turn_seconds => {
      @pass(Token { turn: @latest.turn + 1, holder: witnesses.next_after(@paddy) })
    }
    else => if is_resend_due { @reminder() } else { none }
  }
}

fn Controller.pass(edit self, token: Token) -> Message {
  @become(:passing(token))
  :pass(token)
}

// Returns the message that the controller keeps repeating in its present role.
fn Controller.reminder(self) -> Message? {
  match @role {
    :waiting => none
    :asking(_) | :watering(_) => :announce(@latest)
    :passing(token) => :pass(token)
  }
}
