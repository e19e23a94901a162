// The rules that each sluice controller follows. A controller knows only its own state and the
// messages that reach it. Each step takes a message or a second's tick, and may send one message.
//
// Holding the token isn't enough to open a gate. The holder first announces its turn, and waits
// until a majority has witnessed it, so that any later majority knows whose gate could be open.
//
// A controller that hears nothing for a while proposes a new generation of token. Whoever approves
// has a shut gate, never again takes or witnesses an earlier generation, and reports the latest
// turn that it knows of. Once a majority has approved, a turn that none of them knows of can't get
// its witnesses, and the turns before the latest one are over. That leaves the latest turn's gate,
// so the token is replaced when that gate's own controller has approved too, however long it takes.
// If that controller was still waiting to open its gate, the new token gives it the same turn.
//
// Lost water is made up from the token's lap and the gate's meter alone. There's no debt to
// remember or to pass on, so no crash or repeated message can have one paid twice.
import ./canal { Plan, Positive }
import ./conduct { Step, is_new, is_well_formed }
import ./messages { Generation, KnownTurn, Message, Paddy, Token, first_token }
import ./ration { Ration }
import ./roll { Roll }

// These are in seconds. They decide how soon watering resumes, and never whether it's safe.
const resend_interval = 5  // between repeats of a message that may have been lost
const silence_limit = 30   // before the token seems lost
const stagger = 3          // added to that for each place after the holder, to keep rivals apart
const grace_period = 15    // before a replacement skips the paddy that's next in line

// All that a controller remembers across a crash.
pub data Memory {
  promised: Generation,  // It takes and witnesses no token of an earlier generation.
  latest: Token,         // The latest token that it has held or witnessed.
}

// The approvals for a replacement, and the latest turn that any of them reported.
pub data Poll { approvals: Roll, latest: KnownTurn }

fn Poll.add(edit self, by: Paddy, reported: KnownTurn) {
  @approvals.add(by)

  // Several paddies may report the same turn, but only its holder knows whether it's unused. So the
  // holder's report replaces a witness's, and a witness's never replaces the holder's.
  is_from_holder = reported.token == @latest.token and by == reported.token.holder
  if reported.token > @latest.token or is_from_holder { @latest = reported }
}

pub fn Poll.permits_replacement(self) -> Bool {
  @approvals.is_majority() and @approvals.has(@latest.token.holder)
}

pub type Role =
  | waiting
  | asking(witnesses: Roll)                       // It holds the token, and its gate is still shut.
  // The gate is open only in these two roles.
  | watering(witnesses: Roll, allowed: Positive)  // The turn includes closing the gate.
  | recovering                                    // It's closing the gate that its crash left open.
  | passing(Token)
  | proposing(Poll)

pub type Controller {
  pub readonly paddies: Positive,
  pub readonly paddy: Paddy,
  pub readonly ration: Ration,
  pub readonly shut_seconds: Size,
  pub readonly memory: Memory,
  pub readonly role: Role,
  pub readonly seconds_in_role: Int = 0,
  // It took `memory.latest`, and hasn't opened its gate or crashed since.
  pub readonly has_unused_turn: Bool = false,
}

// Returns a newly installed controller. The first paddy starts with the token.
pub fn Controller.new(plan: Plan, paddy: Paddy) -> Controller {
  claim result.paddies == plan.paddies and result.paddy == paddy and is_new(result)
  claim result.ration == Ration.new(plan, paddy) and result.shut_seconds == plan.shut_seconds

  memory = Memory { promised: first_token.generation, latest: first_token }
  idle = Controller.restarted(plan, paddy, memory, is_open: false)
  if paddy != first_token.holder { return idle }

  // No message brings the first token, so its announcement is due at the first tick.
  witnesses = Roll.new(plan.paddies, paddy)
  Controller {
    ..idle,
    role: :asking(witnesses),
    seconds_in_role: resend_interval - 1,
    has_unused_turn: true,
  }
}

// A controller that restarts holds no token, so it closes its gate if that's open.
pub fn Controller.restarted(plan: Plan, paddy: Paddy, memory: Memory, is_open: Bool) -> Controller {
  Controller {
    paddies: plan.paddies,
    paddy,
    ration: Ration.new(plan, paddy),
    shut_seconds: plan.shut_seconds,
    memory,
    role: if is_open and plan.shut_seconds > 0 { :recovering } else { :waiting },
  }
}

pub fn Controller.has_gate_open(self) -> Bool { @role is :watering(_, _) | :recovering }

// Whether it's running the motor. In a turn, it starts just in time to seat the gate as that ends.
pub fn Controller.is_closing(self) -> Bool {
  match @role {
    :watering(_, allowed) => @seconds_in_role >= allowed - @shut_seconds
    :recovering => true
    else => false
  }
}

fn Controller.become(edit self, take role: Role) {
  @role = role
  @seconds_in_role = 0
}

pub fn Controller.receive(edit self, message: Message) -> Message? {
  claim if is_well_formed(old self) {
    Step { before: old self, heard: message, after: self, sent: result }.is_allowed()
  }

  claim result is not some(:pass(_))
  claim @has_gate_open() == (old self).has_gate_open()
  claim if @has_gate_open() { @seconds_in_role == old @seconds_in_role }

  // It takes its own token, unless it has already given that generation up or its gate is open.
  claim if message is :pass(token) and token.holder == @paddy and not @has_gate_open() {
    @memory.latest >= token or @memory.promised > token.generation
  }

  // A false alarm doesn't cut a turn short, and a gate that's closing can't be confirmed shut. The
  // proposer repeats itself, and is answered afterward.
  if @has_gate_open() and message is not :witness(_, _) { return none }

  match message {
    :pass(token) => return @take_token(token)
    :announce(token) => return @witness(token)
    :propose(generation) => return @approve(generation)
    :witness(token, by) => @count_witness(token, by)
    :approve(generation, by, latest) => @count_approval(generation, by, latest)
  }

  none
}

fn Controller.is_outdated(self, token: Token) -> Bool {
  token.generation < @memory.promised or token < @memory.latest
}

// A token is taken at most once, so a repeated one starts no second turn, even after a crash.
fn Controller.take_token(edit self, token: Token) -> Message? {
  if token.holder != @paddy or @is_outdated(token) or token == @memory.latest { return none }
  @memory = Memory { promised: token.generation, latest: token }
  @has_unused_turn = true
  @become(:asking(Roll.new(@paddies, @paddy)))
  :announce(token)
}

fn Controller.witness(edit self, token: Token) -> Message? {
  if token.holder == @paddy or @is_outdated(token) { return none }
  @memory = Memory { promised: token.generation, latest: token }
  @has_unused_turn = false
  @become(:waiting)
  :witness(token, @paddy)
}

// A repeated proposal is answered again, in case the answer was lost, until its token appears.
fn Controller.approve(edit self, generation: Generation) -> Message? {
  if generation.issuer == @paddy or generation < @memory.promised { return none }
  if generation <= @memory.latest.generation { return none }
  @memory.promised = generation
  @become(:waiting)
  :approve(generation, @paddy, @latest_turn())
}

fn Controller.latest_turn(self) -> KnownTurn {
  KnownTurn { token: @memory.latest, is_unused: @has_unused_turn }
}

// Witnesses still count after the gate opens, since they show who's there to take the next turn.
fn Controller.count_witness(edit self, token: Token, by: Paddy) {
  if token != @memory.latest { return }
  if edit @role is :asking(witnesses) | :watering(witnesses, _) { witnesses.add(by) }
}

fn Controller.count_approval(edit self, generation: Generation, by: Paddy, latest: KnownTurn) {
  if generation != @memory.promised { return }
  if edit @role is :proposing(poll) { poll.add(by, latest) }
}

// Lets one second pass. `meter` is what its own gate's meter reads, and `is_motor_done` is whether
// the motor has nothing left to do. It waits for that, so a fast clock can't end a closing early.
pub fn Controller.tick(edit self, meter: Int, is_motor_done: Bool) -> Message? {
  claim if is_well_formed(old self) {
    Step { before: old self, heard: none, after: self, sent: result }.is_allowed()
  }

  @seconds_in_role += 1
  match @role {
    :asking(witnesses) if witnesses.is_majority() => {
      @has_unused_turn = false
      @become(:watering(witnesses, @ration.allowance(@memory.latest.lap, meter)))
      none
    }
    :watering(witnesses, _) if @is_closing() and is_motor_done => {
      @hand_over(@memory.latest.generation, @memory.latest, witnesses)
    }
    :recovering if is_motor_done => {
      @become(:waiting)
      none
    }
    :proposing(poll) if poll.permits_replacement() and poll.latest.is_unused => {
      @pass(poll.latest.token.renewed(@memory.promised))
    }
    :proposing(poll) if poll.permits_replacement() and not @awaits_next_in_line(poll) => {
      @hand_over(@memory.promised, poll.latest.token, poll.approvals)
    }
    :waiting | :passing(_) if @seconds_in_role >= @patience() => @propose()
    else => if @seconds_in_role % resend_interval == 0 { @reminder() } else { none }
  }
}

// Passes the turn that follows `previous` to the next paddy that's known to be there.
fn Controller.hand_over(
  edit self,
  generation: Generation,
  previous: Token,
  present: Roll,
) -> Message {
  @pass(previous.followed_by(present.next_after(previous.holder), generation))
}

fn Controller.pass(edit self, token: Token) -> Message {
  @become(:passing(token))
  :pass(token)
}

// One lost approval shouldn't cost a paddy its turn.
fn Controller.awaits_next_in_line(self, poll: Poll) -> Bool {
  next_in_line = (poll.latest.token.holder + 1) % @paddies
  @seconds_in_role < grace_period and not poll.approvals.has(next_in_line)
}

fn Controller.patience(self) -> Int {
  silence_limit + stagger * (@paddy - @memory.latest.holder).floor_mod(@paddies)
}

fn Controller.propose(edit self) -> Message {
  @memory.promised = Generation { round: @memory.promised.round + 1, issuer: @paddy }
  approvals = Roll.new(@paddies, @paddy)
  @become(:proposing(Poll { approvals, latest: @latest_turn() }))
  :propose(@memory.promised)
}

// Returns the message that the controller keeps repeating in its present role.
fn Controller.reminder(self) -> Message? {
  match @role {
    :waiting | :recovering => none
    :asking(_) | :watering(_, _) => :announce(@memory.latest)
    :passing(token) => :pass(token)
    :proposing(_) => :propose(@memory.promised)
  }
}
