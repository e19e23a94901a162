// What controllers say to each other.

// A position in the ring, counted from 0.
pub type Paddy = Size

// The right to take one turn. Each handover makes a token that's later than the one before it.
pub data Token { turn: Int, holder: Paddy }

pub Token is Ordered

pub const first_token = Token { turn: 0, holder: 0 }

pub type Message =
  | pass(Token)                       // It's your turn.
  | announce(Token)                   // I hold this token. Please witness it.
  | witness(token: Token, by: Paddy)  // I've saved that you hold it.

// Returns none for a message that goes to every other controller.
pub fn Message.recipient(self) -> Paddy? {
  match self {
    :pass(token) | :witness(token, _) => token.holder
    :announce(_) => none
  }
}
