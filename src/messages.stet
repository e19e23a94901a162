// What controllers say to each other.

// A position in the ring, counted from 0.
pub type Paddy = Size

// Names one attempt to replace the token. With the issuer in it, no two controllers pick the same.
pub data Generation { round: Int, issuer: Paddy }

// The right to take one turn. Each handover makes a token that's later than the one before it, and
// a replacement is later than every token of an earlier generation.
pub data Token { generation: Generation, turn: Int, holder: Paddy, lap: Int }

pub Generation is Ordered
pub Token is Ordered

pub const first_token = Token {
  generation: Generation { round: 0, issuer: 0 },
  turn: 0,
  holder: 0,
  lap: 1,
}

// Returns the token for the turn that follows this one. It begins the next lap if its paddy is
// numbered no higher.
pub fn Token.followed_by(self, holder: Paddy, generation: Generation) -> Token {
  Token {
    generation,
    turn: @turn + 1,
    holder,
    lap: if holder <= @holder { @lap + 1 } else { @lap },
  }
}

// Returns a new token for this same turn: the same paddy, in the same lap.
pub fn Token.renewed(self, generation: Generation) -> Token { Token { ..self, generation } }

// What a controller knows of a turn. Only the token's holder ever says that it's unused, which
// means that it took the token, and hasn't opened its gate or crashed since.
pub data KnownTurn { token: Token, is_unused: Bool }

pub type Message =
  | pass(Token)                       // It's your turn.
  | announce(Token)                   // I hold this token. Please witness it.
  | witness(token: Token, by: Paddy)  // I've saved that you hold it.
  | propose(Generation)               // The token seems lost. May I replace it?
  // Yes. My gate is shut, and I'm done with earlier generations. This is the latest turn I know of.
  | approve(generation: Generation, by: Paddy, latest: KnownTurn)

// Returns none for a message that goes to every other controller.
pub fn Message.recipient(self) -> Paddy? {
  match self {
    :pass(token) | :witness(token, _) => token.holder
    :approve(generation, _, _) => generation.issuer
    :announce(_) | :propose(_) => none
  }
}
