// How the whole canal is set up.
import ./messages { Paddy }

pub type Positive = Int where it >= 1

// Every controller on the canal is set up from the same plan, and keeps only its own part of it.
pub data Plan {
  paddies: Positive,
  turn_seconds: Positive,  // The share of a paddy that isn't in `shares`.
  shares: Map<Paddy, Positive> = Map(),
  make_up: Positive? = none,
  shut_seconds: Size = 0,  // How long every gate takes to close.
}
