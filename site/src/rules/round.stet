// The two kinds of round.
import ./naming { Naming }
import ./shaping { Shaping }

pub type Round = shaping(Shaping) | naming(Naming)

pub fn Round.is_ready(self) -> Bool {
  match self {
    :shaping(round) => round.is_ready()
    :naming(round) => round.is_ready()
  }
}
