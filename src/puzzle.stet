// How much of the secret the player has been told.
import ./clock { Stain }
import ./motifs { Motif }
import ./secret { Secret }
import ./tellings

// A number of a story's passages.
type Heard = Int where 0 <= it <= 3

pub type Puzzle {
  pub readonly secret: Secret,
  heard: [Heard; 10] = [0; 10],  // for each motif
}
  claim every method { @secret == old @secret }

pub fn Puzzle.new(take secret: Secret) -> Puzzle {
  claim result.secret == secret

  Puzzle { secret }
}

pub fn Puzzle.has_begun(self, motif: Motif) -> Bool { @heard[Int(motif)] > 0 }

pub fn Puzzle.has_more(self, motif: Motif, stain: Stain) -> Bool {
  @heard[Int(motif)] <= Int(stain)
}

// Returns the passages of this stain's telling that the player hasn't heard yet.
pub fn Puzzle.tell(edit self, motif: Motif, stain: Stain) -> List<Text> {
  if not @has_more(motif, stain) { return [] }
  passages = tellings.telling(@secret, motif, stain)
  copy passages[replace(edit @heard[Int(motif)], passages.size)..]
}
