// The things in her stories that the player can ask about.
import ./clock { Stain }
import ./footnotes { Footnote }
import ./motifs { Motif }

const per_passage = 3

type Place = Int where 0 <= it < footnotes.per_story

pub data Thing { motif: Motif, place: Place }

// In the order of her hands, earlier passages first.
pub const all: List<Thing> =
  Motif.all.flat_map(motif => List.filled_by(footnotes.per_story, place => Thing { motif, place }))

// The stain that brings out its passage.
pub fn Thing.stain(self) -> Stain { Stain.all[@place / per_passage] }

fn Thing.footnote(self) -> Footnote { footnotes.on(@motif)[@place] }

pub fn Thing.title(self) -> Text { @footnote().title }
