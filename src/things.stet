// The things in her stories that the player can ask about.
import ./clock { Stain }
import ./footnotes { Footnote }
import ./motifs { Motif }
import ./sentence { Sentence }
import ./vocabulary

const per_passage = 3

type Place = Int where 0 <= it < footnotes.per_story

pub data Thing { motif: Motif, place: Place }

// In the order of her hands, earlier passages first.
pub const all: List<Thing> =
  Motif.all.flat_map(motif => List.filled_by(footnotes.per_story, place => Thing { motif, place }))

pub proof fn all_are_listed() {
  claim every thing: Thing { all.has(thing) }

  prove every thing: Thing {
    all[Int(thing.motif) * footnotes.per_story + thing.place] == thing
  }
}

// The stain that brings out its passage.
pub fn Thing.stain(self) -> Stain { Stain.all[@place / per_passage] }

fn Thing.footnote(self) -> Footnote { footnotes.on(@motif)[@place] }

pub fn Thing.title(self) -> Text { @footnote().title }

pub fn Thing.answer(self) -> Text { @footnote().answer }

// These have a thing's word in them, but aren't about it.
const look_alikes = "do not cry, bus ticket, bus tickets"

pub fn mentioned_in(said: Sentence, among: [Thing]) -> List<Thing> {
  plain = said.replacing(look_alikes, "|")
  among.filter(thing => plain.has(thing.footnote().words))
}

// What may stand beside a thing's name, as in "and your sandal".
const small_words =
  "no the, no your, {vocabulary.lead_ins}, about, the, a, an, that, those, your, his"

// Those whose name is all that the line says.
pub fn named_by(said: Sentence, among: [Thing]) -> List<Thing> {
  name = said.replacing(small_words, "").words
  mentioned_in(said, among).filter(thing => {
    phrases = thing.footnote().words.split(',')
    phrases.any(phrase => Sentence(phrase).replacing(small_words, "").words == name)
  })
}
