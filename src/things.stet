// The things in her stories that the player can ask about. A thing only counts once its passage is
// told, unlike the words in `vocabulary.story_words`, which stand for a whole story at any time.
import ./clock { Stain }
import ./thing_texts { ThingText }
import ./motifs { Motif }
import ./sentence { Sentence }
import ./vocabulary

const per_passage = 3

type Place = Int where 0 <= it < thing_texts.per_story

pub data Thing { motif: Motif, place: Place }

// In the order of her hands, earlier passages first.
pub const all: List<Thing> = Motif.all.flat_map(
  motif => List.filled_by(thing_texts.per_story, place => Thing { motif, place })
)

pub proof fn all_are_listed() {
  claim every thing: Thing { all.has(thing) }

  prove every thing: Thing {
    all[Int(thing.motif) * thing_texts.per_story + thing.place] == thing
  }
}

// The stain that brings out its passage.
pub fn Thing.stain(self) -> Stain { Stain.all[@place / per_passage] }

fn Thing.wording(self) -> ThingText { thing_texts.on(@motif)[@place] }

pub fn Thing.title(self) -> Text { @wording().title }

pub fn Thing.answer(self) -> Text { @wording().answer }

// These have a thing's word in them, but aren't about it.
const look_alikes = "do not cry, bus ticket, bus tickets"

pub fn mentioned_in(said: Sentence, among: [Thing]) -> List<Thing> {
  plain = said.replacing(look_alikes, "|")
  among.filter(thing => plain.has(thing.wording().words))
}

// What may stand beside a thing's name, as in "and your sandal".
const small_words =
  "no the, no your, {vocabulary.lead_ins}, about, the, a, an, that, those, your, his"

// Those whose name is all that the line says.
pub fn named_by(said: Sentence, among: [Thing]) -> List<Thing> {
  name = said.replacing(small_words, "").words
  mentioned_in(said, among).filter(thing => {
    phrases = thing.wording().words.split(',')
    phrases.any(phrase => Sentence(phrase).replacing(small_words, "").words == name)
  })
}
