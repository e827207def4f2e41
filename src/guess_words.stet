// Tells which parts of a line are a guess. Each man has to be under his usual name.
import ./cast { Man }
import ./sentence { Sentence }
import ./vocabulary

// What comes before a man's name when he's said to be the one in the story.
const pointing = """
  it was, it is, that was, that is, this is, was it, is it, was that, is that, is this, he was,
  he is, was he, is he, one is, one was, must be, has to be, must have been, it be, guess,
  sounds like, it was not, it is not, that was not, that is not, can not be
  """

const him_as_groom = "is him, was him, it him, that him, be him, been him, stars him, not him"

// A wrong guess is costly, so a line that might only be a question about a story isn't one.
pub fn is_inquiry(said: Sentence) -> Bool {
  said.starts("who, which, do you know")
    or said.has("why, what, how, where, when, tell, does")
    or (said.has("like, likes") and not said.has("sounds like"))
    or (said.has("about the, about your") and said.starts("was, is, did"))
}

// "It was Bunty wasn't it" asks for a yes, even with no punctuation.
pub fn is_doubting(clause: Sentence) -> Bool {
  clause.is_negative() and not clause.has("was not it, is not it, was not that")
}

pub fn men_meant(said: Sentence) -> List<Man> {
  men = vocabulary.men_named(said)
  if men.is_empty() and says_him(said) { [:groom] } else { men }
}

fn says_him(said: Sentence) -> Bool {
  said.has(him_as_groom)
    or (said.has("him")
      and vocabulary.motifs_guessed(said).any(motif => said.has("{motif.name} him")))
}

fn points_at_a_man(said: Sentence) -> Bool {
  says_him(said) or vocabulary.men_named(said).any(man => {
    name = man.called.lower_ascii()
    said.has("was in it, is in it")
      or pointing.split(',').any(phrase => said.has("{phrase} {name}"))
  })
}

const names = "bunty, golu, papa, nanaji, him"

// These add nothing to who it was.
const small_words = """
  do you think, am i right, i am right, i have a feeling, i wonder if, i wonder, i can tell,
  got you, caught you, admit it, do not deny, do not lie, let me guess, going to, has to, had to,
  sounds like, for sure, all along, after all, by any chance, come on, who else, no way, no doubt,
  the story, the one, the man, {vocabulary.lead_ins}, {names}, he, i, my, am,
  it, that, this, one, is, was, be, been, have, do, will, would, can, could, must, might, may, not,
  never, no, or, in, story, time, think, guess, bet, reckon, suppose, suspect, believe, doubt, know,
  knew, say, pretty, quite, certain, maybe, perhaps, probably, possibly, surely, obviously, clearly,
  really, actually, only, just, again, also, too, though, right, ah, aha, ha, hmm, um
  """

// "Who's calling" and "that you love" aren't about what he did in a story.
fn tells_his_deed(rest: Sentence) -> Bool {
  ["who" | "that", verb, ..] = rest.words else return false
  verb is "was" or not (verb.ends_with("s") or verb is "you" | "i" | "we" | "she" | "will" | "just")
}

// A word that isn't listed leaves room for doubt, and so makes the clause only talk.
fn says_only_who(clause: Sentence) -> Bool {
  (lead, rest) = (clause.up_to(names), clause.after(names))
  is_about_the_story =
    tells_his_deed(rest) or (lead.has("was, been") and vocabulary.habit_meant(rest) is not none)
  (if is_about_the_story { lead } else { clause }).replacing(small_words, "").words.is_empty()
}

const in_the_house = """
  downstairs, upstairs, outside, next door, at the door, on the stairs, snoring, singing, knocking,
  drum, tonight, just now
  """

// Whether a line that names no story is still a guess, at the one in hand.
pub fn means_story_in_hand(said: Sentence) -> Bool {
  if said.has(in_the_house) { return false }
  clauses = said.clauses().map(clause => vocabulary.with_usual_names(clause))
  guess = clauses.first_where(clause => points_at_a_man(clause) and says_only_who(clause))
    else return points_at_a_man(said) and says_only_who(said)

  // "Was that Papa? I heard a noise" may be about tonight, but "it was Papa" is about the story.
  (guess.has("was, been") and not guess.is_question())
    or clauses.all(clause => says_only_who(clause) or is_comment(clause))
}

// Whether a clause that's beside a guess could well be about it.
fn is_comment(clause: Sentence) -> Bool {
  vocabulary.habit_meant(clause) is not none
    or vocabulary.tone_of(clause) is some(:praise | :teasing | :laughter)
}
