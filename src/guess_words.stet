// Tells when a line is a guess at who is in a story, and which guess it is.
import ./cast { Man }
import ./intent { Intent }
import ./motifs { Motif }
import ./sentence { Sentence }
import ./vocabulary

// Returns none if the line isn't meant as a guess. A wrong guess is final, so a line that leaves
// room for doubt is either only talk, or a guess that she refuses for free.
pub fn guess_in(typed: Sentence) -> Intent? {
  // Most lines have no man in them, and needn't be taken apart.
  if vocabulary.men_named(typed).is_empty() and not typed.has("him") { return none }

  // First set aside any reason or remark, whose "not" or "how" would spoil the tests below. That
  // can only be done beside a plain guess. Without one, every clause counts.
  clauses = clauses_of(typed)
  plain = first_plain_guess(clauses)
  counted = if plain is some(guess) { guess.clauses_that_count(clauses) } else { copy clauses }
  said = sentence.joined(counted)

  // Next decide whether it's a guess at all, since talk mustn't get her refusal of one. It needs a
  // man and a story.
  if is_inquiry(said) { return none }
  (motifs, men) = (vocabulary.motifs_guessed(said), men_meant(said))
  if men.is_empty() or (motifs.is_empty() and not means_story_in_hand(clauses)) { return none }

  // Last, look for a reason to refuse it. A doubt in what counts comes before a list, so that "it
  // wasn't Papa or Golu" is a doubt. A denial among what was set aside only matters to a single
  // guess.
  if counted.any(clause => is_doubting(clause)) { return :doubt }
  if motifs.size > 1 or men.size > 1 { return :guess_several }
  if plain is some(guess) and guess.is_contradicted(clauses) { return :doubt }
  :guess(motifs.first(), men[0])
}

// --- Taking the line apart ---

const reasons = "because, since"

// A reason has a clause to itself, and each man goes by his usual name. The rest of this file works
// on these clauses.
fn clauses_of(typed: Sentence) -> List<Sentence> {
  typed.pausing_before("{reasons}, how, and his, and he, so it").clauses().map(clause => {
    without_contrast(vocabulary.with_usual_names(clause).replacing("i can tell", ""))
  })
}

// Drops a man who is only named for contrast, so that "Bunty not Papa" becomes "Bunty".
fn without_contrast(clause: Sentence) -> Sentence {
  men = vocabulary.men_named(clause).map(man => man.called.lower_ascii())
  var kept = clause
  for man in men {
    for other in men {
      if other != man {
        kept = kept.replacing("{man} not {other}, {man} and not {other}", man)
      }
    }
  }

  kept
}

// --- Questions and doubts ---

// Whether this might only be a question about a story.
fn is_inquiry(said: Sentence) -> Bool {
  said.starts("who, which, do you know")
    or said.has("why, what, how, where, when, tell, does")
    or (said.has("like, likes") and not said.has("sounds like"))
    or (said.has("about the, about your") and said.starts("was, is, did"))
}

// Whether the clause denies something. A tag such as "wasn't it" only asks for a yes, even with no
// punctuation before it.
fn is_doubting(clause: Sentence) -> Bool {
  clause.is_negative() and not clause.has("was not it, is not it, was not that")
}

// --- Which man is meant ---

// Every word that stands for a man in a clause.
const names = Man.all.map(man => man.called.lower_ascii()).join(", ") + ", him"

fn men_meant(said: Sentence) -> List<Man> {
  men = vocabulary.men_named(said)
  if men.is_empty() and says_it_was_him(said) { [:groom] } else { men }
}

// "Him" is the groom, but only when it's said to be the man in a story.
fn says_it_was_him(said: Sentence) -> Bool {
  said.has("is him, was him, it him, that him, be him, been him, stars him, not him")
    or (said.has("him")
      and vocabulary.motifs_guessed(said).any(motif => said.has("{motif.name} him")))
}

// --- A guess that names no story ---

// Whether this is a guess even with no story in it. It has to have words such as "it was" before a
// man's name, and it mustn't have any that are about something else.
fn is_storyless_guess(said: Sentence) -> Bool {
  has_pointing_words(said) and has_no_other_subject(said)
}

// What comes before a man's name when he's said to be the one in the story.
const pointing = """
  it was, it is, that was, that is, this is, was it, is it, was that, is that, is this, he was,
  he is, was he, is he, one is, one was, must be, has to be, must have been, it be, guess,
  sounds like, it was not, it is not, that was not, that is not, can not be
  """

fn has_pointing_words(said: Sentence) -> Bool {
  says_it_was_him(said) or vocabulary.men_named(said).any(man => {
    name = man.called.lower_ascii()
    said.has("was in it, is in it")
      or pointing.split(',').any(phrase => said.has("{phrase} {name}"))
  })
}

// These add nothing to who it was. A word that isn't listed may be about anything.
const small_words = """
  do you think, am i right, i am right, i have a feeling, i wonder if, i wonder,
  got you, caught you, admit it, do not deny, do not lie, let me guess, going to, has to, had to,
  sounds like, to me, for sure, all along, after all, by any chance, come on, who else, no way, no doubt,
  the story, the one, the man, {vocabulary.lead_ins}, {names}, he, i, my, am,
  it, that, this, one, is, was, be, been, have, do, will, would, can, could, must, might, may, not,
  never, no, or, in, story, time, think, guess, bet, reckon, suppose, suspect, believe, doubt, know,
  knew, say, pretty, quite, certain, maybe, perhaps, probably, possibly, surely, obviously, clearly,
  really, actually, only, just, again, also, too, though, right, ah, aha, ha, hmm, um
  """

// Whether the words on both sides of the first name are only about who it was.
fn has_no_other_subject(clause: Sentence) -> Bool {
  clause.up_to(names).has_only(small_words) and keeps_to_story_after_name(clause)
}

// Whether the first name is followed only by small words, or by what he did or a habit of his.
fn keeps_to_story_after_name(clause: Sentence) -> Bool {
  rest = clause.after(names)
  rest.has_only(small_words)
    or tells_his_deed(rest)
    or (clause.up_to(names).has("was, been") and vocabulary.habit_meant(rest) is not none)
}

// Whether these words are "who" or "that", and then something that he did in the past. Any other
// tense or subject, as in "who's calling" and "that you love", isn't about a story.
fn tells_his_deed(rest: Sentence) -> Bool {
  ["who" | "that", verb, ..] = rest.words else return false
  verb is "was" or not (verb.ends_with("s") or verb is "you" | "i" | "we" | "she" | "will" | "just")
}

const in_the_house = """
  downstairs, upstairs, outside, next door, at the door, on the stairs, snoring, singing, knocking,
  drum, tonight, just now
  """

// Whether a line that names no story is still a guess, at the one in hand. All of its clauses
// matter here, since any of them may show that it's about tonight.
fn means_story_in_hand(clauses: [Sentence]) -> Bool {
  said = sentence.joined(clauses)
  if said.has(in_the_house) { return false }
  guess =
    clauses.first_where(clause => is_storyless_guess(clause)) else return is_storyless_guess(said)

  // A statement about the past is about the story, whatever is beside it. Anything else may be
  // about tonight, as "Was that Papa? I heard a noise" is.
  (guess.has("was, been") and not guess.is_question())
    or clauses.all(
      clause => has_no_other_subject(clause.replacing(reasons, "")) or is_comment(clause)
    )
}

// Whether a clause that's beside a guess could well be about it.
fn is_comment(clause: Sentence) -> Bool {
  vocabulary.mentions_a_habit(clause)
    or vocabulary.tone_of(clause) is some(:praise | :teasing | :laughter)
}

// --- A plain guess, and what's beside it ---

// A clause that says who it was by itself. `at` is its position among the line's clauses.
type PlainGuess { at: Size, men: List<Man>, motifs: List<Motif> }

fn first_plain_guess(clauses: [Sentence]) -> PlainGuess? {
  at = try clauses.find_where(clause => is_plain_guess(clause))
  PlainGuess { at, men: men_meant(clauses[at]), motifs: vocabulary.motifs_guessed(clauses[at]) }
}

// Whether the clause says that a man is the one in a story. One that only mentions both, as "Papa
// loves mangoes" does, is a guess only if the rest of its line allows it.
fn is_plain_guess(clause: Sentence) -> Bool {
  if not clause.has(names) or clause.starts("if, unless, {reasons}") { return false }
  if is_inquiry(clause) or is_doubting(clause) or men_meant(clause).is_empty() { return false }
  if vocabulary.motifs_guessed(clause).is_empty() { return is_storyless_guess(clause) }

  // Anything may come before "was" and the name, as in "the man who chased the peacock was Bunty".
  if clause.up_to(names).words.last() is some("was" | "is" | "be" | "been")
      and keeps_to_story_after_name(clause) {
    return true
  }

  // Otherwise it may have only the story and the man. With no verb, a word that joins them makes
  // them two topics, as in "the peacock and Bunty".
  (clause.has("was, is, be, been, stars") or not clause.has("and, with, about"))
    and has_no_other_subject(clause.replacing("{vocabulary.stories()}, with, about, the, your", ""))
}

// The guess's own clause, and any other that offers another man or a story.
fn PlainGuess.clauses_that_count(self, clauses: [Sentence]) -> List<Sentence> {
  lacks_a_story = @motifs.is_empty()
  var counted: List<Sentence> = [clauses[@at]]
  for at, clause in clauses {
    if at == @at { continue }
    stories = vocabulary.motifs_guessed(clause)
    is_about_another = @has_a_rival_in(clause)
    if is_about_another and is_alternative(clause) {
      counted.push(clause)
    } else if is_about_another and lacks_a_story and at < @at and is_doubting(clause) {
      // An earlier clause that rules a man out supplies just its story, as in "the kite wasn't
      // Papa, it was Bunty".
      for story in stories { counted.push(Sentence(story.name)) }
    } else if not stories.is_empty()
        and (lacks_a_story or not (is_doubting(clause) or is_inquiry(clause))) {
      counted.push(clause)
    }
  }

  counted
}

// Whether the clause names a man other than the one who is guessed.
fn PlainGuess.has_a_rival_in(self, clause: Sentence) -> Bool {
  vocabulary.men_named(clause).any(man => not @men.has(man))
}

// Whether a clause puts its man forward too, as "or Papa" does. One that rules him out or describes
// him doesn't.
fn is_alternative(clause: Sentence) -> Bool {
  clause.starts("or, if, unless") or (has_no_other_subject(clause) and not is_doubting(clause))
}

// Whether the guess has a bare denial beside it, or is a question that's answered with a no.
fn PlainGuess.is_contradicted(self, clauses: [Sentence]) -> Bool {
  its_words = @men.map(man => man.called.lower_ascii())
    + @motifs.map(motif => "the {motif.name}")
    + (if @men.has(:groom) { ["him", "or"] } else { ["or"] })
  is_answered_no = clauses[@at].has_question_mark() and clauses[@at + 1..].any(clause => {
    (clause.is_no() or is_doubting(clause))
      and not @has_a_rival_in(clause)
      and not is_comment(clause)
  })

  is_answered_no
    or clauses.any(
      clause => is_doubting(clause) and clause.replacing(its_words.join(","), "").is_bare_denial()
    )
}
