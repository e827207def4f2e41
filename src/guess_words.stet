// Tells which parts of a line are a guess. Everything here works on the result of `clauses_of`.
import ./cast { Man }
import ./sentence { Sentence }
import ./vocabulary

const reasons = "because, since"

// A reason has a clause to itself, and each man goes by his usual name.
pub fn clauses_of(typed: Sentence) -> List<Sentence> {
  typed.pausing_before("{reasons}, how, and his, and he, so it").clauses().map(clause => {
    without_contrast(vocabulary.with_usual_names(clause).replacing("i can tell", ""))
  })
}

// "Bunty not Papa" is only Bunty.
fn without_contrast(clause: Sentence) -> Sentence {
  men = vocabulary.men_named(clause).map(man => man.called.lower_ascii())
  var kept = clause
  for man in men {
    for other in men {
      if other != man {
        kept = kept.replacing("{man} not {other}, {man} and not {other}", man)
      }
    }
  }

  kept
}

// What comes before a man's name when he's said to be the one in the story.
const pointing = """
  it was, it is, that was, that is, this is, was it, is it, was that, is that, is this, he was,
  he is, was he, is he, one is, one was, must be, has to be, must have been, it be, guess,
  sounds like, it was not, it is not, that was not, that is not, can not be
  """

const him_as_groom = "is him, was him, it him, that him, be him, been him, stars him, not him"

// A wrong guess is costly, so a line that might only be a question about a story isn't one.
pub fn is_inquiry(said: Sentence) -> Bool {
  said.starts("who, which, do you know")
    or said.has("why, what, how, where, when, tell, does")
    or (said.has("like, likes") and not said.has("sounds like"))
    or (said.has("about the, about your") and said.starts("was, is, did"))
}

// "It was Bunty wasn't it" asks for a yes, even with no punctuation.
pub fn is_doubting(clause: Sentence) -> Bool {
  clause.is_negative() and not clause.has("was not it, is not it, was not that")
}

pub fn men_meant(said: Sentence) -> List<Man> {
  men = vocabulary.men_named(said)
  if men.is_empty() and says_him(said) { [:groom] } else { men }
}

fn says_him(said: Sentence) -> Bool {
  said.has(him_as_groom)
    or (said.has("him")
      and vocabulary.motifs_guessed(said).any(motif => said.has("{motif.name} him")))
}

fn points_at_a_man(said: Sentence) -> Bool {
  says_him(said) or vocabulary.men_named(said).any(man => {
    name = man.called.lower_ascii()
    said.has("was in it, is in it")
      or pointing.split(',').any(phrase => said.has("{phrase} {name}"))
  })
}

const names = "bunty, golu, papa, nanaji, him"

// These add nothing to who it was.
const small_words = """
  do you think, am i right, i am right, i have a feeling, i wonder if, i wonder,
  got you, caught you, admit it, do not deny, do not lie, let me guess, going to, has to, had to,
  sounds like, to me, for sure, all along, after all, by any chance, come on, who else, no way, no doubt,
  the story, the one, the man, {vocabulary.lead_ins}, {names}, he, i, my, am,
  it, that, this, one, is, was, be, been, have, do, will, would, can, could, must, might, may, not,
  never, no, or, in, story, time, think, guess, bet, reckon, suppose, suspect, believe, doubt, know,
  knew, say, pretty, quite, certain, maybe, perhaps, probably, possibly, surely, obviously, clearly,
  really, actually, only, just, again, also, too, though, right, ah, aha, ha, hmm, um
  """

// "Who's calling" and "that you love" aren't about what he did in a story.
fn tells_his_deed(rest: Sentence) -> Bool {
  ["who" | "that", verb, ..] = rest.words else return false
  verb is "was" or not (verb.ends_with("s") or verb is "you" | "i" | "we" | "she" | "will" | "just")
}

// A word that isn't listed leaves room for doubt, and so makes the clause only talk.
fn is_small(said: Sentence) -> Bool { said.has_only(small_words) }

fn says_only_who(clause: Sentence) -> Bool {
  is_small(clause.up_to(names)) and ends_on_the_man(clause)
}

// Whether nothing follows his name but small words, or what he did in the story.
fn ends_on_the_man(clause: Sentence) -> Bool {
  rest = clause.after(names)
  is_small(rest)
    or tells_his_deed(rest)
    or (clause.up_to(names).has("was, been") and vocabulary.habit_meant(rest) is not none)
}

const in_the_house = """
  downstairs, upstairs, outside, next door, at the door, on the stairs, snoring, singing, knocking,
  drum, tonight, just now
  """

// Whether a line that names no story is still a guess, at the one in hand.
pub fn means_story_in_hand(clauses: [Sentence]) -> Bool {
  said = sentence.joined(clauses)
  if said.has(in_the_house) { return false }
  guess = clauses.first_where(clause => points_at_a_man(clause) and says_only_who(clause))
    else return points_at_a_man(said) and says_only_who(said)

  // "Was that Papa? I heard a noise" may be about tonight, but "it was Papa" is about the story.
  (guess.has("was, been") and not guess.is_question())
    or clauses.all(clause => says_only_who(clause.replacing(reasons, "")) or is_comment(clause))
}

// Whether a clause that's beside a guess could well be about it.
fn is_comment(clause: Sentence) -> Bool {
  vocabulary.habit_meant(clause) is not none
    or clause.has("hum, hummed, tug, tugged, apologise, apologize")
    or vocabulary.tone_of(clause) is some(:praise | :teasing | :laughter)
}

// Whether a clause says who it was by itself. "Papa loves mangoes" needs its whole line to be a
// guess.
fn is_plain_guess(clause: Sentence) -> Bool {
  if not clause.has(names) or clause.starts("if, unless, {reasons}") { return false }
  if is_inquiry(clause) or is_doubting(clause) or men_meant(clause).is_empty() { return false }
  if vocabulary.motifs_guessed(clause).is_empty() {
    return points_at_a_man(clause) and says_only_who(clause)
  }

  // In "the man who chased the peacock was Bunty", it's how the clause ends that counts.
  if clause.up_to(names).words.last() is some("was" | "is" | "be" | "been")
      and ends_on_the_man(clause) {
    return true
  }

  // "Peacock Bunty" is one, but "the peacock and Bunty" isn't.
  (clause.has("was, is, be, been, stars") or not clause.has("and, with, about"))
    and says_only_who(clause.replacing("{vocabulary.stories()}, with, about, the, your", ""))
}

// Beside a plain guess, only another man or a story counts, and not a reason or a remark. With no
// plain guess, every clause counts.
pub fn that_count(clauses: [Sentence]) -> List<Sentence> {
  guess_at = clauses.find_where(clause => is_plain_guess(clause)) else return copy clauses
  guess = clauses[guess_at]
  men = men_meant(guess)
  lacks_a_story = vocabulary.motifs_guessed(guess).is_empty()
  var counted: List<Sentence> = [guess]
  for at, clause in clauses {
    if at == guess_at { continue }
    stories = vocabulary.motifs_guessed(clause)
    is_about_another = names_another(clause, men)
    if is_about_another and is_alternative(clause) {
      counted.push(clause)
    } else if is_about_another and lacks_a_story and at < guess_at and is_doubting(clause) {
      // In "the kite wasn't Papa, it was Bunty", that's where the story is.
      for story in stories { counted.push(Sentence(story.name)) }
    } else if not stories.is_empty()
        and (lacks_a_story or not (is_doubting(clause) or is_inquiry(clause))) {
      counted.push(clause)
    }
  }

  counted
}

fn names_another(clause: Sentence, men: [Man]) -> Bool {
  vocabulary.men_named(clause).any(man => not men.has(man))
}

// "Or Papa" and "it could be Papa" are, but "not Papa" and "Papa hums" aren't.
fn is_alternative(clause: Sentence) -> Bool {
  clause.starts("or, if, unless") or (says_only_who(clause) and not is_doubting(clause))
}

// Whether a plain guess has a bare denial beside it, or is a question that's answered with a no.
pub fn is_taken_back(clauses: [Sentence]) -> Bool {
  guess_at = clauses.find_where(clause => is_plain_guess(clause)) else return false
  guess = clauses[guess_at]
  men = men_meant(guess)
  its_words = men.map(man => man.called.lower_ascii())
    + vocabulary.motifs_guessed(guess).map(motif => "the {motif.name}")
    + (if men.has(:groom) { ["him", "or"] } else { ["or"] })
  is_answered_no = guess.has_question_mark() and clauses[guess_at + 1..].any(clause => {
    (clause.is_no() or is_doubting(clause))
      and not names_another(clause, men)
      and not is_comment(clause)
  })

  is_answered_no
    or clauses.any(
      clause => is_doubting(clause) and clause.replacing(its_words.join(","), "").is_bare_denial()
    )
}
