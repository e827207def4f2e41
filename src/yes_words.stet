// What counts as a yes. Every list of yeses is here, and so is every test for one.
//
// The tests differ on purpose. `is_yes` is the widest, because she only falls back on it for a line
// that means nothing else. Each of the others lets a yes outweigh the rest of its line, and so
// takes only the words that are a natural answer to its own question.
import ./sentence { Sentence }

// These are a yes to any question.
pub const plain = """
  yes, yeah, yep, yup, sure, ok, okay, of course, all right, alright, haan, absolutely, definitely,
  certainly
  """

// These are a yes to a favor, even the two that begin with "no".
const reassurances = "no problem, no worries, got it"

// These begin many lines that aren't a yes. So they have to stand alone, unless she has just asked
// for a promise.
const bargains = "fine, deal, always"

// These always have to stand alone.
const go_aheads = "y, please, do, tell me, tell, go ahead, i will, i do, {bargains}"

// These are said while giving her something.
const handing_over = "here, there you, hold it, hold still"

// These offer to do something now, and so never give the player's word.
const lending_a_hand = "{handing_over}, let me"

// Whether the line begins with a plain yes that a "not" turns round, as in "certainly not". The
// "not" has to follow with no punctuation, so "of course, not a problem" is still a yes.
pub fn is_of_course_not(said: Sentence) -> Bool {
  turned_round = "of course not, absolutely not, definitely not, certainly not"
  said.starts(turned_round) and said.has_unbroken(turned_round)
}

fn begins_with(said: Sentence, yeses: Str) -> Bool {
  said.starts(yeses) and not is_of_course_not(said)
}

// Whether a line that means nothing else is a yes, to whatever she asked last.
pub fn is_yes(said: Sentence) -> Bool {
  begins_with(said, "{plain}, {reassurances}, {lending_a_hand}") or said.is_just(go_aheads)
}

pub fn hands_over(said: Sentence) -> Bool { said.starts(handing_over) }

pub fn lends_a_hand(said: Sentence) -> Bool { said.starts(lending_a_hand) }

// Whether the line begins with a yes to what she needs. Handing it over is one for as long as she
// needs it, but a plain yes may be about something else unless she has just asked.
pub fn is_yes_to_care(said: Sentence, has_just_asked: Bool) -> Bool {
  hands_over(said) or (has_just_asked and begins_with(said, plain))
}

// Whether the line begins with a yes to her request for a promise. A promise can't be taken back,
// so lending a hand isn't enough.
pub fn is_yes_to_promise(said: Sentence) -> Bool {
  begins_with(said, "{plain}, {reassurances}, {bargains}")
}

// Whether the line's first clause is a yes to a topic, and nothing in it puts the topic off.
pub fn is_yes_to_topic(said: Sentence, opening: Sentence) -> Bool {
  demurs = "no, nope, nah, but, later, another time, instead, would rather"
  (opening.starts(plain) or opening.is_just(go_aheads))
    and not is_of_course_not(said)
    and not said.replacing("{reassurances}, {bargains}", "").has(demurs)
}

// Whether the line begins with a yes to his plea at breakfast. It's no hint, so he only asks which
// picture.
pub fn is_yes_to_him(said: Sentence) -> Bool { begins_with(said, "{plain}, fine") }
