// Works out what the player means by a line at breakfast.
import ./motifs { Motif }
import ./promise_words
import ./secret
import ./sentence { Sentence }
import ./things { Thing }
import ./vocabulary
import ./yes_words

pub type Move =
  | point(Motif)
  | allude(Motif)  // mentions something in its story, and not the picture
  | rule_out(Motif)
  | point_several
  | refuse
  | ask_leave  // of the bride
  | say_name
  | agree
  | unclear

const refusals = """
  will not, can not, not telling, not saying, no hint, no hints, no way, i promised, gave my word,
  yourself, on your own, refuse, lips are sealed, say nothing, keep quiet, i will never,
  promise not, swear not, not allowed
  """

// These only refuse him when there's no picture.
const send_offs = "good luck, keep looking"

const telling = """
  tell, telling, say, saying, mention, talk about, bring up, hint, hints, help him, help you,
  permission, allowed
  """

// Whether the line has a story word, and neither names a picture nor speaks of telling him. Such a
// line, as "can I have the pickle?" is, neither asks her leave nor refuses him.
fn is_table_talk(said: Sentence) -> Bool {
  not vocabulary.motifs_alluded_to(said).is_empty()
    and not names_a_picture(said)
    and not said.has(telling)
}

fn names_a_picture(said: Sentence) -> Bool { not vocabulary.motifs_named(said).is_empty() }

// Whether the clause asks her permission. A negative one has to be a question, so "I'm not allowed"
// doesn't.
fn asks_leave(clause: Sentence) -> Bool {
  clause.has("may i, can i, will i, should i, let me, permission, release me, allowed")
    and not is_table_talk(clause)
    and (clause.is_question() or not clause.is_negative())
}

// The part of a line that counts.
pub fn heard(line: Str) -> Sentence { Sentence(line).without(vocabulary.musing) }

// `answered` is the things that she answered in the night, in order. `knows_names` is whether a
// reply may let on which names he could have.
pub fn understand(said: Sentence, answered: [Thing] = [], knows_names: Bool = false) -> Move {
  if said.clauses().any(clause => asks_leave(clause)) { return :ask_leave }
  if names_a_picture(said) { return open_hint(said) }
  refuses_him = said.has("{refusals}, {send_offs}") or yes_words.is_of_course_not(said)
  if refuses_him and not is_table_talk(said) { return :refuse }
  if vocabulary.motifs_alluded_to(said).first() is some(motif) { return :allude(motif) }
  if knows_names and said.words.any(word => secret.is_a_name(word)) { return :say_name }
  if yes_words.is_yes_to_him(said) { return :agree }
  if said.is_negative() or said.has("no, nope, sorry, shrug, wait, sleep") { return :refuse }
  if said.has("meher, ask her") { return :ask_leave }
  if promise_words.is_promise(said) { return :unclear }
  if things.mentioned_in(said, answered).last() is some(thing) {
    :allude(thing.motif)
  } else {
    :unclear
  }
}

// `said` names a picture.
fn open_hint(said: Sentence) -> Move {
  clauses = about_the_picture(said)
  if clauses.any(clause => clause.has(refusals)) { return :refuse }
  [motif] = vocabulary.motifs_named(said) else return :point_several
  if is_an_exception(said) or clauses.any(clause => sends_away(clause, motif)) {
    :rule_out(motif)
  } else {
    :point(motif)
  }
}

// The clauses that name a picture, and any later one that only takes it back.
fn about_the_picture(said: Sentence) -> List<Sentence> {
  clauses = said.pausing_before("because, and you").clauses()
  at = clauses.find_where(clause => names_a_picture(clause)) else return [said]
  first = clauses[at]

  // A clause that hangs on the one before it can't be read alone, as in "I won't say if it's the
  // mango".
  if first.starts("if it, if the, if there, whether, not even") { return [said] }

  // If the clause only asks the picture's name, as "the mango?" does, all that follows is its
  // answer.
  is_awaiting_answer =
    first.has_question_mark() and first.has_only("{vocabulary.stories()}, is it, the")
  clauses[at..].filter(
    clause => is_awaiting_answer or names_a_picture(clause) or clause.is_bare_denial()
  )
}

// Whether the line sends him everywhere but the picture, as "anything but the mango" does. A denial
// before the "but", or a word such as "try" after it, sends him to the picture after all.
fn is_an_exception(said: Sentence) -> Bool {
  clauses = said.clauses()
  at = clauses.find_where(clause => names_a_picture(clause)) else return false
  before = clauses.get(at - 1) else return false
  before.has("any, anything, anywhere, every, everything, everywhere, all")
    and not before.is_negative()
    and before.words.last() is some(word)
    and said.has_unbroken("{word} but")
    and not clauses[at].starts("try, look, check, maybe")
}

// These come before a picture, and send him away from it.
const shunning = """
  avoid, skip, forget, ignore, except, apart from, other than, away from, steer clear, give up on,
  stop, leave, rule out, cross off, no point, no need
  """

// These do so wherever they come.
const dismissals = """
  never mind the, not worry about, skip it, forget it, is empty, is wrong, dead end, red herring,
  a waste, no good, no use
  """

// These have a "not", and still urge him on.
const urging = """
  not avoid, not skip, not forget, not ignore, not stop, not rule out, not cross off, not miss,
  not overlook, not give up, never give up, not panic, not know maybe, not know try
  """

fn sends_away(clause: Sentence, motif: Motif) -> Bool {
  plain = clause.replacing(urging, "")
  plain.is_negative()
    or plain.is_no()
    or plain.has(dismissals)
    or vocabulary.says_no_to(plain, motif)
    // A shunning word only reaches as far as the next instruction, as in "ignore her and try the
    // mango".
    or names_a_picture(plain.after(shunning).up_to("and, then, just, try, look, check"))
}

test "the ways to answer him" {
  expect understand(Sentence("try the kite")) == :point(:kite)
  expect understand(Sentence("Could you pass the pickle?")) == :allude(:key)
  expect understand(Sentence("it isn't the moon")) == :rule_out(:moon)
  expect understand(Sentence("kite, moon")) == :point_several
  expect understand(Sentence("Meher, may I tell him about the kite?")) == :ask_leave
  expect understand(Sentence(each("no", "I promised", "I won't say it's the kite"))) == :refuse
}
