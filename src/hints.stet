// Works out what the player means by a line at breakfast.
import ./intent
import ./motifs { Motif }
import ./promise_words
import ./secret
import ./sentence { Sentence }
import ./things { Thing }
import ./vocabulary

pub type Move =
  | point(Motif)
  | allude(Motif)  // mentions something in its story, and not the picture
  | rule_out(Motif)
  | point_several
  | refuse
  | ask_leave  // of the bride
  | say_name
  | agree
  | unclear

const refusals = """
  will not, can not, not telling, not saying, no hint, no hints, no way, i promised, gave my word,
  yourself, on your own, refuse, lips are sealed, say nothing, keep quiet, good luck, keep looking,
  i will never, promise not, swear not, not allowed
  """

const telling = """
  tell, telling, say, saying, mention, talk about, bring up, hint, hints, help him, help you,
  permission, allowed
  """

// "Can I have the pickle?" and "help yourself to pickle" neither ask her leave nor refuse him.
fn is_table_talk(said: Sentence) -> Bool {
  not vocabulary.motifs_alluded_to(said).is_empty()
    and vocabulary.motifs_named(said).is_empty()
    and not said.has(telling)
}

// "I'm not allowed" doesn't, but "am I not allowed?" does.
fn asks_leave(clause: Sentence) -> Bool {
  clause.has("may i, can i, will i, should i, let me, permission, release me, allowed")
    and not is_table_talk(clause)
    and (clause.is_question() or not clause.is_negative())
}

// The part of a line that counts.
pub fn heard(line: Str) -> Sentence { Sentence(line).without(vocabulary.musing) }

// `answered` is the things that she answered in the night, in order.
pub fn understand(said: Sentence, answered: [Thing] = []) -> Move {
  if said.clauses().any(clause => asks_leave(clause)) { return :ask_leave }
  named = vocabulary.motifs_named(said)
  is_refusal = said.has(refusals) or (intent.is_denial(said) and named.is_empty())
  if is_refusal and not is_table_talk(said) { return :refuse }
  if named.size > 1 { return :point_several }
  if named.first() is some(motif) {
    is_denied = said.is_negative() or vocabulary.says_no_to(said, motif)
    return if is_denied { :rule_out(motif) } else { :point(motif) }
  }

  if vocabulary.motifs_alluded_to(said).first() is some(motif) { return :allude(motif) }
  if said.words.any(word => secret.is_a_name(word)) { return :say_name }
  if said.starts("{vocabulary.yeses}, fine") { return :agree }
  if said.is_negative() or said.has("no, nope, sorry, shrug, wait, sleep") { return :refuse }
  if said.has("meher, ask her") { return :ask_leave }
  if promise_words.is_promise(said) { return :unclear }
  if things.mentioned_in(said, answered).last() is some(thing) {
    :allude(thing.motif)
  } else {
    :unclear
  }
}

test "the ways to answer him" {
  expect understand(Sentence("try the kite")) == :point(:kite)
  expect understand(Sentence("Could you pass the pickle?")) == :allude(:key)
  expect understand(Sentence("it isn't the moon")) == :rule_out(:moon)
  expect understand(Sentence("kite, moon")) == :point_several
  expect understand(Sentence("Meher, may I tell him about the kite?")) == :ask_leave
  expect understand(Sentence(each("no", "I promised", "I won't say it's the kite"))) == :refuse
}
