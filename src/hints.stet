// Works out what the player means by a line at breakfast.
import ./motifs { Motif }
import ./secret
import ./sentence { Sentence }
import ./vocabulary

pub type Move =
  | point(Motif)
  | allude(Motif)  // mentions something in its story, and not the picture
  | rule_out(Motif)
  | point_several
  | refuse
  | ask_leave  // of the bride
  | say_name
  | agree
  | unclear

const refusals = """
  will not, can not, not telling, not saying, no hint, no hints, no way, i promised, gave my word,
  yourself, on your own, refuse, lips are sealed, say nothing, keep quiet, good luck, keep looking
  """

pub fn understand(said: Sentence) -> Move {
  if said.has(
    "may i, can i, will i, should i, let me, permission, let me off, release me, allowed"
  ) {
    return :ask_leave
  }

  if said.has(refusals) { return :refuse }
  named = vocabulary.motifs_named(said)
  if named.size > 1 { return :point_several }
  if named.first() is some(motif) {
    return if said.is_negative() { :rule_out(motif) } else { :point(motif) }
  }

  if vocabulary.motifs_alluded_to(said).first() is some(motif) { return :allude(motif) }
  if said.words.any(word => secret.is_a_name(word)) { return :say_name }
  if said.starts("yes, ok, okay, sure, fine, all right, alright, of course") { return :agree }
  if said.is_negative() or said.has("no, nope, sorry, shrug, wait, sleep") { return :refuse }
  if said.has("meher, ask her") { return :ask_leave }
  :unclear
}

test "the ways to answer him" {
  expect understand(Sentence("try the kite")) == :point(:kite)
  expect understand(Sentence("Could you pass the pickle?")) == :allude(:key)
  expect understand(Sentence("it isn't the moon")) == :rule_out(:moon)
  expect understand(Sentence("kite, moon")) == :point_several
  expect understand(Sentence("Meher, may I tell him about the kite?")) == :ask_leave
  expect understand(Sentence(each("no", "I promised", "I won't say it's the kite"))) == :refuse
}
