// Tells when a line gives her what she needs, or refuses to.
part of intent

// Giving her what she's waiting for outweighs a remark, or a mention of her hands, a picture, a man
// or another need.
fn tending(said: Sentence, need: Need?, has_just_asked: Bool) -> Intent? {
  wanted = try need
  if promise_words.is_offer(said, wanted) { return :care(wanted) }
  if promise_words.withholds(said, wanted) { return :no }
  bare = said.replacing("{yes_words.plain}, please, now, so, meher, can you, could you", "")
  if said.is_question() or bare.starts("tell, describe, show, ask") { return none }
  is_given = said.clauses().any(
    clause => attention(clause) is some(:care(_)) and clause.has(vocabulary.need_words(wanted))
  )
  if is_given { return :care(wanted) }

  // What's left is a yes. It may come with a remark, but not with small talk or other care. After
  // "here is", the remark is what's handed over, as in "here's a hug".
  if attention(said) is some(reading) and (reading is not :remark(_) or said.starts("here is")) {
    return none
  }

  is_yes = yes_words.is_yes_to_care(said, has_just_asked)
  if not is_yes or (subject(said) is none and reply(said) != :yes) { return none }

  // A yes may mention her hands, a picture or a man, but asking for one changes the subject, as in
  // "ok, let me see your hands".
  if said.has("tell, describe, show, ask, about, see, hear, try, pick, choose, start with") {
    return none
  }

  :care(wanted)
}
