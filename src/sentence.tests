test "case, punctuation and short forms don't matter" {
  expect Sentence("I’LL   never—ever!—tell.").words.join(" ") == "i will never ever tell"
  expect Sentence("it wasn't 'Bunty', I won't").words.join(" ") == "it was not bunty i will not"
  expect Sentence(" ?! ' ").words.is_empty()
}

test "phrases match whole words" {
  sentence = Sentence("The monkey stole a sip of tea")
  expect sentence.has("cup, a sip") and not sentence.has("key, sip tea")
  expect sentence.starts("the monkey") and not sentence.starts("monkey")
  expect not sentence.is_just("the monkey") and Sentence("Yes!").is_just("ok, yes")
}

test "one typing slip in a long word is forgiven" {
  expect Sentence(each("bicycle", "bycycle", "bicyle", "bicylce", "bicycles"))
    .has_roughly("bicycle")
  expect not Sentence("icicle").has_roughly("bicycle") and not Sentence("bite").has_roughly("kite")
}

test "any line can be read" (line: Text) {
  sentence = Sentence(line)
  expect sentence.words.all(word => not word.is_blank())
  _ = sentence.has_roughly("peacock")
}

test "phrases are replaced as whole words, even side by side" {
  said = Sentence("The cup, the cup! A cupboard, a a cup")
  expect said.replacing("the cup, a", "").words == ["cupboard", "cup"]
  expect said.replacing("cup", "tea").is_just("the tea the tea a cupboard a a tea")
}

test "a line has only some phrases if nothing is left without them" {
  expect Sentence(each("The cup, the cup! Tea", "tea", "?")).has_only("the cup, tea, milk")
  expect not Sentence(each("the tea", "a cup")).has_only("the cup, tea, milk")
}

test "a line falls into clauses, and only a question is one" {
  clauses = Sentence("Cold? No, but I'll see - wait...").clauses()
  expect clauses.map(clause => clause.words.join(" ")) == ["cold", "no", "i will see", "wait"]
  expect clauses.map(clause => clause.is_question()) == [true, false, false, false]
}
