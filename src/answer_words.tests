// answering.tests plays these lines to her when she has just asked for a promise.

test "the firmer yeses, and their denials" {
  yes = each("of course", "absolutely", "definitely", "certainly")
  expect read(yes) == :yes and read("{yes}, not a problem") == :yes
  expect read("{yes} not") == :will_not and read("{yes} lovely") == :remark(:praise)
}

test "a no answers her last question, unless it turns down her request" {
  (line, meant) = each(
    ("no", Intent.no),
    ("I can't promise", Intent.refuse_promise(:no_hints)),
    ("let me help him", Intent.refuse_promise(:no_hints)),
    ("no hints?", Intent.refuse_promise(:no_hints)),
  )
  expect understand(Sentence(line), :tea, [:promise(:no_hints), :care(:tea)]) == meant
}

test "handing it over is care after her request, but let me is only a yes that promises nothing" {
  (line, meant) = each(("here you go?", Intent.care(:tea)), ("let me", Intent.yes))
  expect understand(Sentence(line), :tea, [:promise(:visit)]) == meant
  expect not agrees(Sentence(line), meant, :visit)
}
