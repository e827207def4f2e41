// answering.tests plays these lines to her when she has just asked for a promise.

test "the firmer yeses, and their denials" {
  yes = each("of course", "absolutely", "definitely", "certainly")
  expect read(yes) == :yes and read("{yes}, not a problem") == :yes
  expect read("{yes} not") == :will_not and read("{yes} lovely") == :remark(:praise)
}
