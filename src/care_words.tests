// caring.tests plays these lines to her while she needs something.

test "care and kind words" {
  expect read(each("hold her tea", "sorry, here's your chai")) == :care(:tea)
  expect read("scratch your nose") == :care(:nose)
  expect read(each("your hair is lovely", "isn't it pretty?", "you're not silly"))
    == :remark(:praise)
  expect read(each("you look like a scarecrow", "that's not clever")) == :remark(:teasing)
  expect read("don't cry") == :remark(:comfort) and read("I'm sorry") == :remark(:apology)
}
