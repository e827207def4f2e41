// Quoting my remarks.

test "she quotes a remark later in the night, once" {
  var night = night_after(["You look lovely tonight"], seed: 1)
  var replies = ""
  while not night.is_over() { replies.add(night.say("wait")) }
  expect replies.count("At 12:00 you said ‘You look lovely tonight’.") == 1
}

test "when she's prickly, it's the rude remark that she quotes" {
  var night = night_after(["you are so bossy", "you are so clever", "sleep"], seed: 1)
  expect night.say("kite").contains("‘you are so bossy’")
}

test "she brings up an opinion of a story when she tells more of it" {
  var night = night_after(["peacock", "the peacock looks like a chicken", "sleep"], seed: 1)
  expect night.say("peacock").contains("‘the peacock looks like a chicken’. Well, see what")
}
