// Quoting my remarks.
import ./playing { game_after, play, say, status }

test "she quotes a remark later in the night, once" {
  var night = night_after(["You look lovely tonight"], seed: 1)
  var replies = ""
  while not night.is_over() { replies.add(night.say("wait")) }
  expect replies.count("At 12:00 you said ‘You look lovely tonight’.") == 1
}

test "when she's prickly, it's the rude remark that she quotes" {
  var night = night_after(["you are so bossy", "you are so clever", "sleep"], seed: 1)
  expect night.say("kite").contains("‘you are so bossy’")
}

test "she brings up an opinion of a story when she tells more of it" {
  var night = night_after(["peacock", "the peacock looks like a chicken", "sleep"], seed: 1)
  expect night.say("peacock").contains("‘the peacock looks like a chicken’. Well, see what")
}

test "she quotes my opinion of a story as she tells more, and my question in a lull" {
  var game = game_after(["peacock", "the peacock looks like a chicken", "sorry", "how are you?"])
  expect say(edit game, "go on").starts_with("“I've said all I can about how I am,")
  expect play(edit game, ["sleep", "peacock"])
    .contains("At 12:10 you said ‘the peacock looks like a chicken’. Well, see what you think now.")
  expect play(edit game, ["wait", "wait", "don't cry"])
    .ends_with("“At 12:20 you said ‘how are you?’ Nobody else has asked me, you know.”")
  expect say(edit game, "how are you?").starts_with("“I'm a bit frightened.")
  expect status(game) == "[ 3:00 am | rust red | _ _ _ _ _ | prickly ]"
}
