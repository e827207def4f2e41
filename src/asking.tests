// Her stories and her small talk.

test "a story comes out a passage at a time, as the stain darkens" {
  motif = each(Motif.all)
  var night = new_night()
  for stain in Stain.all {
    reply = night.say(motif.name)
    expect Stain.all.filter(told => reply.contains(night.passage(motif, told))) == [stain]
    expect night.now == stain.from + 10
    _ = night.say("sleep")
  }

  expect night.is_over()
}

test "a story that's first asked for at four is told whole" {
  var night = night_after(["sleep", "sleep"], seed: 1)
  reply = night.say("kite")
  expect Stain.all.all(stain => reply.contains(night.passage(:kite, stain)))
}

test "pressing her gets an aside, and costs nothing" {
  var night = night_after(["bicycle"], seed: 1)
  reply = night.say("go on")
  expect reply.contains("ring the bell") and reply.contains("after two") and night.now == 10
}

test "however I ask, a story's passages come out once each and in order" (
  seed: Int,
  prompts: List<Prompt>,
) {
  var night = new_night(seed), replies = ""
  for prompt in prompts {
    if night.stain() != :dark { replies.add(night.say(prompt.name)) }
  }

  while night.stain() != :dark { _ = night.say("sleep") }
  for motif in [Motif.kite, :mango] {
    for _ in 0..2 { replies.add(night.say(motif.name)) }
    passages = Stain.all.map(stain => night.passage(motif, stain))
    expect passages.all(passage => replies.count(passage) == 1)
    expect passages.map(passage => replies.cut_text(passage).0.size).is_sorted()
  }
}

test "small talk gets franker too" {
  var night = new_night()
  expect night.say("how are you?").contains("Perfectly calm")
  expect night.say("go on").contains("said all I can")
  _ = night.say("sleep")
  expect night.say("how are you?").contains("a bit frightened")
}
