// Neither a refused guess nor an early try at his name gives anything away.
import ./game { Game }
import ./playing { Phrase, game_after, play, repeat_until_breakfast, say, screen }
import ./secret as secrets

test "a guess that she refuses gets the same reply, whether it's right or wrong" {
  (motif, is_sulking) = (each(Motif.all), each(false, true))
  for man in [Man.groom, motif.relative] {
    var outcomes = Set<Text>(), rights = Set<Bool>()
    for seed in 0..12 {
      var night = new_night(seed)
      if is_sulking {
        _ = night.accuse(motif, if motif.relative == :father { :brother } else { :father })
      }

      rights.add(night.puzzle.secret.star(motif) == man)
      reply = night.say("the {motif.name} was {man.called}")
      expect reply.contains(if is_sulking { "no more guessing" } else { "haven't even heard" })
      outcomes.add("{reply} {night.status()} {night.say("wait")} {night.say("wait")}")
    }

    expect rights.size == 2 and outcomes.size == 1
  }
}

// --- His name ---

test "she only answers to a name once three letters are found" {
  var night = new_night()
  secret = secrets.deal(1)
  for motif in secret.hiding_places[..3] {
    expect night.say("is his name {secret.name}?").contains("Find three letters first")
    expect not night.say(secret.name).contains("glowing")
    _ = night.accuse(motif)
  }

  expect night.say(secret.name).contains("glowing")
  expect night.say("{secret.name[..3]}zz?").contains("Who's he?")
}

test "a question about his name isn't a try at it" {
  var night = new_night(7)
  for line in ["what's his name?", "is his name on your hands?", "is his name very short?"] {
    expect night.say(line) == "“I can't say it! It's on my hands. Catch him in a story.”"
  }

  expect night.say("is his name Sunil?") == "“{too_soon_for_names}”"
}

test "until three letters are found, his name is heard as any other that fits them" {
  var right = Game(7), wrong = Game(7)
  expect screen(edit right, "Rajat") == screen(edit wrong, "Rajan")
  var game = game_after(["umbrella", "it was Bunty", "no", "peacock", "it was Bunty"])
  expect say(edit game, "is it Rajan?")
    .starts_with("“Was that meant to be a name? Find three letters")
  expect say(edit game, "is it Rajat?")
    .starts_with("“Was that meant to be a name? Find three letters")
  expect say(edit game, "is his name Rajat?").starts_with("“Oh no. Find three letters first.")
}

test "before three letters, no reply tells a name that he could have from one that only fits" (
  seed: Int,
  name_at: u8,
  beside: Phrase,
  is_morning: Bool,
) {
  dealt = secret.deal(seed)
  var before = Game(seed)
  for found in 0..3 {
    // The stranger keeps the letters that are on show, and no other.
    for name in [dealt.name, secret.names[Int(name_at) % secret.names.size]] {
      stranger = name[..found] + "Q".repeat(secret.name_size - found)
      var scene = copy before
      if is_morning { repeat_until_breakfast(edit scene, "sleep") }
      for frame in [
        "#",
        "is it #?",
        "is his name #?",
        "is his name # on your hands?",
        "{beside.text} #",
        "#, {beside.text}",
        "let me think, {beside.text} #",
      ] {
        var one = copy scene, other = copy scene
        for line in [frame, "oops", "yes"] {
          (reply, status) = screen(edit one, line.replace("#", name))
          (expected, expected_status) = screen(edit other, line.replace("#", stranger))

          // She may quote the line back.
          expect (reply, status) == (expected.replace(stranger, name), expected_status)
        }
      }
    }

    _ = play(edit before, [dealt.hiding_places[found].name, "it was Bunty"])
  }
}

test "a stray word is only taken for a name if it fits two or more letters on show" {
  var night = new_night(7)  // The name is Rajat.
  places = night.puzzle.secret.hiding_places
  _ = night.accuse(places[1])
  expect night.say("salad").contains("Shall I tell you about")
  _ = night.accuse(places[3])
  expect night.say("salad").contains("Find three letters first")
  expect night.say("solid").starts_with("She yawns")
}

test "she offers a topic, for free, after a word that happens to fit his name" {
  var night = new_night(7)  // The name is Rajat.
  for at in [0, 4] { _ = night.accuse(night.puzzle.secret.hiding_places[at]) }
  _ = night.say("you're right")
  expect night.awaited is [:topic(_)]

  night = new_night(7)
  for at in [1, 3, 4] { _ = night.accuse(night.puzzle.secret.hiding_places[at]) }
  before = night.now
  _ = night.say("one carat")
  expect night.awaited is [:topic(_)] and night.now == before
}

test "with three letters she tells his name from others, and with five I say it aloud" {
  var game = game_after(["mango", "it was Bunty", "yes", "kite", "it was Bunty", "hold her tea"])
  expect play(edit game, ["peacock", "it was Bunty", "is it Rohit?"])
    == "“Who's he? He sounds nice. Is it too late?”"
  expect screen(edit game, "hojat")
    == (
      "“Was that meant to be a name? Who's he? He sounds nice.” “Shall I tell you about the bicycle?”",
      "[ 1:00 am | pale orange | _ _ J A T | giddy ]",
    )
  expect say(edit game, "Rajat").starts_with("“I couldn't possibly say,” she says, glowing")
  expect play(edit game, ["umbrella", "it was Bunty", "moon", "it was Bunty"])
    .contains("That's all five. You say it aloud, since she can't: RAJAT.")
  expect play(edit game, ["sleep", "sleep", "sleep", "Rajat"])
    == "“I know what my name is,” he says. “I need to know where it is.”"
  expect play(edit game, ["no", "no", "no"])
    .contains("I asked you not to help him, and you said ‘yes’. Kept. “And you found all five.")
}
