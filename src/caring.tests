// Looking after her.
import ./page as pages

// --- Her needs and her moods ---

test "she asks for her tea, and is glad of it" {
  var night = new_night()
  expect night.say("wait").contains("hold my tea") and night.status().contains("wants tea")
  _ = night.say("notes")
  expect night.say(each("hold her tea", "of course")).contains("like a heron")
  expect night.status() == "[ 12:25 am | pale orange | _ _ _ _ _ ]"
}

test "a late yes still gets her what she needs" {
  var night = night_after(["wait", "kite"], seed: 1)
  expect night.say("here you go").contains("like a heron")
}

test "neglect makes her prickly, and she won't discuss Bunty until it's mended" {
  var night = new_night()
  night.wait_until(100)
  expect night.say("wait").contains("bedpost") and night.mood == :prickly
  expect night.say("bunty").contains("don't feel like")
  _ = night.say(each("sorry", "you look lovely", "have some tea"))
  expect night.say("bunty").contains("Where do I start?")
}

test "her mother's visit makes her homesick, and comfort helps" {
  var night = new_night()
  night.wait_until(140)
  _ = night.say("dab the lemon")
  night.wait_until(160)
  expect night.mood == :homesick
  expect night.say("don't cry").contains("only Pune") and night.mood == :easy
}

test "she has given up on one need before she has the next" {
  times = house.events.filter(event => event.effect is :needs(_)).map(event => event.at)
  for at in 1..times.size { expect times[at] - times[at - 1] >= patience_minutes + 20 }
}

test "if I meet each need within half an hour she never complains, and otherwise she does" {
  (delay, idle) = (each(0, 5, 25, 30), each("you look lovely", "wait"))
  var night = new_night(7), replies = ""
  while not night.is_over() {
    if night.need is some(need) {
      for _ in 0..delay by 5 { replies.add(night.say("you look lovely")) }
      replies.add(night.say(ways_to_give(need)[1]))
    } else {
      replies.add(night.say(idle))
    }
  }

  met = Need.all.sum(need => replies.count(pages.one_line(need.when_met())))
  neglected = Need.all.sum(need => replies.count(pages.one_line(need.when_neglected())))
  expect (met, neglected) == if delay < 30 { (7, 0) } else { (0, 7) }
}

// --- Lines that give her what she needs, and lines that don't ---

test "I'll, and no more than what she's waiting for, gives it to her" {
  need = each(Need.all)
  before = needing(need)
  for deed in ways_to_give(need) + ["get it", "do it"] {
    lines = [
      "I'll {deed}",
      "ok, I'll just {deed} for you",
      "don't worry, I'll {deed} now",
      "hold still, I'll {deed} right away",
    ]
    for words in lines {
      var night = copy before
      expect night.say(words).starts_with(pages.one_line(need.when_met()))
      expect night.memory.promises.is_empty()
    }
  }
}

test "she notices care that mentions her hands or Nanaji" {
  var night = night_after(["sleep", "wait"])
  expect night.say("dab lemon on her hands").starts_with("You dab lemon and sugar")
  expect night.status() == "[ 2:25 am | rust red | _ _ _ _ _ ]"
  _ = night.play(["sleep", "wait"])
  expect night.say("feed her one of Nanaji's laddoos").starts_with("You post a laddoo")
  expect night.status() == "[ 4:25 am | nearly black | _ _ _ _ _ ]"
}

test "what meets her need still does with a mention of anything else, and she doesn't blame me" (
  need: Need,
  motif: Motif,
  man: Man,
  other: Need,
) {
  mentions = [
    "on her hands",
    "mind your palms",
    "near the {motif.name}",
    "by her {motif.place}",
    "before {man.called} comes",
    "{man.called}'s orders",
    "and tell me about the {motif.name}",
  ]
  before = needing(need)
  for deed in ways_to_give(need) + ["here you go", "yes"] {
    var lines = mentions.map(mention => "{deed}, {mention}")
    if deed is "hold it" | "here you go" | "yes" {
      _ = lines.pop()  // A request for a story outweighs a bare yes.
    } else {
      lines.push("{deed}, and {ways_to_give(other)[1]}")
    }

    for line in lines {
      var night = copy before
      expect night.say(line).starts_with(pages.one_line(need.when_met()))
      for _ in 0..2 {
        expect not night.say("wait").contains(pages.one_line(need.when_neglected()))
      }
    }
  }
}

test "she has her tea when I give it with a compliment, and not when I refuse it" {
  (line, is_given) =
    each(("You look lovely, here's your tea", true), ("no, get your own tea", false))
  var night = needing(:tea)
  expect night.say(line).contains("like a heron") == is_given
}

// A remark in each tone that has nothing to do with her needs.
table Pleasantry | text: Str {
  compliment     | "you look lovely"
  tease          | "you silly thing"
  soothing       | "don't worry"
  sympathy       | "you poor thing"
  apology        | "sorry"
  laugh          | "ha ha"
}

test "care is care with any remark, and a refusal never is" (need: Need, remark: Pleasantry) {
  before = needing(need)
  var given = ["yes", "of course", "here you go"].map(yes => "{yes}, {remark.text}")
  var refused: List<Text> = ["no thanks", "do it yourself"]
  for deed in ways_to_give(need) {
    if deed != "hold it" {
      given.append(["{remark.text}, {deed}", "{deed}, {remark.text}"])
    }

    refused.append(["I can't {deed}", "I'd rather not {deed}", "no, {deed} yourself"])
  }

  for line in given + refused {
    var night = copy before
    _ = night.say(line)
    expect (line, night.goodwill - before.goodwill) == (line, if given.has(line) { 1 } else { -1 })
  }
}

test "here's a hug is no answer to her need" {
  var night = needing(:tea)
  _ = night.say(each("here's a hug", "here is a joke"))
  expect night.need == :tea
}

test "questions, guesses and promises stay as they are while she needs something" {
  line = each(
    "are those Nanaji's laddoos?",
    "tell me about Nanaji's laddoos",
    "ok, now please tell me about Nanaji's laddoos",
    "the mango was Nanaji, he loves sweets",
    "I promise you Nanaji's laddoos",
    "yes, tell me about the mango",
    "ok, let me see your hands",
  )
  var night = needing(:snack)
  expect night.meaning_of(Sentence(line)) == intent.understand(Sentence(line))
  _ = night.say(line)
  expect night.need == :snack
}
