// Promises that I offer. answering.tests has the ones that answer her straight away.
import ./page as pages

test "she recites every promise, in the player's own words" {
  var night = new_night()
  expect night.say("promises").contains("haven't promised")
  _ = night.play(["I'll teach your children to swear", "I promise!"])
  expect night.say("promises").ends_with(
    "At 12:00 you said ‘I'll teach your children to swear’. At 12:05 you said ‘I promise!’"
  )
}

test "she remembers a promise that follows a question, or a refusal of another" {
  line = each(
    "Homesick? I'll visit every month",
    "If you promise to write, I'll visit",
    "I can't promise to stay awake, but I promise I'll visit",
  )
  var night = night_after([line], seed: 1)
  expect night.say("promises").ends_with("‘{line}’.")
}

// --- When "I'll …" is a promise ---

test "I'll is a promise when it's about another time or place" {
  var night =
    night_after(["I'll bring you laddoos from London", "I'll wait for you at the station"])
  expect night.say("When you're in Pune I'll visit").starts_with("“The spare room's yours")
  expect night.say("promises").ends_with(pages.one_line("""
    At 12:00 you said ‘I'll bring you laddoos from London’.
    At 12:05 you said ‘I'll wait for you at the station’.
    At 12:10 you said ‘When you're in Pune I'll visit’.
    """))
}

test "I'll isn't a promise when it picks a story, or holds her tea" {
  var night = new_night(7)
  expect night.say("I'll try the mango").contains(night.passage(:mango, :pale))
  expect night.say("wait").contains("hold my tea")
  expect night.say("I'll hold it").contains("like a heron")
  expect night.say("promises").contains("haven't promised")
}

// Things that can be done tonight, or later.
table Deed | text: Str {
  hold     | "hold it"
  tea      | "make you tea"
  nose     | "scratch your nose"
  lemon    | "dab some lemon on"
  hair     | "pin your hair"
  laddoos  | "bring you laddoos"
  shawl    | "get you a shawl"
  mango    | "try the mango"
  bunty    | "ask about Bunty"
  wait     | "wait"
  sleep    | "sleep"
}

table Occasion | text: Str {
  london       | "in London"
  station      | "at the station"
  wedding      | "at the wedding"
  diwali       | "for Diwali"
  sundays      | "on Sundays"
  tomorrow     | "tomorrow"
  next_year    | "next year"
  later        | "later"
  moved        | "when you have moved"
  wherever     | "where nobody knows us"
}

test "a deed with a time or a place is a promise, whatever she needs" (deed: Deed, at: Occasion) {
  for before in [new_night(7)] + Need.all.map(need => needing(need)) {
    for words in ["I'll {deed.text} {at.text}", "{at.text} I'll {deed.text}"] {
      var night = copy before
      _ = night.say(words)
      expect night.memory.promises.map(promise => promise.words) == [words]
      expect night.need == before.need
    }
  }
}

test "I'll, and no more than a picture, asks for its story" {
  motif = each(Motif.all)
  for frame in [
    "I'll try the $",
    "ok, I'll try the $ next",
    "I'll ask about the $",
    "I'll pick the $",
  ] {
    var night = new_night()
    expect night.say(frame.replace("$", motif.name)).contains(night.passage(motif, :pale))
    expect night.memory.promises.is_empty()
  }
}

// --- A bare "I promise", for half an hour after her request ---

test "the first letter comes with a request to keep it quiet" {
  var night = new_night()
  expect night.accuse(night.puzzle.secret.hiding_places[0]).contains("Promise you won't")
  _ = night.play(["kite", "I promise"])
  expect night.memory.has_promised(:no_hints)
}

test "I promise answers her in the thirtieth minute, and she recalls when she asked" {
  var night = asked_for(:stay_awake)
  _ = night.play(["wait", "mango"])
  expect night.say("I promise").starts_with("“I'll hold you to that. Not literally.”")
  expect night.say("promises")
    .ends_with("At 1:40 I asked you to stay awake, and you said ‘I promise’.")
}

test "five minutes later it's a general promise" {
  var night = asked_for(:stay_awake)
  _ = night.play(["wait", "mango", "sorry"])
  expect night.say("I promise").starts_with("“Promise what?")
  _ = night.say("sleep")
  expect night.say("promises").ends_with("by heart. At 2:15 you said ‘I promise’.")
}

test "I promise doesn't answer a request from hours ago" {
  var night = asked_for(:stay_awake)
  night.wait_until(240)
  expect night.say("kite").contains("He must never know")
  expect night.say("I promise").starts_with("“Promise what?")
  expect not night.say("sleep").contains("I only mention it")
  expect night.say("promises").ends_with("by heart. At 4:10 you said ‘I promise’.")
}

test "the request that comes with a letter is timed from the status line after it" {
  delay = each(0, 5, 30, 35)
  var night = asked_for(:no_hints)
  for _ in 0..delay by 5 { _ = night.say("sorry") }
  _ = night.say("I promise")
  expect night.say("promises").ends_with(
    if delay <= 30 {
      "At 12:15 I asked you not to help him, and you said ‘I promise’."
    } else {
      "At 12:50 you said ‘I promise’."
    }
  )
}

test "I promise I won't isn't a promise to visit" {
  var night = asked_for(:visit)
  _ = night.say("I promise I won't")
  expect not night.memory.has_promised(:visit)
}

// Ways to let time pass, to bring on the request that comes with the first letter, and to answer.
table Turn | text: Str = name {
  wait
  sleep
  kite
  notes
  yes
  sorry
  caught   | "the mango was Bunty"
  promise  | "I promise"
}

fn Night.shown_time(self) -> Text { @status().cut_text(" am").0.trim_prefix("[ ") }

test "she recalls just the requests that she made, and a late I promise answers none" (
  turns: List<Turn>,
) {
  for waits in [0, 4, 14, 18] {
    var night = new_night(7), truths = List<Text>(), latest: (Duty, Int, Text)? = none
    lines = ["mango"] + List.filled(waits, "wait") + turns.map(turn => turn.text)
    var has_just_asked = false
    for line in lines {
      if night.is_over() { break }
      (now, shown) = (night.now, night.shown_time())
      reply = night.say(line)
      if line == "I promise" {
        expected = if latest is some((duty, at, time)) and now - at <= 30 {
          "At {time} I asked you {duty.wording}, and you said ‘I promise’."
        } else {
          "At {shown} you said ‘I promise’."
        }

        // If she has just asked for two, the line makes both.
        expect night.memory.promises.last_items(if has_just_asked { 2 } else { 1 })
          .any(promise => promise.recalled() == expected)
      }

      if latest is some((duty, _, _)) and night.memory.has_promised(duty) { latest = none }
      has_just_asked = has_just_asked and line == "notes"
      for duty in requests {
        if reply.contains(request(duty)) {
          truths.push("At {night.shown_time()} I asked you {duty.wording},")
          latest = (duty, night.now, night.shown_time())
          has_just_asked = true
        }
      }

      for promise in night.memory.promises {
        recalled = promise.recalled()
        expect not recalled.contains("I asked you")
          or truths.any(truth => recalled.starts_with(truth))
      }
    }
  }
}
