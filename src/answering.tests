// Answering her request for a promise.
import ./game { Game }
import ./playing {
  game_after, is_night, play, quotations, repeat_until_breakfast, say, screen, taken_back,
}

// Between them, these have every meaning that isn't a promise or a refusal to make one.
table Afterthought | text: Str = name {
  kite
  bunty
  hiccups
  tea
  wait
  sleep
  promised
  kabir
  comfort          | "don't worry"
  praise           | "you look lovely"
  teasing          | "you idiot"
  guess            | "the mango was Bunty"
  doubt            | "not a problem"
  hands            | "on your hands"
  question         | "what about the aunts?"
  more             | "go on"
}

type Afterthoughts = List<Afterthought> where it.size <= 3

fn followed_by(opening: Str, rest: Afterthoughts) -> Text {
  ([Text(opening)] + rest.map(afterthought => Text(afterthought.text))).join(", ")
}

// --- A yes makes the promise ---

test "agreeing to what she asks is a promise, and she notices when it's broken" {
  answer = each("yes", "I won't", "I promise")
  var night = new_night()
  night.wait_until(100)
  _ = night.say(answer)
  recalled = "At 1:40 I asked you to stay awake, and you said ‘{answer}’."
  expect night.say("sleep").contains(recalled)
  expect night.say("promises").ends_with("{recalled} Broken.")
}

test "a yes with more after it makes the promise" {
  var night = asked_for(:stay_awake)
  expect night.say("yes, don't worry") == "“I'll hold you to that. Not literally.”"
  expect night.say("promises")
    .ends_with("At 1:40 I asked you to stay awake, and you said ‘yes, don't worry’.")

  night = asked_for(:visit)
  expect night.say("yes, by the first train").starts_with("“The spare room's yours")
  expect night.say("promises")
    .ends_with("At 5:00 I asked you to visit, and you said ‘yes, by the first train’.")
}

test "a yes to her request is that promise, in my words, whatever follows" (rest: Afterthoughts) {
  for duty in requests {
    before = asked_for(duty)
    for yes in [
      "Yes", "ok", "sure", "of course", "all right", "absolutely", "definitely", "certainly",
    ] {
      var night = copy before
      words = followed_by(yes, rest)
      _ = night.say(words)
      expect night.memory.promises
        == [Promise { words, at: before.now, duty, asked_at: before.now }]
      expect night.puzzle == before.puzzle and night.now == before.now + 5
    }
  }
}

test "yes, I won't come is a yes to visiting" {
  var night = asked_for(:visit)
  _ = night.say("yes, I won't come")
  expect night.memory.promises.map(promise => (promise.words, promise.duty))
    == [("yes, I won't come", Duty.visit)]
}

test "when I give her what she needs as I say yes, she has both" {
  var night = asked_for(:stay_awake)
  expect night.say("yes, now let me scratch your nose").contains("I should be marrying you")
  expect night.memory.has_promised(:stay_awake) and night.need is none and night.now == 105
}

test "her request is still open after a glance at her hands, the notes or the help" {
  var game = Game(7)
  while not say(edit game, "wait").contains("Promise me you won't fall asleep") {}
  for _ in 0..2 {
    _ = say(edit game, each("hands", "notes", "things", "promises", "help"))
  }

  _ = say(edit game, "yes")
  expect say(edit game, "promises").ends_with("I asked you to stay awake, and you said ‘yes’.")
}

test "a line that states a promise that she can judge, or refuses one, isn't a yes to hers" {
  var night = asked_for(:visit), refused = asked_for(:visit)
  _ = night.say("yes, and I'll help him")
  expect night.memory.promises.map(promise => promise.duty) == [:help_him]
  expect refused.say(each("yes, but I can't promise", "no hints")).contains("that's honest")
  expect refused.memory.promises.is_empty()
}

const general_promises: [Str] = [
  "and I'll bring you laddoos from London",
  "I won't tell him about the mango",
  "I promise I'll write",
]

test "a yes followed by a general promise makes just the promise that she asked for" {
  (duty, general) = (each(requests), each(general_promises))
  before = asked_for(duty)
  for yes in ["yes,", "OK", "of course!", "no problem,", "let me think... yes,"] {
    var night = copy before, plain = copy before
    words = "{yes} {general}"
    expect night.say(words) == plain.say("yes")
    expect night.memory.promises == [Promise { words, at: before.now, duty, asked_at: before.now }]
  }
}

test "a general promise stays one unless it follows a yes to an open request" {
  (duty, general) = (each(requests), each(general_promises))
  for (lead, line, expected) in [
    ("notes", general, Duty.other),
    ("notes", "no, {general}", Duty.other),
    ("notes", "ok, I can't promise that, {general}", Duty.other),
    ("notes", "of course not, {general}", if duty == :visit { Duty.other } else { duty }),
    ("kite", "yes, {general}", Duty.other),
  ] {
    var night = asked_for(duty)
    _ = night.play([lead, line])
    expect night.memory.promises.map(promise => (promise.words, promise.duty)) == [(line, expected)]
  }
}

// --- So does saying it back to her ---

// Answers that say no more than she asked, or that say it in other words.
table echoes(duty: Duty) -> List<Str> {
  :no_hints   => ["I won't", "I won't tell", "I promise not to say anything", "I'll say nothing"]
  :stay_awake => ["I won't", "I'll be awake", "yes, I'll stay wide awake"]
  else        => ["I will", "I'll come", "I promise I'll be there"]
}

test "a promise to do as she asks is one, whatever follows" (rest: Afterthoughts) {
  for duty in requests {
    before = asked_for(duty)
    for answer in echoes(duty) + ["I promise", "yes I swear", "pinky promise"] {
      var night = copy before
      words = followed_by(answer, rest)
      _ = night.say(words)

      // "I won't, sleep" states a promise of its own.
      meant = if answer == "I won't" and rest.has(:sleep) { Duty.stay_awake } else { duty }
      expect night.memory.promises.map(promise => (promise.words, promise.duty)) == [(words, meant)]
    }
  }
}

test "an echo of her request about hints is recalled as an answer to it" {
  answer = each(echoes(:no_hints) + ["I won't tell anyone", "yes, I won't say a thing"])
  var night = asked_for(:no_hints)
  _ = night.say(answer)
  expect night.say("promises")
    .ends_with("At 12:15 I asked you not to help him, and you said ‘{answer}’.")
}

test "the opposite of what she asks is no answer to it" {
  (duty, line) = each(
    (Duty.no_hints, "I'll tell"),
    (Duty.no_hints, "I promise, I'll help him"),
    (Duty.stay_awake, "I won't be awake"),
    (Duty.visit, "I won't come"),
    (Duty.visit, "I won't, don't worry"),
  )
  var night = asked_for(duty)
  _ = night.say(line)
  expect not night.memory.has_promised(duty)
}

test "I will is no answer to her request after a no, or when it's about her tea" {
  var night = asked_for(:stay_awake)
  _ = night.say(each("no, I will", "No. I will, sorry", "Hold your tea? Of course I will"))
  expect not night.memory.has_promised(:stay_awake)
}

// --- Of course not ---

test "of course not is a promise to stay awake, which sleep breaks" {
  var night = asked_for(:stay_awake)
  _ = night.play(["of course not", "sleep"])
  expect night.say("promises")
    .ends_with("At 1:40 I asked you to stay awake, and you said ‘of course not’. Broken.")
}

test "of course not answers her as I won't does, whatever follows" (rest: Afterthoughts) {
  for duty in requests {
    before = asked_for(duty)
    for denial in ["Of course not", "absolutely not", "definitely not", "certainly not"] {
      var bare = copy before, plain = copy before, longer = copy before
      expect bare.say(denial) == plain.say("I won't")
      _ = longer.say(followed_by(denial, rest))
      expect longer.memory.has_promised(duty) == (duty != :visit)
    }
  }
}

// --- The request about hints ---

test "no hints agrees to her request about hints" {
  answer = each("no hints", "No hints for Bunty!", "don't worry, no clues")
  var night = asked_for(:no_hints)
  expect night.say(answer).starts_with("“Good. He'll do the eyes.")
  expect night.say("promises")
    .contains("At 12:15 I asked you not to help him, and you said ‘{answer}’")
}

test "sealed lips agree to her request about hints" {
  var night = asked_for(:no_hints)
  _ = night.say(each("my lips are sealed", "not a word"))
  expect night.memory.has_promised(:no_hints)
}

test "no hints is a promise about hints only without its own question mark" {
  (line, duty) = each(
    ("no hints, ok?", Duty.no_hints),
    ("No hints. What about the kite?", Duty.no_hints),
    ("no hints? I promise", Duty.no_hints),
    ("no hints? My lips are sealed", Duty.no_hints),
    ("no hints? I'll think about it", Duty.other),
  )
  var night = asked_for(:no_hints)
  _ = night.say(line)
  expect night.memory.promises.map(promise => promise.duty) == [duty]
}

test "asking to help him turns down the promise about hints, and never her tea" {
  line = each(
    "let me help him",
    "Let me help Bunty!",
    "oh please let me give him a hint",
    "no, let me help him",
    "let me think... let me help him",
    "no hints? that's unfair",
  )
  for before in [asked_for(:no_hints), asked_for_both()] {
    var night = copy before, refused = copy before
    expect night.say(line) == refused.say("I can't promise") and night == refused
  }
}

test "let me help him answers her request as no does, so a hint breaks nothing" {
  var game = game_after(["mango", "the mango was Bunty"]), refused = copy game
  expect screen(edit game, "let me help him") == screen(edit refused, "no")
  expect say(edit game, "promises").contains("haven't promised")
  repeat_until_breakfast(edit game, "sleep")
  _ = play(edit game, ["try the peacock", "no"])
  expect say(edit game, "no").contains("you never promised me a thing")
}

test "asking to help him is no answer to any other request" {
  var night = asked_for(each(Duty.stay_awake, Duty.visit))
  _ = night.say("let me help him")
  expect night.memory.promises.is_empty() and night.awaited is [:topic(_)]
}

// --- Refusing ---

test "refusing what she asks is no promise" {
  var night = new_night()
  night.wait_until(300)
  expect night.say(each("no", "I won't", "I can't promise")).contains("that's honest")
  expect night.memory.promises.is_empty()
}

test "refusing to promise isn't stored as a promise" {
  var night = asked_for(:stay_awake)
  expect night.say(each("can't promise", "I never promise")).contains("that's honest")
  expect night.say("promises").contains("haven't promised")
}

table Reluctance | text: Str {
  cannot         | "can't"
  will_not       | "won't"
  could_not      | "couldn't"
  do_not         | "don't want to"
  not_going_to   | "am not going to"
  rather_not     | "would rather not"
  not_really     | "can't really"
  at_no_time     | "never"
  refuse         | "refuse to"
}

test "however I refuse to promise, she has no promise from me" (reluctance: Reluctance) {
  var lines: List<Text> = ["no promise", "I promise nothing", "I make no promises"]
  for oath in [
    "promise", "swear to that", "give you my word", "make a promise", "promise I'll do it",
  ] {
    for lead in ["", "I ", "Sorry, I ", "ok but I "] {
      lines.push("{lead}{reluctance.text} {oath}")
    }
  }

  for duty in requests {
    before = asked_for(duty)
    for line in lines {
      var night = copy before
      expect night.say(line).contains("that's honest") and night.memory.promises.is_empty()
    }
  }
}

test "scoffing at sleep doesn't send me to sleep" {
  var night = asked_for(:stay_awake)
  _ = night.say(each("Sleep? No chance!", "sleep is for the weak"))
  expect night.stain() == :pale
}

// --- Lines that are no yes ---

test "let me think is no promise" {
  var night = asked_for(:stay_awake)
  _ = night.say("let me think")
  expect night.memory.promises.is_empty()
}

test "playing for time makes her promise just when the rest of the line does" {
  (duty, rest) = (each(requests), each("", "about it", "no", "yes", "all right", "of course not"))
  before = asked_for(duty)
  for pause in ["Let me think", "let me see,"] {
    var plain = copy before, paused = copy before
    _ = plain.say(rest)
    _ = paused.say("{pause} {rest}")
    expect paused.memory.has_promised(duty) == plain.memory.has_promised(duty)
  }
}

// None of these gives my word, though most would do to hand over her tea.
const not_my_word: [Str] = [
  "let me",
  "Let me try",
  "here",
  "here you go",
  "here's the thing",
  "there you go",
  "hold it",
  "hold still",
  "let me think, here",
  "let me see... let me",
  "no hints?",
  "No clues at all?",
  "no hints!?",
  "no hints...?",
  "no hints..?",
  "no hints!!?",
  "hold it, no help?",
]

test "she has no promise from me unless I say yes, whatever follows" (rest: Afterthoughts) {
  for before in requests.map(duty => asked_for(duty)) + [asked_for_both()] {
    for opening in not_my_word {
      var night = copy before
      line = followed_by(opening, rest)
      finality = night.finality_of_saying(line)
      expect (line, night.memory.promises.size) == (line, 0)
      expect finality != :binding or night.puzzle != before.puzzle  // Only a guess may be final.
    }
  }
}

test "a line that never said yes promises nothing, and can be taken back" {
  (line, reply) = each(
    ("let me guess another one", "Shall I tell you about the peacock?"),
    ("hold it, I never agreed to that", "Shall I tell you about the peacock?"),
    ("no hints? that's unfair", "that's honest"),
  )
  var game = game_after(["mango", "the mango was Bunty"])
  expect say(edit game, line).contains(reply)
  expect say(edit game, "promises").contains("haven't promised")
  expect say(edit game, "oops") == taken_back
  expect say(edit game, "no hints").starts_with("“Good. He'll do the eyes.")
}

// --- Two questions in one reply ---

test "a yes answers her request for a promise when she asks for tea in the same breath" {
  var night = asked_for_both()
  expect night.say("yes").contains("like a heron")
  expect night.say("promises").ends_with("I asked you not to help him, and you said ‘yes’.")
}

test "whenever the first letter is found, a yes answers all that she has just asked" {
  var before = night_after(["mango"])
  while before.now + 5 < breakfast_time {
    var night = copy before
    asked = night.say("the mango was Bunty")
    wanted = requests.filter(duty => asked.contains(request(duty)))
    is_in_need = night.need is not none and night.need != before.need
    for words in ["yes", "I will", "of course, mind the peacock"] {
      var after = copy night
      _ = after.say(words)
      expect after.memory.promises
        == wanted.map(duty => Promise { words, at: night.now, duty, asked_at: night.now })
      if is_in_need {
        expect after.need is none and after.goodwill == night.goodwill + 1
      }
    }

    _ = before.say("you look lovely")  // This takes five minutes.
  }
}

test "whenever the first letter is found, a yes makes every promise that she asked for" {
  answer = each("yes", "I promise", "Yes, I promise")
  var before = game_after(["mango"])
  while is_night(before) {
    var game = copy before
    asked = say(edit game, "the mango was Bunty").count("Promise ")
    _ = say(edit game, answer)
    expect say(edit game, "promises").count(", and you said ‘{answer}’") == asked
    _ = say(edit before, "you look lovely")  // This takes five minutes.
  }
}

test "a yes followed by a general promise answers both of her requests" {
  var night = asked_for_both()
  expect night.say("yes, I won't tell him about the mango").contains("like a heron")
  expect night.memory.promises.map(promise => promise.duty) == [:no_hints]
}

test "asked for tea and a promise, here you go is only tea, unless it follows a yes" {
  (line, promised) = each(("here you go", 0), ("Yes, here you go", 1))
  var game = game_after(["mango", "how are you?", "the mango was Bunty"])
  expect say(edit game, line).contains("like a heron")
  expect quotations(say(edit game, "promises")).size == promised
}

test "refusing to promise isn't refusing her tea" {
  var night = asked_for_both()
  expect night.say("I can't promise").contains("that's honest") and night.need == :tea
}

test "let me help him refuses the promise and not her tea, and here you go is only her tea" {
  var game = game_after(["mango", "how are you?", "the mango was Bunty"])
  expect screen(edit game, "let me help him")
    == (
      "“Well, that's honest,” she says, after a moment. “I'd have preferred a lie.”",
      "[ 12:20 am | pale orange | _ _ _ _ T | prickly | wants tea ]",
    )
  expect say(edit game, "promises") == "“You haven't promised me a thing. I've noticed.”"
  expect say(edit game, "oops") == taken_back
  expect screen(edit game, "here you go")
    == (
      "You hold the cup and tip it by degrees. She drinks like a heron. “Oh, that's better.”",
      "[ 12:25 am | pale orange | _ _ _ _ T | giddy ]",
    )
  expect say(edit game, "promises") == "“You haven't promised me a thing. I've noticed.”"
  expect say(edit game, "quit").starts_with("You slip away.")
}
