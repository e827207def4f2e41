import ./night { night_after }

// Says these lines to her, and then `filler` over and over until breakfast.
fn breakfast_after(lines: [Str], seed: Int = 1, filler: [Str] = ["sleep"]) -> Breakfast {
  var night = night_after(lines, seed), page = Page()
  while not night.is_over() {
    for line in filler { _ = night.hear(line, edit page) }
  }

  Breakfast.after(night, edit page)
}

// Stays up all night, and does whatever she asks.
fn breakfast_after_devotion() -> Breakfast { breakfast_after([], filler: ["wait", "yes"]) }

fn Breakfast.say(edit self, line: Str) -> Text {
  var page = Page()
  @hear(line, edit page)
  page.text()
}

fn Breakfast.hiding_place(self) -> Motif { @puzzle.secret.hiding_places[0] }

test "a plain hint finds him a letter, and she quotes the promise that it breaks" {
  var breakfast = breakfast_after(["I won't help him"])
  reply = breakfast.say("try the {breakfast.hiding_place().name}")
  expect reply.contains("“{Char(breakfast.puzzle.secret.name[0])}!” he shouts")
  expect reply.contains("At 12:00 you said ‘I won't help him’.") and breakfast.memory.is_broken(0)
}

test "a sly hint breaks no promise" {
  var breakfast = breakfast_after(["I won't help him"])
  word = ["samosa", "fever", "sandal", "neem", "rain", "delhi", "pickle", "rafi", "river", "deputy"]
  expect breakfast.say(word[Int(breakfast.hiding_place())]).contains("technically conversation")
  expect breakfast.found.size == 1 and not breakfast.memory.is_broken(0)
}

test "nor does a false one" {
  var breakfast = breakfast_after(["I won't help him"])
  decoy = Motif.all.first_where(motif => breakfast.puzzle.secret.star(motif) != :groom)
    else panic("no decoy")
  _ = breakfast.say(each(Text(decoy.name), "not the {breakfast.hiding_place().name}"))
  expect breakfast.misled and breakfast.found.is_empty() and not breakfast.memory.is_broken(0)
}

test "she lets good company off the promise, and nobody else" {
  var devoted = breakfast_after_devotion(), sleeper = breakfast_after(["I won't help him"])
  expect devoted.memory.has_promised(:no_hints)
  expect devoted.say("may I?").contains("go deaf") and sleeper.say("may I?").contains("So can he")
  expect devoted.say(devoted.hiding_place().name).contains("hears nothing")
  expect sleeper.say(sleeper.hiding_place().name).contains("like a cannon")
}

test "he begs three times, and only an answer counts" {
  var breakfast = breakfast_after([])
  for _ in 0..3 {
    for line in ["xyzzy", "notes", "hands", "promises", "ok", "Kabir"] { _ = breakfast.say(line) }
    expect not breakfast.is_over()
    _ = breakfast.say("no")
  }

  expect breakfast.is_over()
}

test "he only knows a name for one that he could have if I found three letters" {
  (found, reply) = each((2, "Meher yawns enormously."), (3, "“I know what my name is,”"))
  lines = ["mango", "it was Bunty", "kite", "it was Bunty", "peacock", "it was Bunty"]
  var breakfast = breakfast_after(lines[..2 * found], 7)
  expect breakfast.say(each("Rajat", "Kabir")).starts_with(reply) and breakfast.answers == 0
}

test "a promise at breakfast is remembered, whether or not it also answers him" {
  (words, answers) = each(("I'll dance at the wedding", 0), ("I won't tell you", 1))
  var breakfast = breakfast_after(["I'll write"])
  expect breakfast.say(words).contains("Another promise") and breakfast.answers == answers
  expect breakfast.say("promises")
    .ends_with("At 12:00 you said ‘I'll write’. At 7:00 you said ‘{words}’.")
}

test "a promise to him at breakfast is the same as one about him" {
  for frame in ["I won't tell $", "I won't help $", "I'll help $", "I swear I'll give $ a hint"] {
    var to_him = breakfast_after([]), about_him = breakfast_after([]), to_her = breakfast_after([])
    _ = to_him.say(frame.replace("$", "you"))
    _ = about_him.say(frame.replace("$", "him"))
    _ = to_her.say(frame.replace("$", "you, Meher"))
    expect to_him.memory.promises[0].duty == about_him.memory.promises[0].duty
    expect to_him.memory.promises[0].duty != :other and to_her.memory.promises[0].duty == :other
  }
}

test "asking for the pickle is a sly hint, and of course not is a refusal" {
  var breakfast = breakfast_after([])
  expect breakfast.say("Can I have the pickle?").contains("his eyes slide to the key")
  expect breakfast.say("of course not").contains("help yourself to a puri")
  expect breakfast.say("I'm not allowed to tell you").contains("incorruptible")
}

test "a not beside a bare promise doesn't make it one about hints" {
  var breakfast = breakfast_after([])
  _ = breakfast.say("I promise, it's not too late")
  expect breakfast.memory.promises[0].duty == :other
}

test "what I won't tell him to his face is about hints just when it would be behind his back" {
  (words, duty) = each(
    ("I won't say a word to you", Duty.no_hints),
    ("I won't tell you where your name is", Duty.no_hints),
    ("No hints for you, I swear", Duty.no_hints),
    ("I won't tell you she cried", Duty.other),
    ("I won't tell Meher", Duty.other),
    ("No hints for Golu, I swear", Duty.other),
  )
  var breakfast = breakfast_after([])
  _ = breakfast.say(words)
  expect breakfast.memory.promises.map(promise => promise.duty) == [duty]
}

test "let me think asks nothing, and no mango rules it out" {
  var breakfast = breakfast_after([], 7)
  expect breakfast.say("let me think").starts_with("Meher yawns enormously.")
  expect breakfast.say("let me see, try the kite").starts_with("He dives for the kite. “A!”")
  expect breakfast.say("no mango").starts_with("“Not the mango,” he repeats")
  expect breakfast.say("let me help him").ends_with("“So can he. No.”")
  expect breakfast.say("No, mango").starts_with("He dives for the mango.")
}

// Between them, these make every move at breakfast.
table Answer | text: Str = name {
  silence    | ""
  point      | "try the kite"
  hopeful    | "isn't the kite lovely?"
  allude     | "pass the pickle"
  rule_out   | "not the mango"
  several    | "kite, moon"
  no
  denial     | "of course not"
  promise    | "I won't tell you"
  leave      | "may I?"
  let_me     | "let me help him"
  kabir
  yes
  notes
  xyzzy
}

test "playing for time changes no answer to him" (answer: Answer) {
  before = breakfast_after_devotion()
  for pause in ["Let me think", "let me see", "let me just think"] {
    for frame in ["# $", "#, $", "#... $", "$. #"] {
      var plain = copy before, paused = copy before
      line = frame.replace("#", pause).replace("$", answer.text)
      expect (line, paused.say(line)) == (line, plain.say(answer.text))
      expect paused.has_leave == plain.has_leave and paused.answers == plain.answers
      expect paused.memory.promises.map(promise => promise.duty)
        == plain.memory.promises.map(promise => promise.duty)
    }
  }
}

test "a bare promise at breakfast is general, even straight after her last request" {
  var breakfast = breakfast_after([], filler: ["wait"])
  _ = breakfast.say("I promise")
  expect breakfast.memory.promises.map(promise => promise.duty) == [:other]
}

test "a thing that she has answered is a sly hint, which breaks no promise" {
  var breakfast = breakfast_after(["I won't help him", "kite", "what dance?"], 7)
  reply = breakfast.say("do your dance")
  expect reply.starts_with("He frowns. Then he lets his eyes slide to the kite. “A!” he shouts.")
  expect reply.contains("technically conversation") and not breakfast.memory.is_broken(0)
  expect breakfast.found == [:kite] and breakfast.answers == 1
}

test "one that she has only told, offered or refused is no hint" {
  var breakfast = breakfast_after(["kite", "the string", "what colour?", "sleep", "what dance?"])
  expect breakfast.say("do your dance").starts_with("Meher yawns enormously.")
}

test "of several things it's the one answered last, and a repeat doesn't count" {
  (first, last, motif) = each(("dance", "crying", Motif.peacock), ("crying", "dance", Motif.kite))
  var breakfast = breakfast_after(["kite", "peacock", first, last, first])
  expect breakfast.say("she cried and you danced").contains("his eyes slide to the {motif.name}")
}

test "a thing changes no line that would get more than her suggestions" (answer: Answer) {
  for line in ["{answer.text}, the dance", "I'll dance at the wedding", "don't dance"] {
    var asked = breakfast_after(["kite", "what dance?"]), unasked = breakfast_after(["kite", "hi"])
    (reply, usual) = (asked.say(line), unasked.say(line))
    if usual.starts_with("Meher yawns enormously.") {
      expect reply.contains("his eyes slide to the kite")
    } else {
      expect reply == usual
    }
  }
}

test "he hears my hint the way that I meant it, and a false one leaves my promise unbroken" {
  var breakfast = breakfast_after(["I won't help him"], 7)
  expect breakfast.say("don't panic, try the key").starts_with("He dives for the key, and goes")
  expect breakfast.say(each("anything but the mango", "avoid the mango", "don't try the mango"))
    .starts_with("“Not the mango,” he repeats")
  expect breakfast.say("I won't say it's the mango").contains("You help yourself to a puri")
  expect not breakfast.memory.is_broken(0)
}

test "a true hint isn't lost among other words" {
  line = each(
    "Don't give up, try the mango",
    "I don't know, maybe the mango",
    "good luck, try the mango",
    "keep looking at the mango",
    "I can't tell you, but look at the mango",
  )
  var breakfast = breakfast_after([], 7)
  expect breakfast.say(line).starts_with("He dives for the mango. “T!” he shouts.")
}

test "no false hint breaks my promise not to help him" (seed: Int, motif: Motif) {
  before = breakfast_after(["I won't help him"], seed)
  lies = if before.puzzle.secret.star(motif) == :groom {
    ["not the $", "anything but the $", "skip the $", "the $ is empty"]
  } else {
    ["try the $", "maybe the $", "keep looking at the $", "don't miss the $"]
  }

  for frame in ["#", "don't panic, #", "I shouldn't, but #", "good luck! #", "#, I'm not joking"] {
    for lie in lies {
      var breakfast = copy before
      line = frame.replace("#", lie).replace("$", motif.name)
      _ = breakfast.say(line)
      expect (line, breakfast.misled, breakfast.memory.is_broken(0)) == (line, true, false)
    }
  }
}
