// Asking about the things in her stories. things.tests checks what's written about them.
import ./game { Game }
import ./page as pages
import ./playing { at_breakfast, game_after, play, say, status }

// --- Asking and answering ---

fn titled(title: Str) -> Thing {
  things.all.first_where(thing => thing.title() == title) else panic("none")
}

fn answer_on(title: Str) -> Text { "“{pages.one_line(titled(title).answer())}”" }

test "a new answer takes five minutes and leaves the list, and a repeat is free" {
  var game = Game(7)
  answer =
    "It was red, with a little gold tassel, and I'd had it four days. The cobbler took off his cap."
  expect play(edit game, ["bicycle", "what happened to the sandal?"]) == "“{answer}”"
  expect say(edit game, "things").ends_with("bicycle the post office, the guava man")
  expect say(edit game, "the sandal") == "“I told you. {answer}”"
  expect status(game) == "[ 12:15 am | pale orange | _ _ _ _ _ ]"
}

test "a thing is asked about by a question, by tell me about, or by its name alone" {
  line = each(
    "what dance?",
    "so why did he dance",
    "can you show me the dance",
    "wasn't the dancing funny?",
    "how silly was the dance",
    "who danced?",
    "did Bunty dance?",
    "did the aunts see the dance?",
    "what's the name of the dance?",
    "no, what about the kite dance?",
    "tell me about the silly dance",
    "ok, tell me how he danced",
    "dance",
    "And his dance!",
    "yes, the dance please",
  )
  var game = Game(7)
  expect play(edit game, ["kite", line])
    == "“A sort of bhangra, by a man who had only read about it. Somebody's grandmother took her washing in.”"
}

test "while she's prickly she refuses a new thing for free, but repeats an old one" {
  var game = Game(7)
  expect play(edit game, ["bicycle", "the sandal", "sleep", "what did the guava man say?"])
    == "“I'm not doing footnotes. You might try being nice to me first.”"
  expect say(edit game, "the sandal").starts_with("“I told you.")
  expect status(game) == "[ 2:00 am | rust red | _ _ _ _ _ | prickly ]"
  expect play(edit game, ["sorry", "what did the guava man say?"])
    == "“He said that he'd seen the whole thing, and would say so in court. Then he charged me double for a guava.”"
  expect say(edit game, "go on").contains("put me on the carrier")
}

test "an answer puts its story in hand, and so does a repeat" {
  var game = game_after(["bicycle", each("notes", "the post office"), "kite"], seed: 6)
  expect say(edit game, "what were you doing at the post office?").contains("Buying stamps.")
  var guessing = copy game
  expect say(edit guessing, "was it Bunty?").contains("the back wheel: a tiny N.")
  expect say(edit game, "go on").contains("He did ring the bell.")
}

test "she may quote the question later" {
  var game = Game(7)
  expect play(edit game, ["peacock", "why were you crying?"])
    == "“Never mind why. Ask how. Like a pressure cooker, for twenty minutes. A school party had to be led away.”"
  expect play(edit game, ["sleep", "sleep", "sorry"])
    .contains("At 12:10 you said ‘why were you crying?’ Nobody else has asked me")
}

test "an answer is the same whoever the man is, and changes neither the notes nor her goodwill" {
  motif = each(Motif.all)
  var replies = Set<Text>(), men = Set<Man>()
  for seed in 0..12 {
    var night = new_night(seed).having_told([motif], :dark), reply = ""
    men.add(night.puzzle.secret.star(motif))
    notes_before = night.say("notes")
    for thing in night.things_told() { reply.add(night.say(thing.title()) + night.status()) }
    replies.add(reply)
    expect night.now == 45 and night.goodwill == 0 and night.say("notes") == notes_before
  }

  expect men.size == 2 and replies.size == 1
}

test "her farewell thanks me for asking if she has answered ten, and repeats don't count" {
  count = each(0, 9, 10, 11)
  var game = game_after(["sleep", "sleep", "peacock", "mango"])
  for thing in things.all[..count] { _ = play(edit game, ["sorry", thing.title(), thing.title()]) }
  finale = play(edit game, ["sleep", "no", "no", "no"])
  expect finale.ends_with("THE END")
  expect finale.count("thank you for asking about the little things")
    == if count >= 10 { 1 } else { 0 }
}

// --- Which thing a line asks about ---

// The same night, once she has told these stories as far as this stain.
fn Night.having_told(self, motifs: [Motif], stain: Stain = :pale) -> Night {
  var night = copy self
  for motif in motifs { _ = night.puzzle.tell(motif, stain) }
  night
}

test "any thing can be asked about by its title, whichever story is in hand" {
  var night = new_night().having_told(Motif.all, :dark)
  night.in_hand = each(Motif.all)
  for thing in things.all {
    // She danced in the radio's story too.
    if thing.title() == "the dance" and night.in_hand == :radio { continue }
    for frame in ["$", "what about $?", "tell me about $"] {
      line = frame.replace("$", thing.title())
      expect (line, night.meaning_of(Sentence(line))) == (line, :ask(:thing(thing)))
    }
  }
}

test "of several things she prefers the story in hand, then one not answered, then the list's order" {
  var game = Game(7)
  line = "what about the dance, the guavas and the sandal?"
  _ = play(edit game, ["kite", "bicycle", "mango"])
  var in_hand = copy game
  expect say(edit game, line).starts_with(answer_on("the sandal"))
  expect say(edit game, line).starts_with(answer_on("the guava man"))
  expect say(edit game, line).starts_with("“I told you. It was red")
  expect play(edit game, ["mango", line]).starts_with(answer_on("the dance"))
  expect play(edit in_hand, ["kite", line]).starts_with(answer_on("the dance"))
}

test "if the line names a picture, only that story's things count" {
  var game = game_after(["bicycle", "kite"])
  expect say(edit game, "did the bicycle dance on your sandal?")
    .starts_with(answer_on("the sandal"))
  expect say(edit game, "did the peacock dance?").contains("That peacock is a thief.")
}

test "the word that two stories share goes to the one in hand" {
  var game = game_after(["sleep", "sorry", "kite", "radio"])
  expect say(edit game, "what dance?").starts_with(answer_on("the waltz"))
  expect play(edit game, ["kite", "what dance?"]).starts_with(answer_on("the dance"))
}

// --- What comes before a thing ---

test "a promise, a guess, care or a remark is heard the same once she has told the thing in it" {
  line = each(
    "I'll buy you new sandals",
    "what dance? I promise I won't laugh",
    "I can't promise. What dance?",
    "what did I promise about the dance?",
    "the sandal was Golu",
    "was it Bunty who danced?",
    "it wasn't Papa who danced, was it?",
    "is his name Kabir, or Dance?",
    "did the dance make you thirsty?",
    "the sandal story is lovely",
    "I like the dance",
    "what a lovely dance!",
    "oh, how funny that he danced",
    "when he danced it was so funny",
    "never mind the sandal, ok?",
    "don't cry, will you?",
    "tears",
  )
  for night in [new_night(7), needing(:tea), asked_for(:stay_awake)] {
    told = night.having_told([:peacock, :bicycle, :kite])
    expect told.meaning_of(Sentence(line)) == night.meaning_of(Sentence(line))
  }
}

test "a name that he could have comes before a thing only once three letters are found" {
  var night = new_night(7).having_told([:kite])
  for motif in [Motif.mango, :peacock, :umbrella] {
    expect night.meaning_of(Sentence("did Kabir dance?")) is :ask(:thing(_))
    _ = night.accuse(motif)
  }

  expect night.meaning_of(Sentence("did Kabir dance?")) == :guess_name("kabir")
}

test "a yes to her request comes before the thing that it goes on to ask about" {
  line = each("yes, what dance?", "ok, the dance", "here you go. What dance?")
  var thirsty = needing(:tea).having_told([:kite])
  var sleepy = asked_for(:stay_awake).having_told([:kite])
  expect thirsty.say(line).contains("like a heron") and thirsty.answered.is_empty()
  _ = sleepy.say(line)
  is_yes = not line.starts_with("here")  // That only scratches her nose.
  expect sleepy.memory.has_promised(:stay_awake) == is_yes and sleepy.answered.is_empty()
  expect is_yes or sleepy.need is none
}

test "once her request has passed, ok only leads in to a question, but here you go is still tea" {
  (line, expected) =
    each(("ok, what dance?", "bhangra"), ("here you go. What dance?", "like a heron"))
  var night = needing(:tea)
  _ = night.say("kite")
  expect night.say(line).contains(expected)
}

test "no thing gets in the way of a topic, a habit or a command" {
  (before, told) = (new_night(), new_night().having_told(Motif.all, :dark))
  subjects = Motif.all.map(motif => title(:motif(motif)))
    + Motif.all.map(motif => "your {motif.place}")
    + Man.all.map(man => title(:man(man)))
    + Chat.all.map(chat => title(:chat(chat)))
    + Habit.all.map(habit => Text(habit.label))
    + ["notes", "letters", "hands", "time", "his name", "where you hid the letters"]
  for subject in subjects {
    for frame in ["$", "what about $?", "tell me about $"] {
      line = frame.replace("$", subject)
      expect (line, told.meaning_of(Sentence(line))) == (line, before.meaning_of(Sentence(line)))
    }
  }
}

// --- Listing and offering things ---

test "things lists what she has told, in the order of her hands, for free" {
  var game = Game(7)
  expect say(edit game, "things") == "“Get a story out of me. Then you can pick holes in it.”"
  _ = play(edit game, ["kite", "bicycle"])
  before = status(game)
  expect game.hear("things").lines(78) == [
    "You could still ask about:",
    "",
    "  bicycle   the post office, the sandal, the guava man",
    "  kite      the string, the dance, the nine years",
    "",
  ]
  expect status(game) == before
}

test "things is a command at night, and not at breakfast" {
  var night = Game(7), morning = at_breakfast(["bicycle"], seed: 1)
  expect say(edit night, "help").contains(" things - ")
    and not say(edit morning, "help").contains("things")
  expect say(edit morning, "things").starts_with("Meher yawns enormously.")
}

test "when she can't follow a question she offers a thing, and a yes takes her up on it" {
  var game = Game(7)
  expect play(edit game, ["bicycle", each("what colour?", "???", "so where next")])
    .ends_with("lay down.” “Shall I tell you about the post office?”")
  expect status(game) == "[ 12:10 am | pale orange | _ _ _ _ _ ]"
  _ = say(edit game, "things")
  expect say(edit game, each("yes", "go on", "sure, that would be lovely", "ok, the post office"))
    == "“Buying stamps. It's the only place in Lucknow where a person can stand about for an hour and nobody asks why.”"
  expect say(edit game, "what colour?").contains("Ask me about the sandal.")
}

test "she offers a topic if it's no question, she's prickly or the story in hand has no thing left" {
  (lines, topic) = each(
    ("what colour?", "the peacock"),
    ("bicycle; what a colour", "the peacock"),
    ("bicycle; you idiot; what colour?", "the peacock"),
    ("peacock; bicycle; post office; sandal; guavas; what colour?", "the mango"),
    ("peacock; the kite was Bunty; what colour?", "the mango"),
  )
  var game = Game(7)
  expect play(edit game, lines.split(';').list()).ends_with("“Shall I tell you about {topic}?”")
}

// --- Passages that she hasn't told ---

test "a thing from a later passage is read as before, until she has told it" {
  var game = Game(7)
  expect play(edit game, ["peacock", "what interview?"]).starts_with("“It was the sports page.")
  expect play(edit game, ["sleep", "sleep", "sorry", "things"])
    .ends_with("peacock the samosa, the newspaper, the crying")
  expect play(edit game, ["peacock", "what interview?"])
    == "“Three professors and a jug of water. They asked me what I hoped to achieve, and I knocked over the jug.”"
}

test "she neither answers, lists nor offers a thing before she has told its passage" {
  stain = each(Stain.pale, Stain.rust)
  before = new_night().having_told(Motif.all, stain)
  for thing in things.all.filter(later => Int(later.stain()) > Int(stain)) {
    var night = copy before
    night.in_hand = thing.motif
    night.answered = night.things_told().filter(earlier => earlier.motif == thing.motif)
    name = Sentence(thing.title()).words.join(" ")
    for line in ["things", "what colour?"] { expect not Sentence(night.say(line)).has(name) }
    for line in ["yes", thing.title(), "what about {thing.title()}?"] {
      expect not night.say(line).contains(pages.one_line(thing.answer()))
    }
  }
}
