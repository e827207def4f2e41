import ./game { Game }
import ./page { one_line }
import ./playing { game_after, play, say, status }
import ./secret { is_a_name }
import ./stories

test "things lists what she has told, in the order of her hands, for free" {
  var game = Game(7)
  expect say(edit game, "things") == "“Get a story out of me. Then you can pick holes in it.”"
  _ = play(edit game, ["kite", "bicycle"])
  before = status(game)
  expect game.hear("things").lines(78) == [
    "You could still ask about:",
    "",
    "  bicycle   the post office, the sandal, the guava man",
    "  kite      the string, the dance, the nine years",
    "",
  ]
  expect status(game) == before
}

fn titled(title: Str) -> Thing {
  all.first_where(thing => thing.title() == title) else panic("none")
}

fn answer_on(title: Str) -> Text { "“{one_line(titled(title).answer())}”" }

test "a new answer takes five minutes and leaves the list, and a repeat is free" {
  var game = Game(7)
  answer =
    "It was red, with a little gold tassel, and I'd had it four days. The cobbler took off his cap."
  expect play(edit game, ["bicycle", "what happened to the sandal?"]) == "“{answer}”"
  expect say(edit game, "things").ends_with("bicycle the post office, the guava man")
  expect say(edit game, "the sandal") == "“I told you. {answer}”"
  expect status(game) == "[ 12:15 am | pale orange | _ _ _ _ _ ]"
}

test "a thing is asked about by a question, by tell me about, or by its name alone" {
  line = each(
    "what dance?",
    "so why did he dance",
    "can you show me the dance",
    "wasn't the dancing funny?",
    "how silly was the dance",
    "who danced?",
    "did Bunty dance?",
    "did the aunts see the dance?",
    "what's the name of the dance?",
    "no, what about the kite dance?",
    "tell me about the silly dance",
    "ok, tell me how he danced",
    "dance",
    "And his dance!",
    "yes, the dance please",
  )
  var game = Game(7)
  expect play(edit game, ["kite", line])
    == "“A sort of bhangra, by a man who had only read about it. Somebody's grandmother took her washing in.”"
}

test "while she's prickly she refuses a new thing for free, but repeats an old one" {
  var game = Game(7)
  expect play(edit game, ["bicycle", "the sandal", "sleep", "what did the guava man say?"])
    == "“I'm not doing footnotes. You might try being nice to me first.”"
  expect say(edit game, "the sandal").starts_with("“I told you.")
  expect status(game) == "[ 2:00 am | rust red | _ _ _ _ _ | prickly ]"
  expect play(edit game, ["sorry", "what did the guava man say?"])
    == "“He said that he'd seen the whole thing, and would say so in court. Then he charged me double for a guava.”"
  expect say(edit game, "go on").contains("put me on the carrier")
}

test "an answer puts its story in hand, and so does a repeat" {
  var game = game_after(["bicycle", each("notes", "the post office"), "kite"], seed: 6)
  expect say(edit game, "what were you doing at the post office?").contains("Buying stamps.")
  var guessing = copy game
  expect say(edit guessing, "was it Bunty?").contains("the back wheel: a tiny N.")
  expect say(edit game, "go on").contains("He did ring the bell.")
}

test "she may quote the question later" {
  var game = Game(7)
  expect play(edit game, ["peacock", "why were you crying?"])
    == "“Never mind why. Ask how. Like a pressure cooker, for twenty minutes. A school party had to be led away.”"
  expect play(edit game, ["sleep", "sleep", "sorry"])
    .contains("At 12:10 you said ‘why were you crying?’ Nobody else has asked me")
}

test "of several things she prefers the story in hand, then one not answered, then the list's order" {
  var game = Game(7)
  line = "what about the dance, the guavas and the sandal?"
  _ = play(edit game, ["kite", "bicycle", "mango"])
  var in_hand = copy game
  expect say(edit game, line).starts_with(answer_on("the sandal"))
  expect say(edit game, line).starts_with(answer_on("the guava man"))
  expect say(edit game, line).starts_with("“I told you. It was red")
  expect play(edit game, ["mango", line]).starts_with(answer_on("the dance"))
  expect play(edit in_hand, ["kite", line]).starts_with(answer_on("the dance"))
}

test "if the line names a picture, only that story's things count" {
  var game = game_after(["bicycle", "kite"])
  expect say(edit game, "did the bicycle dance on your sandal?")
    .starts_with(answer_on("the sandal"))
  expect say(edit game, "did the peacock dance?").contains("That peacock is a thief.")
}

test "when she can't follow a question she offers a thing, and a yes takes her up on it" {
  var game = Game(7)
  expect play(edit game, ["bicycle", each("what colour?", "???", "so where next")])
    .ends_with("lay down.” “Shall I tell you about the post office?”")
  expect status(game) == "[ 12:10 am | pale orange | _ _ _ _ _ ]"
  _ = say(edit game, "things")
  expect say(edit game, each("yes", "go on", "sure, that would be lovely", "ok, the post office"))
    == "“Buying stamps. It's the only place in Lucknow where a person can stand about for an hour and nobody asks why.”"
  expect say(edit game, "what colour?").contains("Ask me about the sandal.")
}

test "she offers a topic if it's no question, she's prickly or the story in hand has no thing left" {
  (lines, topic) = each(
    ("what colour?", "the peacock"),
    ("bicycle; what a colour", "the peacock"),
    ("bicycle; you idiot; what colour?", "the peacock"),
    ("peacock; bicycle; post office; sandal; guavas; what colour?", "the mango"),
    ("peacock; the kite was Bunty; what colour?", "the mango"),
  )
  var game = Game(7)
  expect play(edit game, lines.split(';').list()).ends_with("“Shall I tell you about {topic}?”")
}

test "the word that two stories share goes to the one in hand" {
  var game = game_after(["sleep", "sorry", "kite", "radio"])
  expect say(edit game, "what dance?").starts_with(answer_on("the waltz"))
  expect play(edit game, ["kite", "what dance?"]).starts_with(answer_on("the dance"))
}

test "no answer or title names a man, a name or a habit" {
  habit_words = """
    pocket, pockets, ticket, biscuit, biscuits, hum, hummed, ear, ears, apologise, apology, button,
    watch, wrist
    """
  for thing in all {
    said = Sentence("{thing.title()} {thing.answer()}")
    expect (thing.title(), vocabulary.habit_meant(said), said.has(habit_words))
      == (thing.title(), none, false)
    expect vocabulary.men_named(said).is_empty() and not said.words.any(word => is_a_name(word))
    expect not ["‘", "’", "“", "$"].any(mark => thing.answer().contains(mark))
  }
}

test "no answer or title mentions a thing that's new in a later passage of its story" {
  for thing in all {
    story = stories.story(thing.motif)
    so_far = Sentence([story.pale, story.rust, story.dark][..Int(thing.stain()) + 1].join(" "))
    later =
      all.filter(other => other.motif == thing.motif and Int(other.stain()) > Int(thing.stain()))
    spoiled = mentioned_in(Sentence("{thing.title()} {thing.answer()}"), later)
      .filter(other => not mentioned_in(so_far, later).has(other))
    expect (thing.title(), spoiled) == (thing.title(), [])
  }
}

test "each thing is in its own passage, and has its own title and answer" {
  for thing in all {
    story = stories.story(thing.motif)
    passage = Sentence([story.pale, story.rust, story.dark][Int(thing.stain())])
    expect (thing.title(), mentioned_in(passage, [thing])) == (thing.title(), [thing])
    expect all.count(other => other.title() == thing.title() or other.answer() == thing.answer())
      == 1
  }
}

test "a thing from a later passage is read as before, until she has told it" {
  var game = Game(7)
  expect play(edit game, ["peacock", "what interview?"]).starts_with("“It was the sports page.")
  expect play(edit game, ["sleep", "sleep", "sorry", "things"])
    .ends_with("peacock the samosa, the newspaper, the crying")
  expect play(edit game, ["peacock", "what interview?"])
    == "“Three professors and a jug of water. They asked me what I hoped to achieve, and I knocked over the jug.”"
}

test "each of the thirty passages has three things" {
  (motif, stain) = (each(Motif.all), each(Stain.all))
  expect all.count(thing => thing.motif == motif and thing.stain() == stain) == 3
}

test "her farewell thanks me for asking if she has answered ten, and repeats don't count" {
  count = each(0, 9, 10, 11)
  var game = game_after(["sleep", "sleep", "peacock", "mango"])
  for thing in all[..count] { _ = play(edit game, ["sorry", thing.title(), thing.title()]) }
  finale = play(edit game, ["sleep", "no", "no", "no"])
  expect finale.ends_with("THE END")
  expect finale.count("thank you for asking about the little things")
    == if count >= 10 { 1 } else { 0 }
}
