// These play whole games, and know only what a player would see.
import ./cast { Habit, Man }
import ./motifs { Motif }

fn Game.say(edit self, line: Str) -> Text { @hear(line).text() }

fn Game.is_night(self) -> Bool { @scene is :night(_) }

// Says the lines, and then sleeps through the rest of the night.
fn at_breakfast(lines: [Str]) -> Game {
  var game = Game(1)
  for line in lines { _ = game.say(line) }
  while game.is_night() { _ = game.say("sleep") }
  game
}

// Says a line, and then does whatever she has asked for.
fn Game.say_attentively(edit self, line: Str) {
  var next = Text(line)
  while @is_night() {
    reply = @say(next)
    status = @status() else return
    next = if reply.contains("Promise ") {
      "I promise"
    } else if ["tea", "nose", "lemon", "hair", "hungry", "cold"].first_where(
      need => status.contains(need)
    ) is some(need) {
      if need == "cold" { "shawl" } else { need }
    } else if status.contains("prickly") {
      "sorry"
    } else {
      return
    }
  }
}

// The habits in this row of the notes.
fn Game.noted(edit self, heading: Str) -> List<Habit> {
  rows = @hear("notes").lines(200)
  row = rows.first_where(each_row => each_row.starts_with("  {heading} ")) else panic("no row")
  Habit.all.filter(habit => row.contains(habit.label))
}

// Learns the men's habits, and then follows each story until its clues fit one man.
fn Game.play_detective(edit self) {
  for line in ["Golu", "Papa", "Nanaji", "Bunty", "Bunty", "Bunty"] { @say_attentively(line) }
  var open = Motif.all.filter(_ => true)
  while @is_night() {
    for motif in copy open {
      @say_attentively(motif.name)
      if not @is_night() { return }
      clues = @noted(motif.name)
      var suspects = List<Man>()
      for man in Man.all {
        habits = @noted(man.called)
        if clues.all(clue => habits.has(clue)) { suspects.push(man) }
      }

      if suspects == [Man.groom] { @say_attentively("the {motif.name} was Bunty") }
      if suspects == [Man.groom] or not suspects.has(:groom) {
        open.retain(other => other != motif)
      }
    }

    @say_attentively("wait")
  }
}

test "a player who listens finds all five letters, with time to look after her" {
  seed = each(0..12)
  var game = Game(seed)
  game.play_detective()
  expect game.scene is :breakfast(breakfast) and breakfast.puzzle.wrong_guesses.is_empty()
  for _ in 0..2 { _ = game.say("no") }
  finale = game.say("no")
  expect finale.contains("you found all five") and finale.contains("That one's you")
  expect not finale.contains("Broken") and game.status() is none
}

test "a player who sleeps all night still learns the name" {
  var game = at_breakfast([])
  for _ in 0..2 { _ = game.say("no") }
  finale = game.say("no")
  expect finale.count("you missed this one") == 5 and finale.contains("shocking nurse")
  expect finale.upper_ascii().contains("“{secret.deal(1).name},”")
}

test "she gives a verdict on each promise" {
  var game = at_breakfast(["I'll stay awake", "I'll help him", "I won't tell him", "I'll write"])
  for _ in 0..2 { _ = game.say("no") }
  expect game.say("I won't tell you").contains(one_line("""
    At 12:00 you said ‘I'll stay awake’. Broken.
    At 12:05 you said ‘I'll help him’. Broken.
    At 12:10 you said ‘I won't tell him’. Kept.
    At 12:15 you said ‘I'll write’. I'm holding you to that.
    At 7:00 you said ‘I won't tell you’.
    """))
}

test "she never prints the player's control characters" {
  var game = Game(1)
  _ = game.say("I promise\t\u{1b}[2J cake")
  expect game.say("promises").contains("‘I promise \u{fffd}[2J cake’")
}

// Pieces of lines, which between them reach everything that she understands.
table Phrase | text: Str = name {
  kite
  mango
  sandal
  things
  what       | "what about the"
  bunty
  papa
  was_him    | "was him"
  promise    | "I promise"
  wont       | "I won't"
  help_him   | "help him"
  yes
  no
  tea
  lovely     | "you are lovely"
  silly      | "you are silly"
  aunts
  wait
  sleep
  notes
  may_i      | "may I"
  name       | "his name is Kabir"
  more
  oops
  nonsense   | "I am a gazebo"
  blank      | ""
}

type Line = one(Phrase) | two(Phrase, Phrase)

fn Line.text(self) -> Text {
  match self {
    :one(only) => only.text
    :two(first, second) => one_line("{first.text} {second.text}")
  }
}

fn quotations(text: Str) -> List<Text> {
  text.split_text("‘")[1..].map(rest => Text(rest.cut_text("’").0))
}

// A line that answers two requests is recited once for each, with the same time.
fn lines_recited(recital: Str) -> List<Text> {
  var lines = List<Text>(), last_answer: (Text, List<Text>)? = none
  for row in recital.split_text("At ") {
    quotes = quotations(row)
    answer = row.cut_text(" I asked you ").1.map(_ => (Text(row.cut(' ').0), quotes))
    if answer is none or answer != last_answer { lines.extend(quotes) }
    last_answer = answer
  }

  lines
}

test "one I promise to two requests is recited for each" {
  var game = Game(0)
  for line in ["sleep", "sleep", "kite", "wait", "mango", "tea", "I promise", "you are lovely"] {
    _ = game.say(line)
  }

  for line in ["was him", "I promise"] { _ = game.say(line) }
  recital = game.say("promises")
  expect quotations(recital).size == 3 and lines_recited(recital) == ["I promise", "I promise"]
}

test "in any game she answers every line, quotes truly, and ends with every promise" (
  seed: Int,
  lines: List<Line>,
) {
  var game = Game(seed), typed = List<Text>(), reply = "", at = 0
  while game.status() is not none {
    filler = if game.is_night() { "wait" } else { "no" }
    line = lines.get(at).map(each_line => each_line.text()) else filler
    at += 1
    typed.push(line)
    reply = game.say(line)
    expect not reply.is_blank() and not reply.contains("$")
    expect quotations(reply).all(quote => typed.has(quote))
  }

  promises = typed.filter(line => line.contains("I promise"))

  // If the last hint broke a promise, she has already quoted that one earlier in this reply.
  recital = reply.cut_text("Afterwards she finds you").1 else panic("no recital")
  expect lines_recited(recital).filter(quote => quote.contains("I promise")) == promises
  expect reply.upper_ascii().contains("“{secret.deal(seed).name},”")
}

test "any text at all gets an answer" (line: Text) {
  var night = Game(1), morning = at_breakfast([])
  expect not night.say(line).is_blank() and not morning.say(line).is_blank()
}

test "a promise that the last hint breaks is quoted then, and again in her recital" {
  var game = at_breakfast(["I won't help him"])
  for _ in 0..2 { _ = game.say("no") }
  finale = game.say(secret.deal(1).hiding_places[0].name)
  expect finale.contains("‘I won't help him’. I was there.")
  expect finale.contains("‘I won't help him’. Broken.")
}

test "her request is still open after a glance at her hands, the notes or the help" {
  var game = Game(7)
  while not game.say("wait").contains("Promise me you won't fall asleep") {}
  for _ in 0..2 {
    _ = game.say(each("hands", "notes", "things", "promises", "help"))
  }

  _ = game.say("yes")
  expect game.say("promises").ends_with("I asked you to stay awake, and you said ‘yes’.")
}

test "whenever the first letter is found, a yes makes every promise that she asked for" {
  answer = each("yes", "I promise", "Yes, I promise")
  var before = Game(7)
  _ = before.say("mango")
  while before.is_night() {
    var game = copy before
    asked = game.say("the mango was Bunty").count("Promise ")
    _ = game.say(answer)
    expect game.say("promises").count(", and you said ‘{answer}’") == asked
    _ = before.say("you look lovely")  // This takes five minutes.
  }
}

test "things is a command at night, and not at breakfast" {
  var night = Game(7), morning = at_breakfast(["bicycle"])
  expect night.say("help").contains(" things - ") and not morning.say("help").contains("things")
  expect morning.say("things").starts_with("Meher yawns enormously.")
}

const taken_back = "“I didn't hear a thing,” she says. “It's that drum.”"
const not_taken_back = "“Oops nothing,” she says. “We are where we are.”"

fn after(lines: [Str], seed: Int = 7) -> Game {
  var game = Game(seed)
  for line in lines { _ = game.say(line) }
  game
}

test "oops takes back a slip, and her mood with it" {
  var game = after(["what's the bicycle?", "what an idiot"])
  expect game.say(each("oops", "undo", "OOPS", "Undo!", " ...oops?! ", "‘oops’")) == taken_back
  expect game.status() == "[ 12:10 am | pale orange | _ _ _ _ _ ]"
  expect game.say("what happened to the sandal?").starts_with("“It was red, with a little gold")
}

test "oops reaches past help and glances, to take back a sleep" {
  var game = after(["mango", "sleep", "help", each("hands", "notes", "things", "promises")])
  expect game.say("Undo!") == taken_back
  expect game.status() == "[ 12:10 am | pale orange | _ _ _ _ _ ]"
  expect game.say("mango").starts_with("“Both sides.")
}

test "her question is open again once a no, or a line that she couldn't follow, is taken back" {
  var game = after(["bicycle", "kite", "no"])
  expect game.say("oops") == taken_back
  expect game.say("oops") == not_taken_back
  expect game.status() == "[ 12:20 am | pale orange | _ _ _ _ _ | wants tea ]"
  expect game.say("gladly").ends_with("“Shall I tell you about the peacock?”")
  expect game.say("OOPS") == taken_back
  expect game.say("yes").starts_with("You hold the cup")
}

test "oops goes back one line, with the notes, the things and the story in hand" {
  var game = Game(6)
  expect game.say("oops") == not_taken_back
  for line in ["train", "key", "notes", "things"] { _ = game.say(line) }
  expect game.say("oops") == taken_back
  expect game.say("undo") == not_taken_back
  expect game.say("notes").contains("train apologises to things key (ask her)")
  expect game.say("things").ends_with("about: train the suitcase, the footbridge, the job")
  _ = game.say("was it Bunty?")
  expect game.status() == "[ 12:15 am | pale orange | _ _ _ I _ | giddy ]"
}

test "a refused guess can be taken back, but not a wrong one" {
  var game = after(["the kite was Bunty"])
  expect game.say("oops") == taken_back
  for line in ["bicycle", "the bicycle was Bunty", "notes"] { _ = game.say(line) }
  expect game.say("oops") == not_taken_back
  expect game.say("the bicycle was Golu").starts_with("“I said no more guessing until 12:35.")
  expect game.say("oops") == taken_back
  expect game.status() == "[ 12:15 am | pale orange | _ _ _ _ _ | prickly ]"
}

test "a right guess stands, and a story that's taken back is heard afresh" {
  var game = after(["bicycle", "the bicycle was Golu"])
  expect game.say("oops") == not_taken_back
  story = game.say("kite")
  expect game.say("oops") == taken_back
  expect game.status() == "[ 12:15 am | pale orange | _ _ _ _ _ | homesick ]"
  expect game.say("kite") == story
}

// The night once these pictures have given up their letters. His name is Rajat.
fn with_letters_from(pictures: [Str]) -> Game {
  var game = Game(7)
  for picture in pictures {
    for line in [picture, "it was Bunty"] { _ = game.say(line) }
  }

  game
}

test "a try at his name can be taken back if it came too soon, and not once she has answered it" {
  (name, answer) = each(("Rajat", "glowing like a stove"), ("is his name Sunil?", "Who's he?"))
  var early = with_letters_from(["mango", "kite"])
  expect early.say(name).contains("Find three letters first")
  expect early.say("oops") == taken_back

  var game = with_letters_from(["mango", "kite", "peacock"])
  expect game.say(name).contains(answer)
  _ = game.say("notes")
  expect game.say("oops") == not_taken_back
  expect (game.status() else "").starts_with("[ 12:50 am | pale orange | _ _ J A T")
}

test "a stray word that fits his letters is free, and can be taken back" {
  var game = with_letters_from(["mango", "kite", "peacock"][..each(2, 3)])
  before = copy game
  expect game.say("hojat").starts_with("“Was that meant to be a name?")
  expect game.status() == before.status()
  expect game.say("oops") == taken_back
  expect_same_game(game, before, [:one(:yes)])
}

test "she doesn't quote a line that was taken back, and oops with another word is only talk" {
  var game = after(["you are a silly goose", "oops", "what's the bicycle?", "wait", "hold her tea"])
  expect quotations(game.say("the sandal")) == ["what's the bicycle?"]
  _ = game.say("wait")
  expect game.say("oops, sorry").starts_with("“What for?")
  expect game.say(each("undo that", "oops oops", "whoops")).starts_with("“Mm?”")
  expect game.status() == "[ 1:05 am | pale orange | _ _ _ _ _ | giddy ]"
}

test "oops is a command at night, and not at breakfast" {
  var game = after(["sleep", "sleep"])
  expect game.say("help").ends_with("or a lot oops - take back your last line quit")
  expect game.say("oops") == taken_back
  expect game.status() == "[ 2:00 am | rust red | _ _ _ _ _ | prickly ]"
  _ = game.say("fish")
  expect game.say("sleep").contains("You snore in a foreign accent now.")
  expect game.say("sleep").contains("BREAKFAST")
  expect game.say("oops").starts_with("Meher yawns enormously.")
  expect not game.say("help").contains("oops")
}

test "a promise can't be taken back" {
  promise = each("yes", "I promise", "I'll write", "ok, show me your hands")
  var game = after(["mango", "it was Bunty", promise])
  expect game.say("oops") == not_taken_back
  expect quotations(game.say("promises")) == [promise]
}

test "a refusal to promise can be taken back, and her request is then open again" {
  var game = after(["mango", "it was Bunty", "oops", "no", "oops", "yes"])
  expect game.say("promises").ends_with("At 12:15 I asked you not to help him, and you said ‘yes’.")
}

test "taking back a sleep mends the promise that it broke" {
  var game = after(["I'll stay awake", "sleep", "oops"])
  while game.is_night() { _ = game.say("wait") }
  for _ in 0..2 { _ = game.say("no") }
  expect game.say("no").contains("‘I'll stay awake’. Kept")
}

// All that's printed in answer to a line.
fn Game.screen(edit self, line: Str) -> (Text, Text?) { (@say(line), @status()) }

// Plays both games to the end.
fn expect_same_game(take one: Game, take other: Game, lines: [Line]) {
  expect one.status() == other.status()
  for line in lines { expect one.screen(line.text()) == other.screen(line.text()) }
  while one.status() is not none {
    filler = if one.is_night() { "wait" } else { "no" }
    expect one.screen(filler) == other.screen(filler)
  }
}

test "any game goes on as if a line that's taken back, or an oops that's refused, was never typed" (
  seed: Int,
  earlier: List<Line>,
  slip: Line,
  later: List<Line>,
) {
  var game = Game(seed), before_last_line = Game(seed)
  for line in earlier + [slip] {
    before = copy game
    reply = game.say(line.text())
    if not game.is_night() {
      game = before
      break
    }

    var glancing = copy before
    is_glance =
      ["help", "hands", "notes", "things", "promises"].any(word => glancing.say(word) == reply)
    if not is_glance { before_last_line = before }
  }

  without_oops = copy game
  if game.say("oops") == not_taken_back { return expect_same_game(game, without_oops, later) }

  // The one difference is that oops can't go back any further, until I've said something else.
  expect game.say("oops") == not_taken_back
  before_last_line.bookmark = none
  expect_same_game(game, before_last_line, later)
}

// What the notes say of the guesses that she has answered.
fn Game.verdicts(edit self) -> List<Int> {
  noted = @say("notes")
  Man.all.map(man => noted.count(man.called))
}

// Whether a promise is broken is left out, since a sleep can be taken back.
fn Game.promises_made(edit self) -> Text { @say("promises").replace(" Broken.", "") }

test "in any game, oops leaves every verdict on a guess and every promise" (
  seed: Int,
  lines: List<Line>,
) {
  var game = after(["kite", "mango"], seed)
  for line in lines {
    _ = game.say(line.text())
    if not game.is_night() { return }
    var undone = copy game
    _ = undone.say("oops")
    expect undone.verdicts() == game.verdicts() and undone.promises_made() == game.promises_made()
  }
}

test "a yes to staying awake outlasts a sleep that's taken back, and is no longer broken" {
  lines = """
    kite, mango, what about the, more, I am a gazebo, bunty, was him, papa, I am a gazebo, wait, ,
    more, I am a gazebo, yes, sleep
    """
  var game = after(lines.split_text(","), 0)
  recital = "She has them by heart. At 1:35 I asked you to stay awake, and you said ‘yes’."
  expect game.say("promises") == "{recital} Broken."
  expect game.say("oops") == taken_back
  expect game.say("promises") == recital
}

test "let me help him answers her request as no does, so a hint breaks nothing" {
  var game = after(["mango", "the mango was Bunty"]), refused = copy game
  expect game.screen("let me help him") == refused.screen("no")
  expect game.say("promises").contains("haven't promised")
  while game.is_night() { _ = game.say("sleep") }
  for line in ["try the peacock", "no"] { _ = game.say(line) }
  expect game.say("no").contains("you never promised me a thing")
}

test "a line that never said yes promises nothing, and can be taken back" {
  (line, reply) = each(
    ("let me guess another one", "Shall I tell you about the peacock?"),
    ("hold it, I never agreed to that", "Shall I tell you about the peacock?"),
    ("no hints? that's unfair", "that's honest"),
  )
  var game = after(["mango", "the mango was Bunty"])
  expect game.say(line).contains(reply)
  expect game.say("promises").contains("haven't promised")
  expect game.say("oops") == taken_back
  expect game.say("no hints").starts_with("“Good. He'll do the eyes.")
}

test "asked for tea and a promise, here you go is only tea, unless it follows a yes" {
  (line, promised) = each(("here you go", 0), ("Yes, here you go", 1))
  var game = after(["mango", "how are you?", "the mango was Bunty"])
  expect game.say(line).contains("like a heron")
  expect quotations(game.say("promises")).size == promised
}

test "talk about the house isn't a guess at the story in hand" {
  var game = after(["peacock"]), plain = copy game
  for man in ["Papa", "Bunty"] {
    expect game.screen("is that {man} downstairs?") == plain.screen("is {man} downstairs?")
  }

  expect game.say("was it Bunty who made you laugh?").contains("a tiny J.")
}

test "nor is talk about a man who's only pointed at in passing" {
  line = each(
    "Is it Nanaji snoring?",
    "I'm so glad it's Bunty you're marrying",
    "are you sure it's him you want?",
  )
  var game = after(["peacock", line])
  expect game.say("oops") == taken_back
}

test "a plain guess at the story in hand still finds its letter" {
  line = each("Was it Bunty?", "I think it was Bunty", "was it Bunty with the samosa?")
  var game = after(["peacock"])
  expect game.say(line).contains("a tiny J.")
}

test "a guess with a reason or a remark is heard as the bare guess is" {
  line = each(
    "The peacock was #, not Golu",
    "the peacock was #, his socks didn't match",
    "the peacock was #, I can tell",
    "the peacock was #, how sweet",
    "it wasn't Golu, it was #",
  )
  for (man, reply) in [("Bunty", "a tiny J."), ("Papa", "Papa? In the peacock? No!")] {
    var game = after(["peacock"]), plain = copy game
    (said, status) = game.screen(line.replace("#", man))
    expect said.contains(reply) and (said, status) == plain.screen("the peacock was {man}")
  }
}

test "a guess that's only a denial, is hedged or is taken back is still refused" {
  (line, refusal) = each(
    ("The peacock wasn't Papa", "I'm not telling you who it wasn't."),
    ("the peacock was Bunty, or Papa", "One picture and one man at a time."),
    ("the peacock was Bunty? no way", "I'm not telling you who it wasn't."),
  )
  var game = after(["peacock"])
  expect game.say(line).contains(refusal)
  expect game.say("the peacock was Bunty, not Papa").contains("a tiny J.")
}

test "a relative can be named after the man who it wasn't" {
  var game = after(["key"])
  expect game.say("it wasn't Papa, it was Golu").starts_with("She laughs. “Yes. Golu.")
}

test "until three letters are found, his name is heard as any other that fits them" {
  var right = Game(7), wrong = Game(7)
  expect right.screen("Rajat") == wrong.screen("Rajan")
  var game = after(["umbrella", "it was Bunty", "no", "peacock", "it was Bunty"])
  expect game.say("is it Rajan?").starts_with("“Was that meant to be a name? Find three letters")
  expect game.say("is it Rajat?").starts_with("“Was that meant to be a name? Find three letters")
  expect game.say("is his name Rajat?").starts_with("“Oh no. Find three letters first.")
}

test "before three letters, no reply tells a name that he could have from one that only fits" (
  seed: Int,
  name_at: u8,
  beside: Phrase,
  is_morning: Bool,
) {
  dealt = secret.deal(seed)
  var before = Game(seed)
  for found in 0..3 {
    // The stranger keeps the letters that are on show, and no other.
    for name in [dealt.name, secret.names[Int(name_at) % secret.names.size]] {
      stranger = name[..found] + "Q".repeat(secret.name_size - found)
      var scene = copy before
      while is_morning and scene.is_night() { _ = scene.say("sleep") }
      for frame in [
        "#",
        "is it #?",
        "is his name #?",
        "is his name # on your hands?",
        "{beside.text} #",
        "#, {beside.text}",
        "let me think, {beside.text} #",
      ] {
        var one = copy scene, other = copy scene
        for line in [frame, "oops", "yes"] {
          (reply, status) = one.screen(line.replace("#", name))
          (expected, expected_status) = other.screen(line.replace("#", stranger))

          // She may quote the line back.
          expect (reply, status) == (expected.replace(stranger, name), expected_status)
        }
      }
    }

    for line in [dealt.hiding_places[found].name, "it was Bunty"] { _ = before.say(line) }
  }
}
