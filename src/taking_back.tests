// Taking a line back.
import ./game { Game, forget_last_line }
import ./playing {
  Line, game_after, is_night, not_taken_back, play, quotations, repeat_until_breakfast, say, screen,
  taken_back,
}

// --- What can be taken back ---

test "oops takes back a slip, and her mood with it" {
  var game = game_after(["what's the bicycle?", "what an idiot"])
  expect say(edit game, each("oops", "undo", "OOPS", "Undo!", " ...oops?! ", "‘oops’"))
    == taken_back
  expect game.status() == "[ 12:10 am | pale orange | _ _ _ _ _ ]"
  expect say(edit game, "what happened to the sandal?")
    .starts_with("“It was red, with a little gold")
}

test "oops reaches past help and glances, to take back a sleep" {
  var game = game_after(["mango", "sleep", "help", each("hands", "notes", "things", "promises")])
  expect say(edit game, "Undo!") == taken_back
  expect game.status() == "[ 12:10 am | pale orange | _ _ _ _ _ ]"
  expect say(edit game, "mango").starts_with("“Both sides.")
}

test "oops goes back one line, with the notes, the things and the story in hand" {
  var game = Game(6)
  expect say(edit game, "oops") == not_taken_back
  _ = play(edit game, ["train", "key", "notes", "things"])
  expect say(edit game, "oops") == taken_back
  expect say(edit game, "undo") == not_taken_back
  expect say(edit game, "notes").contains("train apologises to things key (ask her)")
  expect say(edit game, "things").ends_with("about: train the suitcase, the footbridge, the job")
  _ = say(edit game, "was it Bunty?")
  expect game.status() == "[ 12:15 am | pale orange | _ _ _ I _ | giddy ]"
}

test "her question is open again once a no, or a line that she couldn't follow, is taken back" {
  var game = game_after(["bicycle", "kite", "no"])
  expect say(edit game, "oops") == taken_back
  expect say(edit game, "oops") == not_taken_back
  expect game.status() == "[ 12:20 am | pale orange | _ _ _ _ _ | wants tea ]"
  expect say(edit game, "gladly").ends_with("“Shall I tell you about the peacock?”")
  expect say(edit game, "OOPS") == taken_back
  expect say(edit game, "yes").starts_with("You hold the cup")
}

test "she doesn't quote a line that was taken back, and oops with another word is only talk" {
  var game =
    game_after(["you are a silly goose", "oops", "what's the bicycle?", "wait", "hold her tea"])
  expect quotations(say(edit game, "the sandal")) == ["what's the bicycle?"]
  _ = say(edit game, "wait")
  expect say(edit game, "oops, sorry").starts_with("“What for?")
  expect say(edit game, each("undo that", "oops oops", "whoops")).starts_with("“Mm?”")
  expect game.status() == "[ 1:05 am | pale orange | _ _ _ _ _ | giddy ]"
}

test "oops is a command at night, and not at breakfast" {
  var game = game_after(["sleep", "sleep"])
  expect say(edit game, "help").ends_with("or a lot oops - take back your last line quit")
  expect say(edit game, "oops") == taken_back
  expect game.status() == "[ 2:00 am | rust red | _ _ _ _ _ | prickly ]"
  _ = say(edit game, "fish")
  expect say(edit game, "sleep").contains("You snore in a foreign accent now.")
  expect say(edit game, "sleep").contains("BREAKFAST")
  expect say(edit game, "oops").starts_with("Meher yawns enormously.")
  expect not say(edit game, "help").contains("oops")
}

// How final the last of these lines is. The mango is Bunty's, and the bicycle is Golu's.
fn finality_of_last(lines: [Str]) -> Finality {
  var night = night_after(lines[..lines.size - 1])
  night.finality_of_saying(lines[lines.size - 1])
}

test "a glance is one however it's worded, and any other free line can be taken back" {
  expect finality_of_last([each("hands", "show me your hands", "notes", "things", "promises")])
    == :glance
  expect finality_of_last([each("", "xyzzy", "who was he?", "what's his name?")]) == :retractable
}

// --- Guesses ---

test "a guess that she answers is binding, right or wrong" {
  expect finality_of_last([each("mango", "bicycle"), each("was it Bunty?", "it was Golu")])
    == :binding
}

test "a guess that she refuses isn't binding" {
  lines = each(
    "was it Bunty?",
    "the kite was Bunty",
    "his name is Rajat",
    "mango; the mango wasn't Papa",
    "mango; the mango was Papa or Bunty",
    "mango; it was Bunty; it was Bunty",
    "mango; it was Papa; it was Bunty",
    "mango; it was Papa; wait; it was Papa",
  )
  expect finality_of_last(lines.split_text("; ")) == :retractable
}

test "a refused guess can be taken back, but not a wrong one" {
  var game = game_after(["the kite was Bunty"])
  expect say(edit game, "oops") == taken_back
  _ = play(edit game, ["bicycle", "the bicycle was Bunty", "notes"])
  expect say(edit game, "oops") == not_taken_back
  expect say(edit game, "the bicycle was Golu").starts_with("“I said no more guessing until 12:35.")
  expect say(edit game, "oops") == taken_back
  expect game.status() == "[ 12:15 am | pale orange | _ _ _ _ _ | prickly ]"
}

test "a right guess stands, and a story that's taken back is heard afresh" {
  var game = game_after(["bicycle", "the bicycle was Golu"])
  expect say(edit game, "oops") == not_taken_back
  story = say(edit game, "kite")
  expect say(edit game, "oops") == taken_back
  expect game.status() == "[ 12:15 am | pale orange | _ _ _ _ _ | homesick ]"
  expect say(edit game, "kite") == story
}

test "a try at his name is binding once three letters are found" {
  found = each(0..=5)
  var night = new_night(7)
  for motif in copy night.puzzle.secret.hiding_places[..found] {
    _ = night.play([motif.name, "it was Bunty"])
  }

  finality = night.finality_of_saying(each("Rajat", "is his name Sunil?"))
  expect finality == if found >= 3 { :binding } else { :retractable }
}

// The night once these pictures have given up their letters. His name is Rajat.
fn with_letters_from(pictures: [Str]) -> Game {
  game_after(pictures.flat_map(picture => [picture, "it was Bunty"]))
}

test "a try at his name can be taken back if it came too soon, and not once she has answered it" {
  (name, answer) = each(("Rajat", "glowing like a stove"), ("is his name Sunil?", "Who's he?"))
  var early = with_letters_from(["mango", "kite"])
  expect say(edit early, name).contains("Find three letters first")
  expect say(edit early, "oops") == taken_back

  var game = with_letters_from(["mango", "kite", "peacock"])
  expect say(edit game, name).contains(answer)
  _ = say(edit game, "notes")
  expect say(edit game, "oops") == not_taken_back
  expect (game.status() else "").starts_with("[ 12:50 am | pale orange | _ _ J A T")
}

test "a stray word that fits his letters is free, and can be taken back" {
  var game = with_letters_from(["mango", "kite", "peacock"][..each(2, 3)])
  before = copy game
  expect say(edit game, "hojat").starts_with("“Was that meant to be a name?")
  expect game.status() == before.status()
  expect say(edit game, "oops") == taken_back
  expect_same_game(game, before, [:one(:yes)])
}

// --- Promises ---

test "a promise is binding, and so is a yes to her request, even with a glance in it" {
  expect finality_of_last([each("I promise", "I'll write", "I won't help him")]) == :binding
  expect finality_of_last(["mango", "it was Bunty", each("yes", "ok, show me your hands")])
    == :binding
  expect finality_of_last(["mango", "it was Bunty", "I can't promise"]) == :retractable
}

test "a promise can't be taken back" {
  promise = each("yes", "I promise", "I'll write", "ok, show me your hands")
  var game = game_after(["mango", "it was Bunty", promise])
  expect say(edit game, "oops") == not_taken_back
  expect quotations(say(edit game, "promises")) == [promise]
}

test "a refusal to promise can be taken back, and her request is then open again" {
  var game = game_after(["mango", "it was Bunty", "oops", "no", "oops", "yes"])
  expect say(edit game, "promises")
    .ends_with("At 12:15 I asked you not to help him, and you said ‘yes’.")
}

test "taking back a sleep mends the promise that it broke" {
  var game = game_after(["I'll stay awake", "sleep", "oops"])
  repeat_until_breakfast(edit game, "wait")
  expect play(edit game, ["no", "no", "no"]).contains("‘I'll stay awake’. Kept")
}

test "a yes to staying awake outlasts a sleep that's taken back, and is no longer broken" {
  lines = """
    kite, mango, what about the, more, I am a gazebo, bunty, was him, papa, I am a gazebo, wait, ,
    more, I am a gazebo, yes, sleep
    """
  var game = game_after(lines.split_text(","), 0)
  recital = "She has them by heart. At 1:35 I asked you to stay awake, and you said ‘yes’."
  expect say(edit game, "promises") == "{recital} Broken."
  expect say(edit game, "oops") == taken_back
  expect say(edit game, "promises") == recital
}

// --- As if it had never been typed ---

test "a bookmark brings back the night, with what she had noted, quoted and held against me" {
  var night = night_after(["I'll stay awake", "you look lovely"], seed: 1)
  (before, bookmark) = (copy night, night.bookmark())
  _ = night.play(["I am a gazebo", "kite", "tea"])
  expect ["wait"; 5].any(line => night.say(line).contains("you said ‘"))
  _ = night.say("sleep")
  expect night.memory.is_broken(0)
  expect night.as_at(bookmark) == before
}

// Plays both games to the end.
fn expect_same_game(take one: Game, take other: Game, lines: [Line]) {
  expect one.status() == other.status()
  for line in lines {
    expect screen(edit one, line.text()) == screen(edit other, line.text())
  }

  while one.status() is not none {
    filler = if is_night(one) { "wait" } else { "no" }
    expect screen(edit one, filler) == screen(edit other, filler)
  }
}

test "any game goes on as if a line that's taken back, or an oops that's refused, was never typed" (
  seed: Int,
  earlier: List<Line>,
  slip: Line,
  later: List<Line>,
) {
  var game = Game(seed), before_last_line = Game(seed)
  for line in earlier + [slip] {
    before = copy game
    reply = say(edit game, line.text())
    if not is_night(game) {
      game = before
      break
    }

    var glancing = copy before
    is_glance = ["help", "hands", "notes", "things", "promises"].any(
      word => say(edit glancing, word) == reply
    )
    if not is_glance { before_last_line = before }
  }

  without_oops = copy game
  if say(edit game, "oops") == not_taken_back { return expect_same_game(game, without_oops, later) }

  // The one difference is that oops can't go back any further, until I've said something else.
  expect say(edit game, "oops") == not_taken_back
  forget_last_line(edit before_last_line)
  expect_same_game(game, before_last_line, later)
}

// What the notes say of the guesses that she has answered.
fn Game.verdicts(edit self) -> List<Int> {
  noted = say(edit self, "notes")
  Man.all.map(man => noted.count(man.called))
}

// Whether a promise is broken is left out, since a sleep can be taken back.
fn Game.promises_made(edit self) -> Text { say(edit self, "promises").replace(" Broken.", "") }

test "in any game, oops leaves every verdict on a guess and every promise" (
  seed: Int,
  lines: List<Line>,
) {
  var game = game_after(["kite", "mango"], seed)
  for line in lines {
    _ = say(edit game, line.text())
    if not is_night(game) { return }
    var undone = copy game
    _ = say(edit undone, "oops")
    expect undone.verdicts() == game.verdicts() and undone.promises_made() == game.promises_made()
  }
}
