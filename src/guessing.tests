// Guessing who is in a story. How a guess may be worded is tested with the code that reads it.
import ./playing { game_after, play, say, screen, taken_back }
import ./secret as secrets

// --- Right and wrong guesses ---

fn Night.family_stories(self) -> List<Motif> {
  Motif.all.filter(motif => @puzzle.secret.star(motif) != :groom)
}

test "each right guess shows its own letter, until they spell the name" (seed: Int) {
  var night = new_night(seed)
  secret = secrets.deal(seed)
  for at, motif in secret.hiding_places {
    expect night.puzzle.letters_found() == at
    expect night.accuse(motif).contains("a tiny {Char(secret.name[at])}.")
  }

  expect night.puzzle.spelling().replace(" ", "") == secret.name
}

test "naming the right relative gets his story, and no letter" {
  var night = new_night()
  motif = night.family_stories()[0]
  expect night.accuse(motif, motif.relative).contains("There's no letter")
  expect night.accuse(motif).contains("We've done that one")
  expect night.puzzle.letters_found() == 0 and night.puzzle.wrong_guesses.is_empty()
}

test "a wrong guess stops her hearing even a right one, for longer each time" {
  var night = new_night()
  (right, wrong) = (night.puzzle.secret.hiding_places[0], night.family_stories())
  expect night.accuse(wrong[0]).contains("no more guessing until 12:35")
  expect night.accuse(right).contains("I said no more guessing")
  expect night.puzzle.letters_found() == 0
  expect night.accuse(wrong[1]).contains("no more guessing until 1:20")
  _ = night.say("sleep")
  expect night.accuse(right).contains("a tiny")
}

test "she won't take a guess at a story that she hasn't told" {
  var night = new_night()
  expect night.say("{each(Motif.all).name} is Bunty").contains("haven't even heard")
  expect night.puzzle.spelling() == "_ _ _ _ _" and night.now == 0
}

test "a guess needs a story, a wrong one isn't taken twice, and the notes keep it" {
  var game = game_after([])
  expect say(edit game, "was it Bunty?") == "“In which one? Say the picture. I can't point.”"
  expect play(edit game, ["bicycle", "it was Bunty"]).ends_with("no more guessing until 12:35.”")
  expect play(edit game, ["wait", "hold her tea", "it was Bunty"])
    == "“It wasn't Bunty the last time you asked, either.”"
  expect say(edit game, "it was Papa").starts_with("“Papa? In the bicycle? No! Twenty years")
  expect say(edit game, "it was Golu")
    == "“I said no more guessing until 1:25. Ask me something instead.”"
  expect say(edit game, "notes").contains("bicycle inky cuff, not Bunty, not Papa kite")
}

// --- Lines that are heard as a guess ---

test "a plain guess at the story in hand still finds its letter" {
  line = each("Was it Bunty?", "I think it was Bunty", "was it Bunty with the samosa?")
  var game = game_after(["peacock"])
  expect say(edit game, line).contains("a tiny J.")
}

test "the fool and the idiot can be caught" {
  var night = night_after(["bicycle"], seed: 6)
  expect night.say("the fool was Bunty").contains("a tiny N. “That's the first letter.”")
  _ = night.say("key")
  expect night.say("the idiot was Bunty").contains("a tiny N. “That's the last letter.”")
}

test "the groom can be caught by that title" {
  var night = night_after(["mango"])
  expect night.say("is the mango about the groom?").contains("a tiny T.")
}

test "a guess counts when I tell her not to deny it, and not when I doubt it" {
  (line, letters) = each(("the mango was Bunty, don't deny it", 1), ("I doubt it was Bunty", 0))
  var night = night_after(["mango", line])
  expect night.puzzle.letters_found() == letters
}

test "a guess with a reason or a remark is heard as the bare guess is" {
  line = each(
    "The peacock was #, not Golu",
    "the peacock was #, his socks didn't match",
    "the peacock was #, I can tell",
    "the peacock was #, how sweet",
    "it wasn't Golu, it was #",
  )
  for (man, reply) in [("Bunty", "a tiny J."), ("Papa", "Papa? In the peacock? No!")] {
    var game = game_after(["peacock"]), plain = copy game
    (said, status) = screen(edit game, line.replace("#", man))
    expect said.contains(reply) and (said, status) == screen(edit plain, "the peacock was {man}")
  }
}

test "a relative can be named after the man who it wasn't" {
  var game = game_after(["key"])
  expect say(edit game, "it wasn't Papa, it was Golu").starts_with("She laughs. “Yes. Golu.")
}

// --- Lines that are refused, or are only talk ---

test "a guess that's only a denial, is hedged or is taken back is still refused" {
  (line, refusal) = each(
    ("The peacock wasn't Papa", "I'm not telling you who it wasn't."),
    ("the peacock was Bunty, or Papa", "One picture and one man at a time."),
    ("the peacock was Bunty? no way", "I'm not telling you who it wasn't."),
  )
  var game = game_after(["peacock"])
  expect say(edit game, line).contains(refusal)
  expect say(edit game, "the peacock was Bunty, not Papa").contains("a tiny J.")
}

test "calling Bunty a bandit uncovers no letter" {
  var night = night_after(["mango", "Bunty is a bandit"])
  expect night.puzzle.letters_found() == 0
}

test "talk about a man isn't a guess at the story in hand" {
  var night = night_after(["mango", each("I guess Bunty is asleep", "is it Papa's birthday?")])

  expect night.puzzle.letters_found() == 0 and night.puzzle.wrong_guesses.is_empty()
}

test "talk about the house isn't a guess at the story in hand" {
  var game = game_after(["peacock"]), plain = copy game
  for man in ["Papa", "Bunty"] {
    expect screen(edit game, "is that {man} downstairs?")
      == screen(edit plain, "is {man} downstairs?")
  }

  expect say(edit game, "was it Bunty who made you laugh?").contains("a tiny J.")
}

test "nor is talk about a man who's only pointed at in passing" {
  line = each(
    "Is it Nanaji snoring?",
    "I'm so glad it's Bunty you're marrying",
    "are you sure it's him you want?",
  )
  var game = game_after(["peacock", line])
  expect say(edit game, "oops") == taken_back
}

// --- The men and their habits ---

test "the notes hold just what she has said" {
  var night = new_night()
  secret = secrets.deal(1)
  _ = night.play(["bunty", "more", "kite"])
  shown = night.say("notes")
  (pocket, fluster) = (secret.habit(:groom, :pocket), secret.habit(:groom, :fluster))
  expect shown.contains("Bunty {pocket.label}, {fluster.label}, ? Golu ? Papa ? Nanaji ?")
  expect shown.contains("bicycle (ask her) kite {secret.clue(:kite, :pale).label} umbrella")
}

test "when she's giddy she tells all of Bunty's habits at once" {
  night = night_after(["you look beautiful", "bunty"], seed: 1)
  expect not night.puzzle.has_more_habits(:groom)
}

test "a habit is traced only to the men whose habits she has told" {
  var night = new_night()
  habit = night.puzzle.secret.habit(:father, :pocket)
  expect night.say(habit.label).contains("Noticed that, did you?")
  _ = night.say("papa")
  expect night.say(habit.label).contains("That sounds like Papa. From what")
}

test "her mood decides how much of Bunty she tells, and a habit is traced to all who have it" {
  var game = game_after([])
  expect say(edit game, "who carries chalk?").starts_with("“Noticed that, did you?")
  expect say(edit game, "Bunty").ends_with("on a wall. And there's more, if you ask.”")
  expect play(edit game, ["you idiot", "Bunty"])
    == "“I don't feel like discussing him. You might try being nice to me first.”"
  expect play(edit game, ["what's Golu like?", "who carries chalk?"])
    == "“That sounds like Bunty, or Golu. From what I've told you so far, anyway.”"
  expect play(edit game, ["hold her tea", "you look lovely", "Bunty"])
    .starts_with("“What else about Bunty? Oh, yes. When he's rattled he hums,")
  expect say(edit game, "Bunty") == "“I've told you. Bunty: chalk, hums, inky cuff. Keep up.”"
  expect say(edit game, "notes")
    .contains("Bunty chalk, hums, inky cuff Golu chalk, tugs his ear, inky cuff Papa ? Nanaji ?")
}
