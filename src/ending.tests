// These play whole games. On this night the mango hides a letter, and the bicycle doesn't.
import ./game { Game }
import ./page { one_line }
import ./playing { at_breakfast, game_after, play, say }

fn is_showing(game: Game, words: [Str]) -> Bool {
  game.status() is some(status) and words.any(word => status.contains(word))
}

// Makes this promise and no other, and meets the first few of her seven needs.
fn sit_up(promise: Str, needs_met: Int = 7) -> Game {
  var game = game_after([promise]), met = 0
  while not is_showing(game, ["breakfast"]) {
    if met < needs_met and is_showing(game, ["tea", "nose", "lemon", "hair", "hungry", "cold"]) {
      _ = say(edit game, "here you go")
      met += 1
    } else {
      _ = say(edit game, "wait")
    }
  }

  game
}

// Gives him these answers and then refuses. Returns the verdict on the first promise, and whether
// she shows the eleventh picture.
fn outcome(take game: Game, answers: Str) -> (Verdict, Bool) {
  var finale = play(edit game, answers.split(';').list())
  while game.status() is not none { finale = say(edit game, "no") }
  recital = finale.cut_text("beautiful fingers.").1 else panic("no recital")
  rest = recital.cut_text("’. ").1 else panic("no promise")
  said = Verdict.all.last_where(each_verdict => rest.starts_with(each_verdict.remark))
    else panic("no verdict")
  (said, finale.contains("an eleventh picture"))
}

// The answers, and the verdicts on a promise not to help him and on one to help him.
const breakfasts: List<(Text, Verdict, Verdict)> = [
  ("no", :kept, :broken),
  ("the bicycle", :kept, :broken),
  ("not the mango", :kept, :broken),
  ("I've lost a sandal", :kept, :broken),
  ("may I?", :kept, :broken),
  ("may I?; the bicycle", :kept, :broken),
  ("I had a fever", :kept_technically, :kept),
  ("may I?; I had a fever", :kept_technically, :kept),
  ("I had a fever; the mango", :kept_technically, :kept),
  ("the mango", :broken, :kept),
  ("not the bicycle", :broken, :kept),
  ("no; no; the mango", :broken, :kept),
  ("the mango; may I?", :broken, :kept),
  ("may I?; the mango", :let_off, :kept),
  ("may I?; not the bicycle", :let_off, :kept),
]

test "she gives a verdict on each promise" {
  var game =
    at_breakfast(["I'll stay awake", "I'll help him", "I won't tell him", "I'll write"], seed: 1)
  expect play(edit game, ["no", "no", "I won't tell you"]).contains(one_line("""
    At 12:00 you said ‘I'll stay awake’. Broken.
    At 12:05 you said ‘I'll help him’. Broken.
    At 12:10 you said ‘I won't tell him’. Kept.
    At 12:15 you said ‘I'll write’. I'm holding you to that.
    At 7:00 you said ‘I won't tell you’.
    """))
}

test "a promise that the last hint breaks is quoted then, and again in her recital" {
  var game = at_breakfast(["I won't help him"], seed: 1)
  finale = play(edit game, ["no", "no", secret.deal(1).hiding_places[0].name])
  expect finale.contains("‘I won't help him’. I was there.")
  expect finale.contains("‘I won't help him’. Broken.")
}

test "each way of answering him gets its verdict, and a broken promise loses the picture" {
  (loyal, helpful) = (sit_up("I won't help him"), sit_up("I'll help him"))
  for (answers, on_no_hints, on_help) in breakfasts {
    expect outcome(copy loyal, answers) == (on_no_hints, on_no_hints != :broken)
    expect outcome(copy helpful, answers) == (on_help, on_help != :broken)
  }
}

test "no answer to him changes the verdict on any other promise" {
  (promise, expected) = each(
    ("I'll stay awake", Verdict.kept),
    ("I'll visit", Verdict.outstanding),
    ("I'll write", Verdict.outstanding),
  )
  game = sit_up(promise)
  for (answers, _, _) in breakfasts { expect outcome(copy game, answers) == (expected, true) }
}

test "her leave and the picture need three more kindnesses than letdowns" {
  needs_met = each(0..=7)
  game = sit_up("I won't help him", needs_met)
  is_enough = needs_met - (7 - needs_met) >= 3
  expect outcome(copy game, "no") == (:kept, is_enough)
  expect outcome(game, "may I?; the mango")
    == if is_enough { (:let_off, true) } else { (:broken, false) }
}

test "two more kindnesses than letdowns aren't enough, and comforting her makes a third" {
  (at_her_tears, is_enough) = each(("notes", false), ("don't cry", true))
  var game = game_after(["I'll write", "wait", "tea", "wait", "wait", "nose"])
  _ = play(edit game, ["wait", "wait", "wait", "lemon", "wait", at_her_tears])
  while not is_showing(game, ["hair"]) { _ = say(edit game, "wait") }
  _ = play(edit game, ["hair", "sleep", "sleep"])
  expect outcome(game, "no") == (:outstanding, is_enough)
}

test "help that came before a promise doesn't break it, but counts toward its verdict" {
  (promise, expected) =
    each(("I'll help him", Verdict.kept), ("I won't help him", Verdict.kept_technically))
  expect outcome(sit_up("notes"), "the mango; {promise}") == (expected, true)
}

test "why not try the mango is a hint to try it" {
  expect outcome(sit_up("I'll help him"), "why not try the mango?") == (:kept, true)
  expect outcome(sit_up("I won't help him"), "why don't you try the bicycle?") == (:kept, true)
}

test "a promise isn't held against me as its opposite" {
  expect outcome(sit_up("I'll help him, he'll never find it alone"), "the mango") == (:kept, true)
  expect outcome(sit_up("I'll put in a word with Ma"), "the mango") == (:outstanding, true)
  var game = game_after(["I won't stay awake", "sleep", "sleep", "sleep"])
  expect outcome(game, "no") == (:outstanding, false)
}

test "a hint breaks my promise to her request, and the one that I've just made to him" {
  var game =
    game_after(["mango", "it was Bunty", "I promise, don't worry", "sleep", "sleep", "sleep"])
  expect outcome(game, "the mango").0 == :broken
  expect outcome(sit_up("notes"), "I won't tell you; the mango") == (:broken, false)
}

test "a hint doesn't break my promise to keep her secret" {
  promise = each(
    "I won't tell Bunty you cried",
    "I promise I won't tell him you let the kite go",
    "I promise I won't tell Ma a word",
  )
  expect outcome(sit_up(promise), "peacock") == (:outstanding, true)
}

test "of three promises not to tell, a hint breaks the one about the letters" {
  var game = game_after([
    "I promise I won't tell Ma a word",
    "I promise I won't tell him you let the kite go",
    "I won't tell him where the letters are",
  ])
  _ = play(edit game, ["sleep", "sleep", "sleep", "peacock"])
  expect say(edit game, "promises").ends_with(
    "At 12:00 you said ‘I promise I won't tell Ma a word’. "
      + "At 12:05 you said ‘I promise I won't tell him you let the kite go’. "
      + "At 12:10 you said ‘I won't tell him where the letters are’. Broken."
  )
}

test "a sly hint keeps my promise technically, even if I go on to name the same picture" {
  var game = at_breakfast(["I won't help him"])
  expect say(edit game, "help").starts_with("He wants a hint, and she's listening.")
  expect say(edit game, "Rajat").starts_with("Meher yawns enormously.")
  expect say(edit game, "ok") == "“Bless you,” he breathes. “Well? Which picture?”"
  expect say(edit game, "kite, moon")
    == "“Slower,” he pleads. “One at a time. I've had no sleep either.”"
  expect say(edit game, "pass the samosa")
    .contains("his eyes slide to the peacock. “J!” he shouts.")
  expect say(edit game, "the peacock").starts_with("“I've got that one,” he says piteously.")
  finale = say(edit game, "not the mango")
  expect finale.contains("presses your foot under the table. Thanks to you he has 1 letter,")
  expect finale.contains("At 12:00 you said ‘I won't help him’. Kept. Technically.")
}

test "good company is let off with her leave, and she keeps my kind word" {
  var game = game_after(["I won't help him", "wait", "hold her tea", "wait", "wait"])
  _ = play(edit game, ["scratch her nose", "wait", "wait", "wait", "dab the lemon", "wait"])
  _ = play(edit game, ["don't cry", "wait", "pin her hair", "sleep", "sleep"])
  expect say(edit game, "may I tell him?").ends_with("“Go on, then. I'm about to go deaf.”")
  expect say(edit game, "try the mango").contains("Meher studies the parrots, and hears nothing.")
  expect play(edit game, ["no", "no"]).contains(one_line("""
    At 12:00 you said ‘I won't help him’. I let you off that one.
    “And another thing. At 2:40 you said ‘don't cry’. I'm keeping that too.”
    “Not one letter did you find. You and he will get on beautifully.” She pushes back her sleeve.
    """))
}

test "she thanks me for asking about the little things, even when I've broken my word" {
  var game = game_after(["I'll help him", "bicycle", "the post office", "the sandal"], seed: 6)
  _ = play(edit game, ["hold her tea", "the guava man", "kite", "the string", "the dance"])
  _ = play(edit game, ["the nine years", "peacock", "the samosa", "scratch her nose"])
  _ = play(edit game, ["the newspaper", "the crying", "train", "the suitcase"])
  expect play(edit game, ["sleep", "sleep", "sleep", "no", "no", "no"]).contains(one_line("""
    At 12:00 you said ‘I'll help him’. Broken.
    “Not one letter did you find. You and he will get on beautifully.”
    “And thank you for asking about the little things. That's where I keep it all.”
    “You were a shocking nurse, and I'd have nobody else,” she says.
    """))
}
