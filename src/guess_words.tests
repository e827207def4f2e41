// Which lines are guesses. guessing.tests has what she does with one.
import ./intent { read }
import ./stories

// --- A man and a story ---

test "a guess names a man and a story" {
  line = each("the kite was Bunty", "kite groom", "Is the kite him?", "did Bunty cut your string?")
  expect read(line) == :guess(:kite, :groom)
  expect read("I think your dad is in the moon") == :guess(:moon, :father)
}

test "a question, a doubt or a list isn't taken for a guess" {
  expect read("why did you let him cut the kite?") == :ask(:motif(:kite))
  expect read("was Papa cross about the sandal?") == :ask(:motif(:bicycle))
  expect read("did it annoy Papa?") == :ask(:man(:father))
  expect read("does Bunty like mangoes?") == :ask(:motif(:mango))
  expect read(each("Bunty", "is Bunty nice?", "tell me about him")) == :ask(:man(:groom))
  expect read(each("the kite isn't Bunty", "it wasn't him", "that can't be Papa")) == :doubt
  expect read(each("kite and mango are Bunty", "was it Papa or Golu?")) == :guess_several
}

// These have a "not" or a "never" in them, but deny nothing.
table Aside | text: Str {
  worry     | "don't worry"
  cry       | "don't cry"
  silly     | "don't be silly"
  deny      | "don't deny it"
  lie       | "don't lie"
  mind      | "never mind"
  tag       | "isn't it?"
  past_tag  | "wasn't he?"
}

test "an aside changes no guess, and no doubt" (motif: Motif, man: Man, aside: Aside) {
  (picture, him) = (motif.name, man.called)
  doubts: List<Text> = [
    "the {picture} wasn't {him}",
    "the {picture} couldnt be {him}",
    "I doubt the {picture} was {him}",
    "no way the {picture} was {him}",
  ]
  for line in doubts + ["the {picture} was {him}"] {
    expected = if doubts.has(line) { Intent.doubt } else { :guess(motif, man) }
    expect read(line) == expected
    expect read("{line}, {aside.text}") == expected
  }
}

// --- Other words for the story and the man ---

// What she calls the man, taken from her own summary of the story.
fn called_in(motif: Motif) -> Text {
  recap = stories.story(motif).recap.lower_ascii()
  word = [
    "hero", "bandit", "fool", "show-off", "genius", "slowcoach", "idiot", "expert", "astronomer",
    "nincompoop",
  ][Int(motif)]
  expect recap.contains("the {word}")
  word
}

test "whatever she calls the man stands for his story in a guess, just as its picture does" {
  motif = each(Motif.all)
  for frame in [
    "the $ was #", "was the $ #?", "# is the $", "I think the $ is #", "the $ wasn't #",
  ] {
    for man in Man.all {
      line = frame.replace("#", man.called)
      expect read(line.replace("$", called_in(motif))) == read(line.replace("$", motif.name))
    }
  }

  expect read("the {called_in(motif)} was Bunty") == :guess(motif, :groom)
  expect read(each("Bunty is a $", "Bunty is such an $").replace("$", called_in(motif)))
    is not :guess(_, _)
}

test "an idiot or a fool is still only that outside a guess" {
  expect read(each("you idiot", "Bunty is an idiot", "the idiot")) == :remark(:teasing)
  expect read("the idiot who ran over your sandal was Bunty") == :guess(:bicycle, :groom)
  expect read("the fool on the roof was Bunty") == :guess(:key, :groom)
}

test "two men from her stories are two guesses" {
  line = each(
    "the fool and the bandit were Bunty",
    "the fool or the idiot was Bunty",
    "the fool was Bunty, and so was the cricket",
  )
  expect read(line) == :guess_several
}

table ways_to_name(man: Man) -> List<Str> {
  :groom       => ["the groom", "the bridegroom", "your fiancé", "her husband", "your man", "Jijaji"]
  :brother     => ["your brother", "the brother", "her brother"]
  :father      => ["your father", "your dad", "her daddy", "Dad"]
  :grandfather => ["your grandfather", "the grandpa", "her granddad", "Nana"]
}

// A guess has a title in it, and some of these on either side.
table Piece | text: Str = name {
  was
  did
  it_was    | "it was"
  is_it     | "is it"
  about
  denial    | "not"
  mango     | "the mango"
  fool      | "the fool"
  sandal    | "your sandal"
}

type Pieces = List<Piece> where it.size <= 4

fn expect_same_guess(frame: Str) {
  for man in Man.all {
    usual = guess_in(Sentence(frame.replace("#", man.called)))
    for title in ways_to_name(man) {
      expect guess_in(Sentence(frame.replace("#", title))) == usual
    }
  }
}

test "a guess is the same whichever title it uses" (before: Pieces, after: Pieces) {
  expect_same_guess("is the mango about #?")
  expect_same_guess(
    (before.map(piece => piece.text) + ["#"] + after.map(piece => piece.text)).join(" ")
  )
}

// --- A guess that names no story ---

test "a guess may leave the story understood" {
  line = each("it was him", "Was that Bunty?", "that's the groom!", "it was Bunty, wasn't it?")
  expect read(line) == :guess(none, :groom)
}

test "pointing at a man is a guess, but not pointing at something of his" (man: Man) {
  for opening in ["it was", "is it", "that's", "I guess", "sounds like", "it must be"] {
    for ending in ["", "?", "'s", "'s story", " again", " who did it", ", isn't it?", " isn't it"] {
      expect read("{opening} {man.called}{ending}") == :guess(none, man)
    }

    for ending in ["'s birthday", "'s big day too", " is asleep"] {
      expect read("{opening} {man.called}{ending}") is not :guess(_, _)
    }
  }
}

// Ways to point at a man. `#` stands for him.
const pointers: [Str] = [
  "is that #", "is it #", "was that #", "was it #", "it's #", "that's #", "I think it was #",
  "it must be #", "sounds like #",
]

// None of these is about a story.
table Elsewhere | text: Str {
  downstairs    | " downstairs"
  snoring       | " snoring"
  door          | " at the door"
  chairs        | " with the chairs"
  marrying      | " you're marrying"
  wanting       | " you want"
  calling       | " who's calling"
  habitually    | " who keeps coughing"
  chosen        | " that you love"
  singer        | " who was singing downstairs"
  pause         | ", downstairs"
}

fn is_guess(meaning: Intent) -> Bool { meaning is :guess(_, _) | :guess_several | :doubt }

test "a line that names no story is no guess if it goes on about something else" (
  man: Man,
  elsewhere: Elsewhere,
) {
  for pointer in pointers {
    for name in [man.called, "him", ways_to_name(man)[0]] {
      for mark in ["", "?"] {
        line = pointer.replace("#", name) + elsewhere.text + mark
        expect (line, is_guess(read(line))) == (line, false)
      }
    }
  }
}

test "nor is it one after other words, however plainly it points" (man: Man) {
  for frame in [
    "I'm so glad it's #",
    "are you sure it's #?",
    "I hope that's #",
    "thank goodness it was #",
    "are you nervous because it's #?",
    "is that #? I heard a noise",
    "was that #? Someone coughed",
    "who's that? Is it #?",
    "that's #, I can hear him",
  ] {
    line = frame.replace("#", man.called)
    expect (line, is_guess(read(line))) == (line, false)
  }
}

test "a word that she doesn't know never leaves a guess with no story" (word: Text, man: Man) {
  for pointer in pointers {
    pointed = pointer.replace("#", man.called)
    stray = "zq{Sentence(word).words.join("")}"
    for line in ["{pointed} {stray}?", "{stray} {pointed}?"] {
      expect (line, is_guess(read(line))) == (line, false)
    }
  }
}

test "a line that only says who it was is a guess at the story in hand" (man: Man) {
  for pointer in pointers {
    for lead in ["", "ok so ", "Aha! ", "I'm pretty sure ", "I bet ", "let me guess, "] {
      for ending in [
        "",
        "?",
        " then",
        ", right?",
        " for sure",
        " in this one",
        " who made you laugh?",
        " that saved you",
        "! I knew it",
        ", you lucky thing",
      ] {
        line = lead + pointer.replace("#", man.called) + ending
        expect (line, read(line)) == (line, :guess(none, man))
      }
    }
  }

  for frame in [
    "it was... #!",
    "I wonder if it was #",
    "was it # with the inky cuff?",
    "# was in it",
    "it was #, you're blushing",
  ] {
    line = frame.replace("#", man.called)
    expect (line, read(line)) == (line, :guess(none, man))
  }
}

// --- What's beside a guess ---

// What I might add to a guess. `%` stands for another man.
table Reason | text: Str {
  contrast   | "not %"
  ruled_out  | "it can't have been %"
  his_habit  | "% doesn't hum"
  other_way  | "% has dog biscuits"
  socks      | "his socks didn't match"
  chalk      | "that's why he had chalk"
  sure       | "I can tell"
  sweet      | "how sweet"
  fond       | "what a lovely man"
  alone      | "I don't doubt it"
}

// Ways to say who it was. `$` stands for the picture, and `#` for the man.
const verdicts: [Str] = [
  "the $ was #",
  "I think the $ is #",
  "was the $ #?",
  "# was in the $",
  "it was # in the $",
  "$ #",
  "the man who made you laugh in the $ must be #",
]

fn other_than(man: Man) -> Man {
  if man == :father { :brother } else { :father }
}

test "a reason or a remark changes no guess" (
  motif: Motif,
  man: Man,
  first: Reason,
  second: Reason,
) {
  for verdict in verdicts + ["it was #", "it's #", "was it #?"] {
    expected = Intent.guess(if verdict.contains("$") { motif } else { none }, man)
    for frame in [
      "{verdict}, {first.text}",
      "{verdict} because {first.text}",
      "{first.text}, so {verdict}",
      "{first.text}. {verdict}! {second.text}",
    ] {
      line =
        frame.replace("$", motif.name).replace("#", man.called).replace("%", other_than(man).called)
      expect (line, read(line)) == (line, expected)
    }
  }
}

expect read("it's Bunty, Papa doesn't hum") == :guess(none, :groom)

test "a guess keeps its story, however the rest of the line is put" (motif: Motif, man: Man) {
  for frame in [
    "the $ wasn't %, it was #",
    "the $ was # not %",
    "the $ was # and not %",
    "the $ was # and his socks didn't match",
    "the $ wasn't % so it must be #",
    "I can tell the $ was #",
    "the $ was # how sweet",
    "the $ was #, why didn't you tell me?",
    "the $ was #, nobody else would",
    "the $ was #, if I'm not mistaken",
    "the $ was #, and I like him",
    "it was # because he was in the $",
  ] {
    line =
      frame.replace("$", motif.name).replace("#", man.called).replace("%", other_than(man).called)
    expect (line, read(line)) == (line, :guess(motif, man))
  }
}

test "no reason makes a guess of a line that denies it, hedges it or only asks" (
  motif: Motif,
  man: Man,
  reason: Reason,
) {
  for frame in [
    "the $ wasn't #",
    "I don't think the $ was #",
    "I don't know if the $ was #",
    "the $ was #? no way",
    "the $ was #? No",
    "the $ was #? That can't be right",
    "no way, the $ was #",
    "the $ was #, I don't think so",
    "the $ was #. No, not #",
    "the $ was #, or not",
    "the $ was #, or %",
    "the $ was #, but it could be %",
    "the $ was #, if it wasn't %",
    "the $ was #, and so was the {if motif == :kite { "moon" } else { "kite" }}",
    "it was #, but not in the $",
    "what if the $ was #?",
    "# loves the $, doesn't he?",
    "the $ and #, tell me about them",
  ] {
    for rest in ["", ", {reason.text}"] {
      line = (frame + rest)
        .replace("$", motif.name)
        .replace("#", man.called)
        .replace("%", other_than(man).called)
      expect (line, read(line) is :guess(_, _)) == (line, false)
    }
  }
}
