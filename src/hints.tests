fn read(line: Str) -> Move { understand(heard(line)) }

// Ways to send him to a picture, and ways to send him away from it. `$` stands for its name.
const toward: [Str] = [
  "try the $",
  "why not try the $?",
  "why don't you look at the $",
  "don't forget the $",
  "isn't the $ lovely?",
  "haven't you seen the $?",
  "it's the $, isn't it?",
]

const away: [Str] = [
  "not the $",
  "don't try the $",
  "the $ isn't it",
  "the $? Don't bother",
  "there's nothing in the $",
  "I doubt it's the $",
]

test "a hint goes the way that I meant it, whatever aside comes with it" (motif: Motif) {
  for aside in ["", "Don't worry, ", "Don't tell Meher, but ", "Never mind. ", "dont be sad, "] {
    for frame in toward {
      expect read(aside + frame.replace("$", motif.name)) == :point(motif)
    }

    for frame in away {
      expect read(aside + frame.replace("$", motif.name)) == :rule_out(motif)
    }
  }
}

// Something from each story.
const props: [Str] = [
  "samosa", "ballpoint", "guava", "string", "lunch box", "paratha", "pickle", "dal", "flask",
  "hibiscus",
]

test "table talk is a sly hint, unless it's about telling him" (motif: Motif) {
  thing = props[Int(motif)]
  for frame in [
    "pass the $",
    "can I have the $?",
    "may I borrow the $?",
    "let me get the $",
    "help yourself to the $",
    "I can't find the $",
    "good luck with the $",
  ] {
    expect read(frame.replace("$", thing)) == :allude(motif)
  }

  for word in [thing, motif.name] {
    expect read("may I tell him about the {word}?") == :ask_leave
    expect read("can I mention the {word}?") == :ask_leave
    for refusal in ["I won't", "I'll never", "I promise not to", "I'm not allowed to"] {
      expect read("{refusal} mention the {word}") == :refuse
    }
  }
}

test "every yes agrees, and its denial refuses" {
  for yes in vocabulary.yeses.split(',') { expect read(yes) == :agree }
  expect read("{each("of course", "absolutely", "definitely", "certainly")} not") == :refuse
}

expect read("May I? It's only about the pickle") == :ask_leave

test "no before a picture rules it out, and no with a pause doesn't" (motif: Motif) {
  var names: List<Text> = [motif.name, motif.place]
  names.extend(match motif {
    :bicycle => ["bike", "bycycle"]
    :mango => ["mangoes"]
    :peacock => ["bird", "peacok"]
    else => []
  })

  for name in names {
    for frame in ["no $", "No $!", "sorry, no $", "no, no $", "there's no letter in the $"] {
      line = frame.replace("$", name)
      expect (line, read(line)) == (line, :rule_out(motif))
    }

    for frame in ["No, $", "no. $", "no - $", "no! the $", "no try the $", "no problem, $"] {
      line = frame.replace("$", name)
      expect (line, read(line)) == (line, :point(motif))
    }
  }
}
