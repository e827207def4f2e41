fn read(line: Str) -> Move { understand(heard(line)) }

// Ways to send him to a picture, and ways to send him away from it. `$` stands for its name.
const toward: [Str] = [
  "try the $",
  "why not try the $?",
  "why don't you look at the $",
  "don't forget the $",
  "isn't the $ lovely?",
  "haven't you seen the $?",
  "it's the $, isn't it?",
  "maybe the $",
  "the $",
  "keep looking at the $",
  "don't skip the $",
  "don't give up on the $",
  "don't look at anything but the $",
  "ignore her and try the $",
  "don't panic try the $",
  "try the $ if you don't mind",
  "try the $ because it isn't obvious",
  "try the $ and you won't be sorry",
  "I don't know try the $",
]

const away: [Str] = [
  "not the $",
  "don't try the $",
  "the $ isn't it",
  "the $? Don't bother",
  "there's nothing in the $",
  "I doubt it's the $",
  "anything but the $",
  "anything but $",
  "try any picture but the $",
  "look everywhere except the $",
  "avoid the $",
  "forget the $",
  "stay away from the $",
  "never mind the $",
  "don't keep looking at the $",
  "the $ is a dead end",
  "the $? No",
  "the $? Don't waste your time",
  "try the $. Actually, don't",
  "the $, I think not",
  "try the $, you'll find nothing",
  "leave the $ alone",
]

const withheld: [Str] = [
  "I won't say it's the $",
  "I can't tell you if it's the $",
  "I won't talk, not even about the $",
  "is it the $? I can't tell you",
]

test "a hint goes the way that I meant it, whatever aside comes with it" (motif: Motif) {
  for aside in ["", "Don't worry, ", "Don't tell Meher, but ", "Never mind. ", "dont be sad, "] {
    for frame in toward {
      expect read(aside + frame.replace("$", motif.name)) == :point(motif)
    }

    for frame in away {
      expect read(aside + frame.replace("$", motif.name)) == :rule_out(motif)
    }
  }
}

expect read("the left palm? No") == :rule_out(:peacock)

// None of these says anything about a picture.
table Chatter | text: Str {
  calm        | "don't panic"
  urging      | "don't give up"
  unsure      | "I don't know"
  hedge       | "I'm not sure"
  hurry       | "don't wait"
  luck        | "good luck"
  onward      | "keep looking"
  secrecy     | "I can't tell you"
  scruple     | "I'm not allowed to say"
  oath        | "I promised"
  easy        | "it's not hard"
  nerve       | "nobody is watching"
  regret      | "you won't regret it"
  aunts       | "forget the aunts"
}

test "the talk around a hint changes nothing" (motif: Motif, before: Chatter, after: Chatter) {
  for (frames, meant) in [
    (toward, Move.point(motif)),
    (away, Move.rule_out(motif)),
    (withheld, Move.refuse),
  ] {
    for frame in frames {
      hint = frame.replace("$", motif.name)
      var lines = [", ", ". ", ", but ", " - "].map(pause => before.text + pause + hint)

      // What follows "the kite?" is its answer.
      if not frame.starts_with("the $?") {
        lines.append(["{hint}, {after.text}", "{before.text}! {hint}. {after.text}"])
      }

      for line in lines { expect (line, read(line)) == (line, meant) }
    }
  }
}

test "with no picture, good luck is still a refusal" {
  expect read(each("good luck", "keep looking", "I can't tell you, but good luck")) == :refuse
}

// A story word for each motif.
const props: [Str] = [
  "samosa", "ballpoint", "guava", "string", "lunch box", "paratha", "pickle", "dal", "flask",
  "hibiscus",
]

test "table talk is a sly hint, unless it's about telling him" (motif: Motif) {
  prop = props[Int(motif)]
  for frame in [
    "pass the $",
    "can I have the $?",
    "may I borrow the $?",
    "let me get the $",
    "help yourself to the $",
    "I can't find the $",
    "good luck with the $",
  ] {
    expect read(frame.replace("$", prop)) == :allude(motif)
  }

  for word in [prop, motif.name] {
    expect read("may I tell him about the {word}?") == :ask_leave
    expect read("can I mention the {word}?") == :ask_leave
    for refusal in ["I won't", "I'll never", "I promise not to", "I'm not allowed to"] {
      expect read("{refusal} mention the {word}") == :refuse
    }
  }
}

test "every yes agrees, and its denial refuses" {
  for yes in yes_words.plain.split(',') { expect read(yes) == :agree }
  expect read("{each("of course", "absolutely", "definitely", "certainly")} not") == :refuse
}

expect read("May I? It's only about the pickle") == :ask_leave

test "no before a picture rules it out, and no with a pause doesn't" (motif: Motif) {
  var names: List<Text> = [motif.name, motif.place]
  names.extend(match motif {
    :bicycle => ["bike", "bycycle"]
    :mango => ["mangoes"]
    :peacock => ["bird", "peacok"]
    else => []
  })

  for name in names {
    for frame in ["no $", "No $!", "sorry, no $", "no, no $", "there's no letter in the $"] {
      line = frame.replace("$", name)
      expect (line, read(line)) == (line, :rule_out(motif))
    }

    for frame in ["No, $", "no. $", "no - $", "no! the $", "no try the $", "no problem, $"] {
      line = frame.replace("$", name)
      expect (line, read(line)) == (line, :point(motif))
    }
  }
}
