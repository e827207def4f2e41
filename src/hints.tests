fn read(line: Str) -> Move { understand(Sentence(line)) }

// Ways to send him to a picture, and ways to send him away from it. `$` stands for its name.
const toward: [Str] = [
  "try the $",
  "why not try the $?",
  "why don't you look at the $",
  "don't forget the $",
  "isn't the $ lovely?",
  "haven't you seen the $?",
  "it's the $, isn't it?",
]

const away: [Str] = [
  "not the $",
  "don't try the $",
  "the $ isn't it",
  "the $? Don't bother",
  "there's nothing in the $",
  "I doubt it's the $",
]

test "a hint goes the way that I meant it, whatever aside comes with it" (motif: Motif) {
  for aside in ["", "Don't worry, ", "Don't tell Meher, but ", "Never mind. ", "dont be sad, "] {
    for frame in toward {
      expect read(aside + frame.replace("$", motif.name)) == :point(motif)
    }

    for frame in away {
      expect read(aside + frame.replace("$", motif.name)) == :rule_out(motif)
    }
  }
}
