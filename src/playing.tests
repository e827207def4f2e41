// Helpers for tests that play a whole game, and know only what a player would see.
//
// With seed 7 his name is Rajat. The umbrella, the moon, the peacock, the kite and the mango hide
// its letters, and the bicycle and the key are Golu's.
import ./game { Game }
import ./page { one_line }

// Her two replies to oops.
pub const taken_back = "“I didn't hear a thing,” she says. “It's that drum.”"
pub const not_taken_back = "“Oops nothing,” she says. “We are where we are.”"

// Returns the reply.
pub fn say(edit game: Game, line: Str) -> Text { game.hear(line).text() }

// Says each line in turn, and returns the reply to the last.
pub fn play(edit game: Game, lines: [Str]) -> Text {
  var reply = ""
  for line in lines { reply = say(edit game, line) }
  reply
}

pub fn game_after(lines: [Str], seed: Int = 7) -> Game {
  var game = Game(seed)
  _ = play(edit game, lines)
  game
}

pub fn status(game: Game) -> Text { game.status() else panic("the game is over") }

pub fn is_night(game: Game) -> Bool {
  game.status() is some(shown) and not shown.starts_with("[ breakfast")
}

// Says "sleep" or "wait" for the rest of the night.
pub fn repeat_until_breakfast(edit game: Game, line: Str) {
  while is_night(game) { _ = say(edit game, line) }
}

// Says the lines, and then sleeps through the rest of the night.
pub fn at_breakfast(lines: [Str], seed: Int = 7) -> Game {
  var game = game_after(lines, seed)
  repeat_until_breakfast(edit game, "sleep")
  game
}

// All that's printed in answer to a line.
pub fn screen(edit game: Game, line: Str) -> (Text, Text?) { (say(edit game, line), game.status()) }

// The player's words, wherever this text quotes them.
pub fn quotations(text: Str) -> List<Text> {
  text.split_text("‘")[1..].map(rest => Text(rest.cut_text("’").0))
}

// Pieces of lines, which between them reach everything that she understands.
pub table Phrase | text: Str = name {
  kite
  mango
  sandal
  things
  what           | "what about the"
  bunty
  papa
  was_him        | "was him"
  promise        | "I promise"
  wont           | "I won't"
  help_him       | "help him"
  yes
  no
  tea
  lovely         | "you are lovely"
  silly          | "you are silly"
  aunts
  wait
  sleep
  notes
  may_i          | "may I"
  name           | "his name is Kabir"
  more
  oops
  nonsense       | "I am a gazebo"
  blank          | ""
}

pub type Line = one(Phrase) | two(Phrase, Phrase)

pub fn Line.text(self) -> Text {
  match self {
    :one(only) => only.text
    :two(first, second) => one_line("{first.text} {second.text}")
  }
}
