// These play whole games, and know only what a player would see.
import ./game { Game }

// Says these lines, and returns her reply to the last.
fn say(edit game: Game, lines: [Str]) -> Text {
  var reply = ""
  for line in lines { reply = game.hear(line).text() }
  reply
}

fn status(game: Game) -> Text { game.status() else panic("the game is over") }

test "things lists what she has told, in the order of her hands, for free" {
  var game = Game(7)
  expect say(edit game, ["things"]) == "“Get a story out of me. Then you can pick holes in it.”"
  _ = say(edit game, ["kite", "bicycle"])
  before = status(game)
  expect game.hear("things").lines(78) == [
    "You could still ask about:",
    "",
    "  bicycle   the post office, the sandal, the guava man",
    "  kite      the string, the dance, the nine years",
    "",
  ]
  expect status(game) == before
}
