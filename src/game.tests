// What holds of a whole game, from midnight to the ending.
import ./cast { Habit, Man }
import ./motifs { Motif }
import ./playing { Line, at_breakfast, game_after, is_night, play, quotations, say }

// Leaves oops with no line to take back.
pub fn forget_last_line(edit game: Game) { game.bookmark = none }

// Says a line, and then does whatever she has asked for.
fn Game.say_attentively(edit self, line: Str) {
  var next = Text(line)
  while is_night(self) {
    reply = say(edit self, next)
    status = @status() else return
    next = if reply.contains("Promise ") {
      "I promise"
    } else if ["tea", "nose", "lemon", "hair", "hungry", "cold"].first_where(
      need => status.contains(need)
    ) is some(need) {
      if need == "cold" { "shawl" } else { need }
    } else if status.contains("prickly") {
      "sorry"
    } else {
      return
    }
  }
}

// The habits in this row of the notes.
fn Game.noted(edit self, heading: Str) -> List<Habit> {
  rows = @hear("notes").lines(200)
  row = rows.first_where(each_row => each_row.starts_with("  {heading} ")) else panic("no row")
  Habit.all.filter(habit => row.contains(habit.label))
}

// Learns the men's habits, and then follows each story until its clues fit one man.
fn Game.play_detective(edit self) {
  for line in ["Golu", "Papa", "Nanaji", "Bunty", "Bunty", "Bunty"] { @say_attentively(line) }
  var open = Motif.all.filter(_ => true)
  while is_night(self) {
    for motif in copy open {
      @say_attentively(motif.name)
      if not is_night(self) { return }
      clues = @noted(motif.name)
      var suspects = List<Man>()
      for man in Man.all {
        habits = @noted(man.called)
        if clues.all(clue => habits.has(clue)) { suspects.push(man) }
      }

      if suspects == [Man.groom] { @say_attentively("the {motif.name} was Bunty") }
      if suspects == [Man.groom] or not suspects.has(:groom) {
        open.retain(other => other != motif)
      }
    }

    @say_attentively("wait")
  }
}

test "a player who listens finds all five letters, with time to look after her" {
  seed = each(0..12)
  var game = Game(seed)
  game.play_detective()
  expect game.scene is :breakfast(breakfast) and breakfast.puzzle.wrong_guesses.is_empty()
  finale = play(edit game, ["no", "no", "no"])
  expect finale.contains("you found all five") and finale.contains("That one's you")
  expect not finale.contains("Broken") and game.status() is none
}

test "a player who sleeps all night still learns the name" {
  var game = at_breakfast([], seed: 1)
  finale = play(edit game, ["no", "no", "no"])
  expect finale.count("you missed this one") == 5 and finale.contains("shocking nurse")
  expect finale.upper_ascii().contains("“{secret.deal(1).name},”")
}

test "she never prints the player's control characters" {
  var game = game_after(["I promise\t\u{1b}[2J cake"], seed: 1)
  expect say(edit game, "promises").contains("‘I promise \u{fffd}[2J cake’")
}

// A line that answers two requests is recited once for each, with the same time.
fn lines_recited(recital: Str) -> List<Text> {
  var lines = List<Text>(), last_answer: (Text, List<Text>)? = none
  for row in recital.split_text("At ") {
    quotes = quotations(row)
    answer = row.cut_text(" I asked you ").1.map(_ => (Text(row.cut(' ').0), quotes))
    if answer is none or answer != last_answer { lines.extend(quotes) }
    last_answer = answer
  }

  lines
}

test "one I promise to two requests is recited for each" {
  var game = game_after(["sleep", "sleep", "kite", "wait", "mango", "tea", "I promise"], seed: 0)
  _ = play(edit game, ["you are lovely", "was him", "I promise"])
  recital = say(edit game, "promises")
  expect quotations(recital).size == 3 and lines_recited(recital) == ["I promise", "I promise"]
}

test "in any game she answers every line, quotes truly, and ends with every promise" (
  seed: Int,
  lines: List<Line>,
) {
  var game = Game(seed), typed = List<Text>(), reply = "", at = 0
  while game.status() is not none {
    filler = if is_night(game) { "wait" } else { "no" }
    line = lines.get(at).map(each_line => each_line.text()) else filler
    at += 1
    typed.push(line)
    reply = say(edit game, line)
    expect not reply.is_blank() and not reply.contains("$")
    expect quotations(reply).all(quote => typed.has(quote))
  }

  promises = typed.filter(line => line.contains("I promise"))

  // If the last hint broke a promise, she has already quoted that one earlier in this reply.
  recital = reply.cut_text("Afterwards she finds you").1 else panic("no recital")
  expect lines_recited(recital).filter(quote => quote.contains("I promise")) == promises
  expect reply.upper_ascii().contains("“{secret.deal(seed).name},”")
}

test "any text at all gets an answer" (line: Text) {
  var night = Game(1), morning = at_breakfast([], seed: 1)
  expect not say(edit night, line).is_blank() and not say(edit morning, line).is_blank()
}
