import cli
import io
import ./game { Game }
import ./night
import ./page { Page }
import ./puzzle
import ./secret
import ./tellings
import ./things

// A run deals just one secret.
claim before secret.deal(_) { secret.deal never called }

// A passage only comes out by way of tell_story, whose claims keep them in order.
claim never uses tellings.passage except [puzzle.Puzzle.tell]
claim never uses puzzle.Puzzle.tell except [night.Night.tell_story]
claim never uses night.recite except [night.Night.tell_story]

// An answer about a thing only comes out by way of follow_up, which needs its passage to be told.
claim never uses things.Thing.answer except [night.Night.follow_up]

// Keep a bride company through the night, and find the name that's hidden in her henna.
data Options {
  seed: Int?,  // play the night with this number, and not a new one
}

Options is cli.Cli { seed as "--seed N" }

// Lines are never longer than is comfortable to read.
const full_width = 78

fn show(page: Page) {
  width = match Terminal.size(:output) {
    :ok(columns, _) if 0 < columns <= full_width => columns - 1
    else => full_width
  }

  for line in page.lines(width) { Console.print(line) }
}

fn main() -> u8 {
  options = cli.read<Options>("henna") catch e { return cli.report(e) }
  var playing = Game(options.seed else Random.below(1_000_000)), input = io.stdin()
  show(game.opening())
  while playing.status() is some(status) {
    Console.print(status)
    line = input.read_line() catch e { return io.report(1, "henna: {e}") }
    Console.print("")
    show(if line is some(typed) { playing.hear(typed.utf8_lossy()) } else { playing.leave() })
  }

  0
}
