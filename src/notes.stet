// What the player may look up at any time.
import ./cast { Man }
import ./clock { Stain }
import ./memory { Memory }
import ./motifs { Motif }
import ./page { Page }
import ./puzzle { Puzzle }
import ./things { Thing }

pub fn add_hands(edit page: Page) {
  page.add_rows(Motif.all.map(motif => "{motif.name.pad_end(10)}{motif.place}"))
}

pub fn add_clues(edit page: Page, puzzle: Puzzle, stain: Stain) {
  page.add("What you've gathered, on the back of a wedding card:")
  page.add_rows(Man.all.map(man => "{man.called.pad_end(10)}{on_man(puzzle, man)}"))
  page.add_rows(Motif.all.map(motif => "{motif.name.pad_end(10)}{on_story(puzzle, motif, stain)}"))
}

pub fn on_man(puzzle: Puzzle, man: Man) -> Text {
  known = puzzle.habits_known(man).map(habit => habit.label).join(", ")
  if known.is_empty() { "?" } else if puzzle.has_more_habits(man) { "{known}, ?" } else { known }
}

fn on_story(puzzle: Puzzle, motif: Motif, stain: Stain) -> Text {
  if puzzle.man_named_in(motif) is some(star) { return "it was {star.called}" }
  var notes = puzzle.clues_heard(motif).map(habit => Text(habit.label))
  if puzzle.has_more(motif, stain) { notes.push("(ask her)") }
  for (guessed, man) in puzzle.wrong_guesses {
    if guessed == motif { notes.push("not {man.called}") }
  }

  notes.join(", ")
}

pub fn add_things(edit page: Page, listed: [Thing]) {
  if listed.is_empty() {
    return page.add_speech("Get a story out of me. Then you can pick holes in it.")
  }

  page.add("You could still ask about:")
  var entries = List<(Text, Text)>()
  for motif in Motif.all {
    titles = listed.filter(thing => thing.motif == motif).map(thing => thing.title())
    if not titles.is_empty() { entries.push((motif.name, titles.join(", "))) }
  }

  page.add_entries(entries)
}

pub fn add_promises(edit page: Page, memory: Memory) {
  if memory.promises.is_empty() {
    return page.add_speech("You haven't promised me a thing. I've noticed.")
  }

  page.add("She has them by heart.")
  var rows = List<Text>()
  for position, promise in memory.promises {
    rows.push(promise.recalled() + if memory.is_broken(position) { " Broken." } else { "" })
  }

  page.add_rows(rows)
}
