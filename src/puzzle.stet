// How much of the secret the player has been told.
import ./cast { Habit, Kind, Man }
import ./clock { Stain }
import ./motifs { Motif }
import ./secret { Position, Secret, name_size }
import ./tellings
import ./things { Thing }

pub const letters_before_naming = 3

// A number of a story's passages, or of a man's habits.
type Heard = Int where 0 <= it <= 3

pub type Puzzle {
  pub readonly secret: Secret,
  heard: [Heard; 10] = [0; 10],         // for each motif
  habits_heard: [Heard; 4] = [0; 4],    // for each man
  is_solved: [Bool; 10] = [false; 10],  // for each motif
  pub readonly wrong_guesses: List<(Motif, Man)> = [],
}
  claim every method { @secret == old @secret }
  claim every method except [guess] { @is_solved == old @is_solved }
  claim every method except [tell] { @heard == old @heard }

pub fn Puzzle.new(take secret: Secret) -> Puzzle {
  claim result.secret == secret
  claim every at: Position { result.letter(at) is none }
  claim every motif: Motif { result.passages_told(motif) == 0 }

  Puzzle { secret }
}

pub spec fn Puzzle.passages_told(self, motif: Motif) -> Int { @heard[Int(motif)] }

pub fn Puzzle.has_begun(self, motif: Motif) -> Bool { @heard[Int(motif)] > 0 }

// Whether she has told the passage that this thing is in.
pub fn Puzzle.has_told(self, thing: Thing) -> Bool {
  claim result == (thing.place < 3 * @passages_told(thing.motif))

  @heard[Int(thing.motif)] > Int(thing.stain())
}

pub fn Puzzle.has_more(self, motif: Motif, stain: Stain) -> Bool {
  @heard[Int(motif)] <= Int(stain)
}

// Returns the passages of this stain's telling that the player hasn't heard yet.
pub fn Puzzle.tell(edit self, motif: Motif, stain: Stain) -> List<Text> {
  spec told = (old self).passages_told(motif)
  claim @passages_told(motif) == max(told, Int(stain) + 1)
  claim result.size == @passages_told(motif) - told
  claim every at, passage in result {
    passage == tellings.passage(@secret, motif, Stain.all[told + at])
  }

  claim every other: Motif {
    other == motif or @passages_told(other) == (old self).passages_told(other)
  }

  if not @has_more(motif, stain) { return [] }
  passages = tellings.telling(@secret, motif, stain)
  copy passages[replace(edit @heard[Int(motif)], passages.size)..]
}

pub fn Puzzle.clues_heard(self, motif: Motif) -> List<Habit> {
  Stain.all[..@heard[Int(motif)]].map(stain => @secret.clue(motif, stain))
}

pub fn Puzzle.has_more_habits(self, man: Man) -> Bool { @habits_heard[Int(man)] < 3 }

pub fn Puzzle.habits_known(self, man: Man) -> List<Habit> {
  Kind.all[..@habits_heard[Int(man)]].map(kind => @secret.habit(man, kind))
}

// Returns up to `count` habits of his that the player hasn't heard yet.
pub fn Puzzle.tell_habits(edit self, man: Man, count: Heard) -> List<Habit> {
  before = @habits_heard[Int(man)]
  @habits_heard[Int(man)] = min(before + count, 3)
  copy @habits_known(man)[before..]
}

// Returns whether this man is the one in the story.
pub fn Puzzle.guess(edit self, motif: Motif, man: Man) -> Bool {
  claim result == (man == @secret.star(motif))
  claim every at: Position {
    (@letter(at) is not none)
      == (old @letter(at) is not none or (man == :groom and motif == @secret.hiding_places[at]))
  }

  if man != @secret.star(motif) {
    @wrong_guesses.push((motif, man))
    return false
  }

  @is_solved[Int(motif)] = true
  true
}

pub fn Puzzle.is_his_name(self, name: Str) -> Bool { name.upper_ascii() == @secret.name }

// Whether these differ only in how much she has told.
pub spec fn Puzzle.has_same_verdicts(self, other: Puzzle) -> Bool {
  @secret == other.secret
    and @is_solved == other.is_solved
    and @wrong_guesses == other.wrong_guesses
}

pub fn Puzzle.man_named_in(self, motif: Motif) -> Man? {
  if @is_solved[Int(motif)] { @secret.star(motif) } else { none }
}

// The letter at this place in the name, if she has shown it.
pub fn Puzzle.letter(self, at: Position) -> Char? {
  claim if result is some(shown) { shown == Char(@secret.name[at]) }

  if @is_solved[Int(@secret.hiding_places[at])] { @secret.letter_at(at) } else { none }
}

pub fn Puzzle.letters_found(self) -> Size {
  @secret.hiding_places.count(motif => @is_solved[Int(motif)])
}

// Whether enough letters are found for her to answer a try at his name. Until then, no reply may
// let on which names he could have.
pub fn Puzzle.allows_naming(self) -> Bool { @letters_found() >= letters_before_naming }

// Whether the same guesses have had the same answers, and as much has been told. The secrets may
// differ in any other way.
pub spec fn Puzzle.looks_like(self, other: Puzzle) -> Bool {
  Puzzle { ..self, secret: other.secret } == other
    and @letters_found() == other.letters_found()
    and every motif: Motif { @man_named_in(motif) == other.man_named_in(motif) }
}

// The name with blanks for the letters that are still hidden.
pub fn Puzzle.spelling(self) -> Text {
  var letters = List<Text>()
  for at in 0..name_size { letters.push("{@letter(at) else '_'}") }
  letters.join(" ")
}
