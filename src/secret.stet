// All that's settled before the night begins: the name, where its letters hide, and who has which
// habit. A Secret has no method that changes it.
import random
import ./cast { Habit, Kind, Man }
import ./clock { Stain }
import ./motifs { Motif }

pub const name_size = 5

pub type Name = Text where it.size == name_size
pub type Position = Int where 0 <= it < name_size

pub const names: List<Name> = [
  "KABIR", "ROHAN", "ARJUN", "VIVEK", "TARUN", "VARUN", "KARAN", "DHRUV", "SAMIR", "MOHAN", "ROHIT",
  "MOHIT", "KUNAL", "MILAN", "NAVIN", "ANAND", "NAKUL", "RAJAT", "SUMIT", "VINAY",
]

pub fn is_a_name(word: Str) -> Bool { names.any(name => name.equals_no_case_ascii(word)) }

type Choice = Int where 0 <= it < 4

pub type Secret {
  pub readonly name: Name,
  pub readonly hiding_places: [Motif; name_size],  // in the order of the name's letters
  telltale_kind: Kind,  // the kind of the one habit that the groom shares with nobody
  groom_habits: [Choice; 3],  // for each kind
  telltale_told_at: [Stain; 10],  // for each motif, which telling has a clue of that kind
}
  where every i in 0..name_size {
    every j in 0..i { hiding_places[i] != hiding_places[j] }
  }

// When the stories give their men away. This spreads the letters over the night.
const pace: [Stain; name_size] = [:pale, :rust, :rust, :dark, :dark]

pub fn deal(seed: Int) -> Secret {
  var rng = random.new(seed), order = Motif.all, told_at = [Stain.pale; 10]
  rng.shuffle(edit order)
  for at, motif in order { told_at[Int(motif)] = pace[at % name_size] }

  // Without a second shuffle, the first letter would always be the first to be found.
  rng.shuffle(edit order[..name_size])
  Secret {
    name: names[rng.below(names.size)],
    hiding_places: [order[0], order[1], order[2], order[3], order[4]],
    telltale_kind: Kind.all[rng.below(3)],
    groom_habits: [rng.below(4), rng.below(4), rng.below(4)],
    telltale_told_at: told_at,
  }
}

pub fn Secret.position_in(self, motif: Motif) -> Position? { @hiding_places.find(motif) }

pub fn Secret.letter_at(self, position: Position) -> Char { Char(@name[position]) }

pub fn Secret.star(self, motif: Motif) -> Man {
  claim (result == :groom) == @hiding_places.has(motif)

  if @hiding_places.has(motif) { :groom } else { motif.relative }
}

// How far each man's habits are from the groom's in their kinds' lists, with the telltale kind
// first. A 0 is a habit that they share, so Golu can pass for the groom on two clues out of three.
table distances(man: Man) -> [Choice; 3] {
  :groom       => [0, 0, 0]
  :brother     => [1, 0, 0]
  :father      => [2, 0, 1]
  :grandfather => [3, 1, 0]
}

pub fn Secret.habit(self, man: Man, kind: Kind) -> Habit {
  distance = distances(man)[(Int(kind) + 3 - Int(@telltale_kind)) % 3]
  kind.habits()[(@groom_habits[Int(kind)] + distance) % 4]
}

pub fn Secret.has_habit(self, man: Man, habit: Habit) -> Bool {
  Kind.all.any(kind => @habit(man, kind) == habit)
}

// The habit that she lets slip in the part of a story that this stain brings out.
pub fn Secret.clue(self, motif: Motif, stain: Stain) -> Habit {
  claim @has_habit(@star(motif), result)

  turn = Int(stain) + 3 - Int(@telltale_told_at[Int(motif)])
  @habit(@star(motif), Kind.all[(Int(@telltale_kind) + turn) % 3])
}

// A story's three clues all fit the groom if it hides a letter, and otherwise they don't.
pub proof fn the_clues_settle_it(secret: Secret, motif: Motif) {
  claim secret.hiding_places.has(motif)
    == (secret.has_habit(:groom, secret.clue(motif, :pale))
      and secret.has_habit(:groom, secret.clue(motif, :rust))
      and secret.has_habit(:groom, secret.clue(motif, :dark)))
}
