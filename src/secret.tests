// The first stain at which the clues so far fit the groom and nobody else.
fn certain_at(secret: Secret, motif: Motif) -> Stain? {
  var suspects = Man.all.filter(_ => true)
  for stain in Stain.all {
    suspects.retain(man => secret.has_habit(man, secret.clue(motif, stain)))
    if suspects == [Man.groom] { return stain }
  }

  none
}

test "a seed deals the same night every time" (seed: Int) { expect deal(seed) == deal(seed) }

test "five stories star the groom, and their letters spell his name" (seed: Int) {
  secret = deal(seed)
  expect Motif.all.count(motif => secret.star(motif) == :groom) == 5
  for at, motif in secret.hiding_places { expect secret.position_in(motif) == at }
}

test "one letter can be worked out at midnight, two more at two, and the rest at four" (seed: Int) {
  secret = deal(seed)
  stains = Motif.all.filter_map(motif => certain_at(secret, motif))
  expect Stain.all.map(stain => stains.count(each => each == stain)) == [1, 2, 2]
}

test "every name and every hiding place turns up" {
  var seen_names = Set<Text>(), seen_places = Set<(Motif, Int)>()
  for seed in 0..500 {
    secret = deal(seed)
    seen_names.add(secret.name)
    for at, motif in secret.hiding_places { seen_places.add((motif, at)) }
  }

  expect seen_names.size == names.size and seen_places.size == 50
}
