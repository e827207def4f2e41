// Tells a try at his name from a question about it.
part of intent

const about_his_name = "his name, the name, real name, is name, he called, he is called"

// What may stand beside a name when it's said to be his.
const linking = """
  by any chance, has to, i think, i guess, i bet, is, was, it, be, must, might, could, would, not,
  really, actually, maybe, perhaps, possibly, probably, surely, definitely, certainly, obviously,
  something like, just, also, spelled, spelt, mr, or, then, right, meher
  """

// These are as long as his name, and might stand where it would.
const not_names = """
  bunty, short, small, brief, funny, silly, weird, fancy, grand, royal, plain, sweet, awful,
  usual, known, hindi, there, under, above, below, close, shown, drawn, found, ready, still, again,
  lucky, aloud, first, later, today, yours, wrong, rhyme, exist, hands, palms, wrist, thumb,
  henna
  """

fn naming(said: Sentence, knows_names: Bool) -> Intent? {
  if knows_names and said.words.first_where(word => secret.is_a_name(word)) is some(name) {
    return :guess_name(name)
  }

  if not said.has(about_his_name) { return none }

  // A try puts forward nothing but names, unlike "is his name on your hands?"
  offered = said.after(about_his_name).replacing(linking, "")
  is_a_try = offered.words.all(word => word.size == secret.name_size)
    and not offered.has(not_names)
    and not said.starts("what, where, why, tell, say")
  if is_a_try and offered.words.last() is some(name) { :guess_name(name) } else { :ask_name }
}
