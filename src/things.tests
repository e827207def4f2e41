// What's written about the things. following_up.tests asks her about them.
import ./secret { is_a_name }
import ./stories

test "no answer or title names a man, a name or a habit" {
  habit_words = """
    pocket, pockets, ticket, biscuit, biscuits, hum, hummed, ear, ears, apologise, apology, button,
    watch, wrist
    """
  for thing in all {
    said = Sentence("{thing.title()} {thing.answer()}")
    expect (thing.title(), vocabulary.habit_meant(said), said.has(habit_words))
      == (thing.title(), none, false)
    expect vocabulary.men_named(said).is_empty() and not said.words.any(word => is_a_name(word))
    expect not ["‘", "’", "“", "$"].any(mark => thing.answer().contains(mark))
  }
}

test "no answer or title mentions a thing that's new in a later passage of its story" {
  for thing in all {
    story = stories.story(thing.motif)
    so_far = Sentence([story.pale, story.rust, story.dark][..Int(thing.stain()) + 1].join(" "))
    later =
      all.filter(other => other.motif == thing.motif and Int(other.stain()) > Int(thing.stain()))
    spoiled = mentioned_in(Sentence("{thing.title()} {thing.answer()}"), later)
      .filter(other => not mentioned_in(so_far, later).has(other))
    expect (thing.title(), spoiled) == (thing.title(), [])
  }
}

test "each thing is in its own passage, and has its own title and answer" {
  for thing in all {
    story = stories.story(thing.motif)
    passage = Sentence([story.pale, story.rust, story.dark][Int(thing.stain())])
    expect (thing.title(), mentioned_in(passage, [thing])) == (thing.title(), [thing])
    expect all.count(other => other.title() == thing.title() or other.answer() == thing.answer())
      == 1
  }
}

test "each of the thirty passages has three things" {
  (motif, stain) = (each(Motif.all), each(Stain.all))
  expect all.count(thing => thing.motif == motif and thing.stain() == stain) == 3
}
