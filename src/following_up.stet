// Following up the things in her stories.
part of night

const too_prickly_for_things = "I'm not doing footnotes. You might try being nice to me first."

spec fn Night.may_discuss(self, topic: Topic) -> Bool {
  if topic is :thing(thing) { @puzzle.has_told(thing) } else { true }
}

// The things that the player could ask about, in the order of `things.all`.
fn Night.things_told(self) -> List<Thing> {
  claim every thing: Thing { result.has(thing) == @puzzle.has_told(thing) }

  proof things.all_are_listed()
  things.all.filter(thing => @puzzle.has_told(thing))
}

fn Night.unanswered(self) -> List<Thing> {
  @things_told().filter(thing => not @answered.has(thing))
}

// `usual` is what the line would mean if it mentioned no thing.
fn Night.thing_asked_about(self, said: Sentence, usual: Intent) -> Thing? {
  claim if result is some(thing) { @puzzle.has_told(thing) }

  if intent.outranks_things(said, usual, @need, @has_just_asked_for_care()) { return none }
  if not @agreed_to(said, usual).is_empty() { return none }
  intent.things_asked_about(said, @things_told())
    .min_by(thing => (@in_hand != thing.motif, @answered.has(thing)))
}

// What she offers in place of a topic, when she can't follow this line.
fn Night.thing_to_offer(self, said: Sentence) -> Thing? {
  if @mood == :prickly or not intent.is_real_question(said) { return none }
  @unanswered().first_where(thing => @in_hand == thing.motif)
}

fn Night.follow_up(edit self, thing: Thing, edit page: Page) {
  proved require @puzzle.has_told(thing)

  // No letter, clue, habit or passage comes of it.
  claim identical(@puzzle, old @puzzle)

  // What she says depends on the thing alone, and so not on who the man is.
  spec is_repeat = (old @answered).has(thing)
  claim if is_repeat {
    page == (old page).with_speech("I told you. {thing.answer()}") and identical(self, Night {
      ..old self,
      in_hand: thing.motif,
      last_topic: :motif(thing.motif),
    })
  } else if old @mood == :prickly {
    page == (old page).with_speech(too_prickly_for_things) and identical(self, old self)
  } else {
    @answered == old @answered + [thing]
      and @now == clock.after(old @now, 5)
      and @in_hand == thing.motif
      and @last_topic == :motif(thing.motif)
      and Night.pass called
  }

  claim before Night.pass(_, _, reply) { reply == (old page).with_speech(thing.answer()) }

  is_new = not @answered.has(thing)
  if is_new and @mood == :prickly { return page.add_speech(too_prickly_for_things) }
  @in_hand = thing.motif
  @last_topic = :motif(thing.motif)
  if not is_new { return page.add_speech("I told you. {thing.answer()}") }
  @answered.push(thing)
  page.add_speech(thing.answer())
  @pass(word_minutes, edit page)
}
