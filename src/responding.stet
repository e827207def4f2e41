// What she does with a line once she has read it. The claims hold however she has read it.
part of night

// `agreed` is the promises that she has just asked for, and that the line says yes to.
fn Night.respond(
  edit self,
  line: Str,
  said: Sentence,
  meaning: Intent,
  agreed: [Duty],
  edit page: Page,
) {
  proved require if meaning is :ask(topic) { @may_discuss(topic) }

  // Whatever she takes for a promise is remembered word for word: once, or once for each request
  // that it answers.
  claim if meaning is :promise(_) {
    @memory.promises.size == old @memory.promises.size + max(agreed.size, 1)
      and @memory.promises[old @memory.promises.size].words == line
  }

  // So is whatever she takes for a yes to her request, as a promise to do what she asked.
  claim every duty in agreed {
    @memory.promises.has(Promise { words: line, at: old @now, duty, asked_at: old @now })
  }

  // A yes can only answer a request from this reply, unless nothing has changed. The time that she
  // keeps for a request is the one on the status line after the reply that made it.
  claim every duty: Duty {
    if @awaited.has(:promise(duty)) { request(duty) called or identical(self, old self) }
  }

  claim @times_her_request(old self)

  // A promise only says that she asked for it if it answers an open request, whose time it has.
  claim every promise in @memory.promises[old @memory.promises.size..] {
    if promise.asked_at is some(at) {
      (agreed.has(promise.duty) and at == old @now)
        or old @requested == Request { duty: promise.duty, at }
    }
  }

  // A bare promise answers her latest request for 30 minutes. After that it's a general one.
  claim if meaning == :promise(none) and agreed.is_empty() {
    made = @memory.promises[old @memory.promises.size]
    if old @requested is some(latest)
        and old @now <= latest.at + 30
        and promise_words.goes_along(Sentence(line), latest.duty) {
      made.duty == latest.duty and made.asked_at == latest.at
    } else {
      made.duty == :other and made.asked_at is none
    }
  }

  // She remembers nothing but this line and its time, and only quotes what she remembers.
  claim @memory.adds_only(old @memory, line, old @now)
  claim before memory.quoted(words) { (old @memory).has_words(words) or words == line }

  // A glance at her hands, the notes, the things or the promises changes nothing, so her requests
  // stay open.
  claim if meaning is :look | :notes | :things | :ask_promises and agreed.is_empty() {
    identical(self, old self)
  }

  // Whatever she takes for giving her what she needs counts as a kindness, and never as neglect.
  spec is_cared_for = old @need is some(need)
    and (meaning == :care(need) or (meaning == :yes and (old @awaited).last() == :care(need)))
  claim if is_cared_for { @goodwill == old @goodwill + 1 }

  // That need is then gone, and she has no other until the house's timetable brings one.
  spec is_unmet = old @need is not none and not is_cared_for
  claim if @need is some(need) {
    (is_unmet and old @need == need) or house.brings(need, old @now, @now)
  }

  // She only complains of a need that's unmet.
  claim before Need.when_neglected(need) { is_unmet and old @need == need }

  // Her goodwill only falls for that, for a no to what she has just asked for, or for sleep.
  claim if @goodwill < old @goodwill {
    is_unmet
      or (meaning is :no | :will_not and (old self).has_just_asked_for_care())
      or meaning == :sleep
  }

  // A no to her request for a promise is nothing against what she needs, or against me.
  claim if meaning is :refuse_promise(_) and agreed.is_empty() {
    @goodwill == old @goodwill and @need == old @need
  }

  // Her goodwill only rises by one, for meeting a need or for a word that ends her homesickness.
  claim if @goodwill > old @goodwill {
    @goodwill == old @goodwill + 1
      and ((old @need is not none and meaning is :care(_) | :yes)
        or (old @mood == :homesick and meaning is :remark(_)))
  }

  // Sleep breaks every promise to stay awake. Nothing else breaks a promise during the night.
  spec has_slept = meaning == :sleep and agreed.is_empty()
  claim @memory.breaks_only(old @memory, if has_slept { Duty.stay_awake } else { none })

  // Asking for a story gets all of it that the stain allows.
  claim if meaning is :ask(:motif(motif)) and agreed.is_empty() {
    @puzzle.passages_told(motif) > Int((old self).stain())
  }

  // When she can't follow, she offers a topic. It costs no time or goodwill, and no change of mood.
  // That includes a "let me" that's no answer to her request.
  claim if (meaning == :unclear and agreed.is_empty()) or Night.drift called {
    @awaited is [:topic(_)] and identical(self, Night {
      ..old self,
      awaited: @awaited,
      memory: @memory,
      voice: @voice,
      last_offered: @last_offered,
    })
  }

  // A yes takes her up on it.
  claim if meaning == :yes and agreed.is_empty() and old @awaited is [:topic(topic)] {
    Night.talk_about(topic: topic) called
  }

  // A line that asks about a thing is followed up, and no other line adds to what she has answered.
  claim if meaning is :ask(:thing(thing)) and agreed.is_empty() {
    Night.follow_up(thing: thing) called
  }

  claim if @answered != old @answered { Night.follow_up called }

  // A reply about a thing uncovers no letter, adds no clue and earns no goodwill.
  claim if Night.follow_up called {
    identical(@puzzle, old @puzzle) and @goodwill <= old @goodwill
  }

  // She lists just the things whose passages she has told, and that she hasn't answered.
  claim before notes.add_things(_, listed) {
    every thing: Thing {
      listed.has(thing) == ((old @puzzle).has_told(thing) and not (old @answered).has(thing))
    }
  }

  // A guess that she refuses gets nothing but the refusal. The clock, her mood and the notes stay
  // as they were, so they can't give it away either.
  claim if (old self).refusal_of_guess(meaning) is some(refusal) and agreed.is_empty() {
    page == (old page).with_speech(refusal)
      and identical(self, Night { ..old self, memory: @memory, in_hand: @in_hand, awaited: [] })
  }

  // A new letter only comes of naming the groom, in the story where that letter is hidden.
  claim every at: Position {
    if @puzzle.letter(at) != old @puzzle.letter(at) {
      meaning is :guess(named, :groom)
        and (named else old @in_hand) == @puzzle.secret.hiding_places[at]
    }
  }

  // Such a guess always uncovers its letter unless she refuses it, and she shows no other.
  claim every at: Position {
    is_caught = meaning is :guess(named, :groom)
      and (named else old @in_hand) == @puzzle.secret.hiding_places[at]
    if is_caught and agreed.is_empty() and (old self).refusal_of_guess(meaning) is none {
      @puzzle.letter(at) is not none
    }
  }

  claim before Night.show_letter(night, motif, position, _) {
    meaning is :guess(named, :groom)
      and (named else old @in_hand) == motif
      and night.puzzle.secret.hiding_places[position] == motif
  }

  if not agreed.is_empty() {
    if @need is some(need)
        and (meaning == :care(need) or (meaning == :yes and @has_just_asked_for_care())) {
      @meet(need, edit page)
    }

    @awaited.clear()
    return @take_answer(line, agreed, edit page)
  }

  if flavor_of(meaning, said) is some(flavor) { @note_remark(line, said, flavor) }

  // A glance leaves her questions open.
  awaited = @awaited.last()
  if not meaning.is_glance() { @awaited.clear() }
  match meaning {
    :help | :quit => {}  // These are the game's to answer.
    :look => @show_hands(edit page)
    :notes => notes.add_clues(edit page, @puzzle, @stain())
    :things => notes.add_things(edit page, @unanswered())
    :ask(topic) => @talk_about(topic, edit page)
    :ask_more if awaited is some(:topic(topic)) => @talk_about(topic, edit page)
    :ask_more => @go_on(edit page)
    :ask_who => page.add_speech("Ah. That's for me to know and you to work out. Say who it was.")
    :ask_habit(habit) => @trace_habit(habit, edit page)
    :ask_name => page.add_speech("I can't say it! It's on my hands. Catch him in a story.")
    :guess(motif, man) => @guess(motif, man, edit page)
    :guess_several => page.add_speech("One picture and one man at a time. This isn't a raffle.")
    :doubt => page.add_speech("I'm not telling you who it wasn't. Tell me who it was.")
    :guess_name(name) => @guess_name(name, edit page)
    :greet => {
      page.add_speech("Hello yourself. I'd hug you, but you'd come out patterned.")
      @offer_topic(edit page)
    }
    :care(need) => @care(need, edit page)
    :remark(tone) => @react(tone, edit page)
    :promise(duty) => @take_promise(line, duty, edit page)
    :ask_promises => notes.add_promises(edit page, @memory)
    :yes => @agree(said, awaited, edit page)
    :refuse_promise(duty) => @refuse_promise(duty, edit page)
    :no | :will_not => @decline(awaited, edit page)
    :wait => @wait(edit page)
    :sleep => @sleep(edit page)
    :unclear if said.words.last() is some(word) and @could_be_name(word) =>
      @query_name(said, edit page)
    :unclear => @drift(said, edit page)
  }
}
