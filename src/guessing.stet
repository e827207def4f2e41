// Working out who is in each story.
part of night

// Each wrong guess stops her listening for this much longer than the last, so that naming the groom
// for every story doesn't pay.
const sulk_minutes = 20

const too_soon_for_names = "Oh no. Find three letters first. Then you may try names on me."

fn Night.will_discuss(self, man: Man) -> Bool { man != :groom or @mood != :prickly }

fn Night.describe(edit self, man: Man, edit page: Page) {
  if not @puzzle.has_more_habits(man) {
    return page.add_speech("I've told you. {man.called}: {notes.on_man(@puzzle, man)}. Keep up.")
  }

  if not @will_discuss(man) {
    return page.add_speech(
      "I don't feel like discussing him. You might try being nice to me first."
    )
  }

  opening = if @puzzle.habits_known(man).is_empty() {
    portraits.introduction(man)
  } else {
    @voice.pick(["What else about Bunty? Oh, yes.", "More? You're as bad as I am."])
  }

  // She makes the groom last, unless she's too giddy to.
  habits = @puzzle.tell_habits(man, if man == :groom and @mood != :giddy { 1 } else { 3 })
  said = habits.map(habit => portraits.description(habit)).join(" ")
  closing = if @puzzle.has_more_habits(man) { "And there's more, if you ask." } else { "" }
  page.add_speech("{opening} {said} {closing}")
  @pass(story_minutes, edit page)
}

fn Night.guess(edit self, named: Motif?, man: Man, edit page: Page) {
  claim @has_only_waited(old self)
  claim @times_her_request(old self)
  claim @memory.adds_nothing(old @memory)
  claim before memory.quoted(words) { (old @memory).has_words(words) }

  motif =
    named else @in_hand else return page.add_speech("In which one? Say the picture. I can't point.")

  @in_hand = motif
  if @reason_to_refuse_guess(motif, man) is some(reason) { return page.add_speech(reason) }
  if not @puzzle.guess(motif, man) {
    @scold(motif, man, edit page)
  } else if @puzzle.secret.position_in(motif) is some(position) {
    @show_letter(motif, position, edit page)
  } else {
    page.add("She laughs. “Yes. {stories.story(motif).if_relative}”")
    page.add("There's no letter in the {motif.name}, but she looks at it for a while anyway.")
    @turn(:homesick)
  }

  @pass(word_minutes, edit page)
}

// Why she won't answer a guess. It doesn't depend on whether the guess is right, as secrecy.stet
// proves.
fn Night.reason_to_refuse_guess(self, motif: Motif, man: Man) -> Text? {
  if not @puzzle.has_begun(motif) {
    "You haven't even heard the {motif.name} yet. Ask me about it. Then accuse people."
  } else if @puzzle.man_named_in(motif) is some(star) {
    "We've done that one. It was {star.called}."
  } else if @puzzle.wrong_guesses.has((motif, man)) {
    "It wasn't {man.called} the last time you asked, either."
  } else if @now < @sulks_until {
    "I said no more guessing until {@end_of_sulk()}. Ask me something instead."
  } else {
    none
  }
}

fn Night.end_of_sulk(self) -> Text {
  if @sulks_until == breakfast_time { "breakfast" } else { clock.on_the_clock(@sulks_until) }
}

fn Night.scold(edit self, motif: Motif, man: Man, edit page: Page) {
  @sulks_until = clock.after(@now, word_minutes + sulk_minutes * @puzzle.wrong_guesses.size)
  @turn(:prickly)
  outrage = @voice.pick([
    "Were you listening at all?",
    "Twenty years I've known you, and you can't tell my men apart.",
    "You're just saying names now.",
  ])
  page.add_speech("""
    {man.called}? In the {motif.name}? No! {outrage} Notice their habits. And no more guessing until
    {@end_of_sulk()}.
    """)
}

fn Night.show_letter(edit self, motif: Motif, position: Position, edit page: Page) {
  story = stories.story(motif)
  @turn(:giddy)
  caught = @voice.pick([
    "She goes pink to the ears.",
    "She tries to hide her face, and remembers just in time that she can't.",
    "She opens her mouth to deny it, and a smile gets out instead.",
  ])
  page.add("{caught} “Yes. That was Bunty. {story.if_groom}”")
  ordinal = ["first", "second", "third", "fourth", "last"][position]
  page.add("""
    She brings her hand close to the lamp, and there it is, {story.letter_spot}: a tiny
    {@puzzle.secret.letter_at(position)}. “That's the {ordinal} letter.”
    """)

  // If this guess ends the night, an answer would be taken for one to him.
  ends_at = clock.after(@now, word_minutes)
  if @puzzle.letters_found() == 1 and ends_at < breakfast_time {
    @ask_for_promise(:no_hints, ends_at, edit page)
  }

  if @puzzle.letters_found() == name_size {
    page.add("""
      That's all five. You say it aloud, since she can't: {@puzzle.secret.name}. She shuts her eyes.
      “Say it again,” she says. “I never get to hear it.”
      """)
    page.add("(Keep her company as long as you like, or sleep until breakfast.)")
  }
}

fn Night.guess_name(edit self, name: Str, edit page: Page) {
  if not @puzzle.allows_naming() { return page.add_speech(too_soon_for_names) }

  page.add(
    if @puzzle.is_his_name(name) {
      """
        “I couldn't possibly say,” she says, glowing like a stove. “But knowing it isn't finding it. He
        has to point to every letter.”
        """
    } else {
      "“Who's he? He sounds nice. Is it too late?”"
    }
  )
  @pass(word_minutes, edit page)
}

// Once three letters are found she knows every name that he might have, so this word isn't his.
fn Night.query_name(edit self, said: Sentence, edit page: Page) {
  answer = if @puzzle.allows_naming() {
    "Who's he? He sounds nice."
  } else {
    "Find three letters first."
  }

  page.add_speech("Was that meant to be a name? {answer}")
  @offer_in_place_of(said, edit page)
}

// A word that means nothing else to her may be a try at the name, if it fits the letters on show.
fn Night.could_be_name(self, word: Str) -> Bool {
  upper = word.upper_ascii()
  if upper.size != name_size or @puzzle.letters_found() < 2 { return false }
  every at in 0..name_size {
    @puzzle.letter(at) is none or @puzzle.letter(at) == Char(upper[at])
  }
}

fn Night.trace_habit(self, habit: Habit, edit page: Page) {
  men = Man.all.filter(man => @puzzle.habits_known(man).has(habit)).map(man => man.called)
  page.add_speech(
    if men.is_empty() {
      "Noticed that, did you? Ask me about Bunty, or Papa, or Golu, or Nanaji, and see who it fits."
    } else {
      "That sounds like {men.join(", or ")}. From what I've told you so far, anyway."
    }
  )
}
