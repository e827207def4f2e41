// Looking after her, and her moods.
part of night

const patience_minutes = 30  // how long she'll wait for what she needs
const mood_minutes = 35      // how long a mood lasts if it's left alone

pub fn Night.was_good_company(self) -> Bool { @goodwill >= 3 }

// Whether only the passing of time has touched her need and her goodwill: a need may have come due,
// and she may have given up on the one that she had.
spec fn Night.has_only_waited(self, before: Night) -> Bool {
  is_need_fair = if @need is some(need) {
    before.need == need or house.brings(need, before.now, @now)
  } else {
    true
  }

  is_need_fair
    and (@goodwill == before.goodwill
      or (@goodwill == before.goodwill - 1 and before.need is not none))
}

fn Night.turn(edit self, mood: Mood) {
  @mood = mood
  @mood_since = @now
}

fn Night.care(edit self, need: Need, edit page: Page) {
  claim @memory.adds_nothing(old @memory)
  claim before memory.quoted(words) { (old @memory).has_words(words) }
  claim @times_her_request(old self)
  claim if old @need == need {
    @goodwill == old @goodwill + 1
      and (if @need is some(next) { house.brings(next, old @now, @now) } else { true })
  } else {
    @has_only_waited(old self)
  }

  if @need == need {
    @meet(need, edit page)
  } else if @mood == :prickly or @mood == :homesick {
    page.add("It isn't what she asked for, but she lets you. Her shoulders come down an inch.")
    @turn(:easy)
  } else {
    page.add(need.when_unasked())
  }

  @pass(word_minutes, edit page)
}

fn Night.meet(edit self, need: Need, edit page: Page) {
  page.add(need.when_met())
  @need = none
  @goodwill += 1
  if @mood == :prickly { @turn(:easy) }
}

fn Night.react(edit self, tone: Tone, edit page: Page) {
  page.add(@voice.pick(@mood.answers(tone)))
  if @mood == :homesick and @mood.after(tone) == :easy { @goodwill += 1 }
  @turn(@mood.after(tone))
  @pass(word_minutes, edit page)
}

fn Night.lose_patience(edit self, edit page: Page) {
  need = @need.take() else return
  page.add(need.when_neglected())
  @goodwill -= 1
  @turn(:prickly)
}

fn Night.witness(edit self, event: Event, edit page: Page) {
  if event.text is some(text) { page.add(text) }
  match event.effect {
    :turns(mood) => @turn(mood)
    :asks(duty) => @ask_for_promise(duty, @now, edit page)
    :needs(need) => {
      @need = need
      @need_since = @now
      @awaited.push(:care(need))
    }
  }
}
