// Promises, asked for and offered.
part of night

const request_minutes = 30  // how long a bare "I promise" still answers her

table request(duty: Duty) -> Str {
  :no_hints   => "“Listen. He'll come crawling to you at breakfast. Promise you won't give him a hint.”"
  :stay_awake => "You yawn, and she sees it. “Promise me you won't fall asleep. I mean it. Promise.”"
  :visit      => "“I don't know one person in Pune,” she says. “Promise you'll come and see me?”"
  else        => "“Promise?”"
}

table thanks(duty: Duty) -> Str {
  :no_hints   => "Good. He'll do the eyes. Don't look at the eyes."
  :help_him   => "You'll help him? Whose side are you on? Well, it's said now. I'll be listening."
  :stay_awake => "I'll hold you to that. Not literally."
  :visit      => "The spare room's yours, then. Bring pickle. I've written it down, in my head."
  :other      => "That's a promise, you know. I'm keeping it with the others."
}

// `at` is what the clock will say when her reply ends.
fn Night.ask_for_promise(edit self, duty: Duty, at: Minute, edit page: Page) {
  if @memory.has_promised(duty) or @awaited.has(:promise(duty)) { return }
  page.add(request(duty))
  @requested = Request { duty, at }
  @awaited.push(:promise(duty))
}

// Whether any request that's new since then has the time that's now on the clock.
spec fn Night.times_her_request(self, before: Night) -> Bool {
  if @requested is some(latest) {
    @requested == before.requested or latest.at == @now
  } else {
    true
  }
}

// `stated` is none if the words don't say what's promised.
fn Night.take_promise(edit self, words: Str, stated: Duty?, edit page: Page) {
  claim @memory.promises.size == old @memory.promises.size + 1
  claim @memory.adds_only(old @memory, words, old @now)
  claim @memory.breaks_only(old @memory, none)
  claim @has_only_waited(old self)
  claim @times_her_request(old self)

  answered = if stated is none { @request_answered_by(words) } else { none }
  duty = answered?.duty else stated else :other
  @remember(Promise { words, at: @now, duty, asked_at: answered?.at })
  page.add_speech(
    if stated is none and answered is none {
      "Promise what? No, never mind, I'll take it. I'll fill in the amount later."
    } else if duty == :other {
      @voice.pick([
        thanks(duty),
        "I heard that. I've nothing to do tonight but remember things.",
        "Careful. I'll be reading these out at breakfast.",
      ])
    } else {
      thanks(duty)
    }
  )
  @pass(word_minutes, edit page)
}

// `words` are a bare promise.
fn Night.request_answered_by(self, words: Str) -> Request? {
  asked = try @requested
  is_recent = @now - asked.at <= request_minutes
  if is_recent and promise_words.goes_along(Sentence(words), asked.duty) { asked } else { none }
}

fn Night.remember(edit self, promise: Promise) {
  if @requested?.duty == promise.duty { @requested = none }
  @memory.add_promise(promise)
  if @mood != :giddy and promise.duty != :help_him { @turn(:easy) }
}
