// What she does with a yes or a no.
part of night

// The promises that she has just asked for, and that this line agrees to.
fn Night.agreed_to(self, said: Sentence, meaning: Intent) -> List<Duty> {
  claim every duty: Duty {
    result.has(duty) == (@awaited.has(:promise(duty)) and intent.agrees(said, meaning, duty))
  }

  Duty.all.filter(duty => @awaited.has(:promise(duty)) and intent.agrees(said, meaning, duty))
}

// The words agree to what she has just asked, so the clock hasn't moved since.
fn Night.take_answer(edit self, words: Str, duties: [Duty], edit page: Page) {
  claim every duty in duties {
    @memory.promises.has(Promise { words, at: old @now, duty, asked_at: old @now })
  }

  claim every promise in @memory.promises[old @memory.promises.size..] {
    duties.has(promise.duty) and promise.asked_at == old @now
  }

  claim @memory.promises.size == old @memory.promises.size + duties.size
  claim @memory.adds_only(old @memory, words, old @now)
  claim @memory.breaks_only(old @memory, none)

  claim @has_only_waited(old self)
  claim @times_her_request(old self)

  for duty in duties {
    @remember(Promise { words, at: @now, duty, asked_at: @now })
    page.add_speech(thanks(duty))
  }

  @pass(word_minutes, edit page)
}

// A yes that makes no promise. `awaited` is her last question.
fn Night.agree(edit self, said: Sentence, awaited: Awaited?, edit page: Page) {
  proved require if awaited is some(:topic(topic)) { @may_discuss(topic) }

  match awaited {
    some(:topic(topic)) => @talk_about(topic, edit page)
    some(:care(need)) => @care(need, edit page)
    some(:promise(_)) => @drift(said, edit page)  // It didn't give my word, so it was no answer.
    none if @need is some(need) => @care(need, edit page)
    else => @offer_topic(edit page)
  }
}

fn Night.decline(edit self, awaited: Awaited?, edit page: Page) {
  if awaited is some(:promise(duty)) { return @refuse_promise(duty, edit page) }
  if awaited is some(:care(_)) {
    page.add_speech("No? No? You had one job.")
    @need = none
    @goodwill -= 1
    return @turn(:prickly)
  }

  page.add_speech(@voice.pick(["No? Fussy. Well, then.", "Suit yourself."]))
  @offer_topic(edit page)
}

fn Night.refuse_promise(edit self, duty: Duty, edit page: Page) {
  @requested = none
  page.add("“Well, that's honest,” she says, after a moment. “I'd have preferred a lie.”")
  @turn(if duty == :visit { :homesick } else { :prickly })
}
