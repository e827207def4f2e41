// Tells when a line answers one of her questions. yes_words.stet has the words that count as a yes.
part of intent

pub fn asks_for_care(awaited: [Awaited]) -> Bool { awaited.any(asked => asked is :care(_)) }

fn latest_request(awaited: [Awaited]) -> Duty? {
  :promise(duty) = try awaited.last_where(asked => asked is :promise(_)) else return none
  duty
}

// A yes or a no answers her last question, unless its words are about something else. A no that
// turns down a promise answers her request for it. A yes that hands something over, and makes no
// promise, gives her what she needs even if she has gone on to ask for one.
fn aimed(said: Sentence, meaning: Intent, need: Need?, awaited: [Awaited]) -> Intent {
  match meaning {
    :no if latest_request(awaited) is some(duty) and promise_words.turns_down_request(said) =>
      :refuse_promise(duty)
    :yes
      if need is some(wanted)
        and awaited.last() is some(:promise(_))
        and only_hands_over(said, awaited) => :care(wanted)
    else => meaning
  }
}

fn only_hands_over(said: Sentence, awaited: [Awaited]) -> Bool {
  yes_words.hands_over(said)
    and not awaited.any(asked => asked is :promise(duty) and assents_to(said, :yes, duty))
}

// Whether a line agrees to the promise that she has just asked for. How it begins outweighs its
// `meaning`, unless it states a promise of its own or refuses to make one.
pub fn agrees(said: Sentence, meaning: Intent, duty: Duty) -> Bool {
  // A promise to help him, to stay awake or to visit is never stored as a yes to something else.
  claim if meaning is :promise(some(:help_him | :stay_awake | :visit)) { not result }

  if meaning is :promise(stated) {
    // A general promise after "of course not" agrees just when "of course not" does.
    if stated == :other and yes_words.is_of_course_not(said) and assents_to(said, meaning, duty) {
      return true
    }

    return promise_words.leaves_it_open(said, stated) and promise_words.echoes(said, duty)
  }

  // Playing for time agrees to nothing, though what follows it may.
  if not said.starts(vocabulary.musing) { return assents_to(said, meaning, duty) }
  remainder = said.without(vocabulary.musing)
  assents_to(remainder, understand(remainder), duty)
}

// Whether the line sounds like a yes to that promise, and no part of it refuses to promise.
fn assents_to(said: Sentence, meaning: Intent, duty: Duty) -> Bool {
  sounds_willing(said, meaning, duty) and not promise_words.refuses_to_promise(said)
}

// "I won't" and "of course not" agree only if she has asked the player not to do something.
fn sounds_willing(said: Sentence, meaning: Intent, duty: Duty) -> Bool {
  if said.starts("i will") and promise_words.echoes(said, duty) { return true }
  if yes_words.is_of_course_not(said) { return duty.is_to_refrain() }
  if yes_words.is_yes_to_promise(said) { return true }
  if meaning == :yes and not yes_words.lends_a_hand(said) { return true }
  if meaning == :will_not { return duty.is_to_refrain() }
  duty == :no_hints and vows_silence(said)
}

// Whether the line says that there will be no hints, and isn't asking.
fn vows_silence(said: Sentence) -> Bool {
  silence = "{promise_words.no_hints}, not a word, lips are sealed"
  said.clauses().any(clause => clause.has_unbroken(silence) and not clause.has_question_mark())
    and (said.starts("no") or not said.is_question())
}

// Whether a yes to her request comes first, apart from any playing for time. It then outweighs a
// general promise or a plea for him that follows it.
fn grants_request_first(said: Sentence) -> Bool {
  answer = if said.starts(vocabulary.musing) { said.without(vocabulary.musing) } else { said }
  yes_words.is_yes_to_promise(answer) and not promise_words.refuses_to_promise(answer)
}

// Whether the line asks to help him, which is a no to her request about hints.
fn is_plea_for_him(said: Sentence) -> Bool {
  promise_words.asks_to_help(said) and not grants_request_first(said)
}

// Whether the line is a yes to a topic that only adds praise, as "sure, that would be lovely" is.
fn accepts_topic_with_praise(said: Sentence) -> Bool {
  clauses = said.clauses()
  opening = clauses.first() else return false
  if not yes_words.is_yes_to_topic(said, opening) { return false }
  readings = clauses.map(clause => added_to_yes(clause))
  readings.has(:remark(:praise))
    and readings.all(reading => reading is :remark(:praise) | :yes | :ask_more | :unclear)
}

// What a clause means, apart from any yes that it begins with.
fn added_to_yes(clause: Sentence) -> Intent {
  added = if clause.starts(yes_words.plain) {
    clause.replacing(yes_words.plain, "")
  } else {
    clause
  }

  reading = conversation(added)

  // Praise of her hands doesn't ask to see them.
  if reading == :look and vocabulary.tone_of(added) == :praise { :remark(:praise) } else { reading }
}

// A yes or a no with nothing but a please or a thank you is an answer, and not a compliment.
fn polite_answer(said: Sentence) -> Intent? {
  short = said.replacing("thanks, thank you, please", "")
  if short.is_just(yes_words.plain) { :yes } else if short.is_just("no") { :no } else { none }
}

// A yes or a no, in a line that means nothing else.
fn yes_or_no(said: Sentence) -> Intent? {
  if yes_words.is_yes(said) { return :yes }
  if yes_words.is_of_course_not(said) { return :will_not }
  if said.starts("no, nope, nah, not now, not yet, i can not, i would rather not") { return :no }
  none
}
