// Works out what the player means by a line.
part answer_words, care_words, name_words, sleep_words

import ./cast { Habit, Man }
import ./chats { Chat }
import ./guess_words
import ./memory { Duty }
import ./moods { Tone }
import ./motifs { Motif }
import ./needs { Need }
import ./promise_words
import ./secret
import ./sentence { Sentence }
import ./things { Thing }
import ./vocabulary
import ./yes_words

pub type Topic = motif(Motif) | man(Man) | chat(Chat) | thing(Thing)

// What she has just asked, which a yes or a no would answer.
pub type Awaited = topic(Topic) | care(Need) | promise(Duty)

pub type Intent =
  | help
  | quit
  | look
  | notes
  | things
  | ask(Topic)
  | ask_more  // about the last topic
  | ask_who
  | ask_habit(Habit)
  | ask_name
  | guess(Motif?, Man)  // with no motif, it's about the story in hand
  | guess_several
  | doubt  // says who a story isn't about
  | guess_name(Text)
  | care(Need)
  | remark(Tone)
  | promise(Duty?)  // with no duty, it's a bare "I promise"
  | ask_promises
  | greet
  | yes  // to her last question, and to any request for a promise that it `agrees` to
  | no  // to her last question
  | refuse_promise(Duty)  // a no to that request, whatever she has asked since
  | will_not  // which agrees if she has asked the player not to do something
  | wait
  | sleep
  | unclear

// A glance only looks something up, and changes nothing.
pub fn Intent.is_glance(self) -> Bool { self is :look | :notes | :things | :ask_promises }

// The first reading that fits wins. `need` is what she's waiting for, and `awaited` is what her
// last reply asked, in order. `knows_names` is whether she may let on which names he could have.
pub fn understand(
  said: Sentence,
  need: Need? = none,
  awaited: [Awaited] = [],
  knows_names: Bool = false,
) -> Intent {
  claim result is not :ask(:thing(_))  // Only the night knows which things she has told.

  has_just_offered = awaited.last() is some(:topic(_))
  meaning = promise(said, need, awaits_promise: latest_request(awaited) is not none)
    else command(said)
    // Breakfast has no such command.
    else (if said.is_just("things") { Intent.things } else { none })
    else naming(said, knows_names)
    else guess_words.guess_in(said)
    else (if has_just_offered and accepts_topic_with_praise(said) { Intent.yes } else { none })
    else tending(said, need, has_just_asked: asks_for_care(awaited))
    else (if awaited.has(:promise(:no_hints)) and is_plea_for_him(said) { Intent.no } else { none })
    else conversation(said)
  aimed(said, meaning, need, awaited)
}

fn conversation(said: Sentence) -> Intent {
  polite_answer(said)
    else opinion(said)
    else subject(said)
    else rest(said)
    else attention(said)
    else reply(said)
    else :unclear
}

// Whether a line keeps this meaning even if it asks about a thing.
pub fn outranks_things(said: Sentence, meaning: Intent, need: Need?, has_just_asked: Bool) -> Bool {
  match meaning {
    :promise(_) | :ask_promises | :care(_) => true
    :guess(_, _) | :guess_several | :guess_name(_) | :doubt => true
    :remark(_) => not wants_to_know(said)
    :no | :refuse_promise(_) => promise_words.refuses_to_promise(said)
    :yes => has_just_asked or (need is not none and yes_words.hands_over(said))
    else => false
  }
}

// Which of the things that she has told the line might be asking about.
pub fn things_asked_about(said: Sentence, told: [Thing]) -> List<Thing> {
  claim every thing in result { told.has(thing) }

  pictures = vocabulary.motifs_named(said)
  among = told.filter(thing => pictures.is_empty() or pictures.has(thing.motif))
  if wants_to_know(said) { things.mentioned_in(said, among) } else { things.named_by(said, among) }
}

fn wants_to_know(said: Sentence) -> Bool {
  is_real_question(said)
    or said.has("tell me about, tell me more about")
    or said.replacing(vocabulary.lead_ins, "").starts("tell me, describe, ask about, ask her about")
}

// Whether the line asks for an answer. It needs a question mark that isn't only on a closing "ok?",
// or else a question word that doesn't begin a remark, as it does in "what a dance".
pub fn is_real_question(said: Sentence) -> Bool {
  is_tagged = said.clauses() is [_, .., last] and last.is_just("ok, okay, all right, alright")
  if said.has_question_mark() and not is_tagged { return true }
  bare = said.replacing(vocabulary.lead_ins, "")
  match bare.words {
    ["what", "a" | "an", ..] | ["when", "i" | "you" | "he" | "the", ..] => false
    ["how", quality, ..] if vocabulary.tone_of(Sentence(quality)) is not none =>
      bare.words is [_, _, "is" | "was" | "were", ..]
    else => bare.starts_like_a_question() or bare.starts("whose, can you, could you, have you")
  }
}

fn promise(said: Sentence, need: Need?, awaits_promise: Bool) -> Intent? {
  if promise_words.is_promise(said, need) {
    stated = promise_words.duty_stated(said)
    is_answer = awaits_promise and stated == :other and grants_request_first(said)
    return if is_answer { :yes } else { :promise(stated) }
  }

  if promise_words.refuses_to_promise(said) { return :no }
  if said.has("promises, promised, did i promise") { return :ask_promises }
  if promise_words.says_nothing_more(said) and said.has("will not, never") { return :will_not }
  none
}

pub fn command(said: Sentence) -> Intent? {
  if said.is_just("help, h, help me, commands, how do i play, what can i say, what do i do") {
    return :help
  }

  if said.is_just("quit, q, exit, quit game, bye, goodbye") { return :quit }
  if said.is_just("look, l, hands, hand, palms, letters, time, what time is it, what is the time") {
    return :look
  }

  if said.is_just("notes, n, clues, suspects, my notes, show notes, hint, what do i know") {
    return :notes
  }

  if said.is_just("promises, my promises, what did i promise") { return :ask_promises }

  none
}

// This isn't one of `command`'s, since breakfast has no such command.
pub fn is_oops(said: Sentence) -> Bool { said.is_just("oops, undo") }

// A statement about a picture or a man is a remark if it has a tone, and not a request to hear
// about them: "the peacock looks like a chicken".
fn opinion(said: Sentence) -> Intent? {
  is_statement = said.starts("what a, what an, sorry, i am sorry")
    or (said.has("is, was, are, looks, sounds") and not said.is_question() and not said.has("tell"))
  if not is_statement or vocabulary.need_meant(said) is not none { return none }
  if vocabulary.motifs_meant(said).is_empty() and vocabulary.men_named(said).is_empty() {
    return none
  }

  :remark(try vocabulary.tone_of(said))
}

// A request to hear about a story, a man or a habit, or to see her hands.
fn subject(said: Sentence) -> Intent? {
  if vocabulary.motifs_meant(said).first() is some(motif) { return :ask(:motif(motif)) }
  if said.has("love bunty") { return :ask(:chat(:love)) }
  if vocabulary.men_named(said).first() is some(man) { return :ask(:man(man)) }
  if vocabulary.habit_meant(said) is some(habit) { return :ask_habit(habit) }
  if said.is_just("him") or said.has("about him, is he like, his habits, describe him") {
    return :ask(:man(:groom))
  }

  if said.has("your hands, her hands, the hands, your palms, pictures, designs") { return :look }
  none
}

// Care, small talk or a remark.
fn attention(said: Sentence) -> Intent? {
  tone = vocabulary.tone_of(said)

  // Praise or teasing that's aimed at her outweighs a need's word, as in "your hair is lovely". Any
  // other tone doesn't.
  if tone is some(:praise | :teasing) and said.starts("your, you, what a") {
    return :remark(try tone)
  }

  if vocabulary.need_meant(said) is some(need) { return :care(need) }
  if vocabulary.chat_meant(said) is some(chat)
      and (tone is none or said.is_question() or chat == :aunts) {
    return :ask(:chat(chat))
  }

  :remark(try tone)
}

// The short lines that only make sense as a reply to what she has just said.
fn reply(said: Sentence) -> Intent? {
  if said.starts("hello, hi, hey, namaste, good evening, good morning") { return :greet }
  if said.starts("who, but who, so who") and not said.has("you") { return :ask_who }
  if said.has(
    "more, what else, go on, carry on, continue, what happened, then what, and then, the truth"
  )
      or said.is_just("why, really, and, so, then, how, when, where, again, why not")
      or (said.is_question()
        and said.has("did you, did he, did it, did not you, was he, were you")) {
    return :ask_more
  }

  yes_or_no(said)
}
