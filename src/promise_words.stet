// Tells when a line is a promise, and what it promises.
import ./memory { Duty }
import ./sentence { Sentence }
import ./vocabulary

const oaths = "promise, swear, vow, my word, cross my heart"

pub const no_hints = "no hints, no hint, no clues, no help"

// Words that put what the player will do beyond tonight.
const lasting =
  "always, every, forever, when, whenever, tomorrow, next, one day, someday, send, buy"

pub fn is_refusal(said: Sentence) -> Bool {
  said.has("i can not promise, i will not promise, i do not promise, not promising, no promises")
}

// "I promise" is always one. So is "I'll …", unless it's about what the player is doing right now.
pub fn is_promise(said: Sentence) -> Bool {
  if is_refusal(said) or said.has("did i promise") { return false }
  if said.has("i promise, i swear, i vow") { return true }
  if said.has("you promise, promise me, you swear") { return false }
  if said.is_question() and not said.starts("i will, we will") { return false }
  if said.has(oaths) { return true }
  if not said.has("i will, we will, i am going to, i would never, i am not going to") {
    return false
  }

  if says_nothing_more(said) { return false }
  if said.is_negative() or said.has(lasting) { return true }
  vocabulary.need_meant(said) is none
    and not said.has("guess, bet, ask, wait, miss you, sleep, nap, say it is, say it was")
}

const filler: Set<Text> = Set.of(
  """
    i you we my your it that this to on do does have give will would not never no yes yeah ok okay of
    course sure fine all right well oh then promise swear vow word cross heart solemnly really meher
    """.words()
    .map(word => Text(word))
)

pub fn says_nothing_more(said: Sentence) -> Bool { said.words.all(word => filler.has(word)) }

// Returns none if the line is no more than "I promise".
pub fn duty_stated(said: Sentence) -> Duty? {
  if says_nothing_more(said) { return none }
  is_about_him = said.has("him, hint, hints, clue, clues") or vocabulary.men_named(said).has(:groom)
  is_about_telling = said.has("tell, help, hint, hints, clue, clues, show, say")
  is_denied = said.is_negative() or said.has(no_hints)
  if said.has("a word, a soul, keep quiet, lips are sealed, mouth shut") { return :no_hints }
  if is_about_him and is_about_telling and is_denied { return :no_hints }
  if said.has("help him, help bunty, help the groom, a hint") { return :help_him }
  if said.has("stay awake, keep awake, stay up") { return :stay_awake }
  if is_denied and said.has("sleep, asleep, doze, nod off") { return :stay_awake }
  if not is_denied and said.has("visit, come and see, come to see, come see, pune") {
    return :visit
  }

  :other
}
