// Tells when a line is a promise, and what it promises.
import ./memory { Duty }
import ./needs { Need }
import ./sentence { Sentence }
import ./vocabulary
import ./yes_words

const oaths = "promise, swear, vow, my word, cross my heart"

const intentions = "i will, we will, i am going to, i would never, i am not going to"

pub const no_hints = "no hints, no hint, no clues, no help"

// Whether any part of the line refuses to promise.
pub fn refuses_to_promise(said: Sentence) -> Bool {
  said.clauses().any(clause => withholds_word(clause))
}

// Whether a no is about the promise that she wants, whatever else she has asked for.
pub fn turns_down_request(said: Sentence) -> Bool {
  refuses_to_promise(said) or asks_to_help(said) or queries_no_hints(said)
}

// Whether some clause begins with "let me", and asks to help him or to give him a hint.
pub fn asks_to_help(said: Sentence) -> Bool {
  said.clauses().any(clause => {
    plea = clause.replacing(vocabulary.lead_ins, "")
    plea.starts("let me") and duty_to_act(plea.before_denial()) == :help_him
  })
}

// Whether "no hints" or the like has a question mark in its own clause, and so protests at her
// request. In "no hints, ok?" the mark belongs to the next clause.
fn queries_no_hints(said: Sentence) -> Bool {
  said.clauses().any(clause => clause.has(no_hints) and clause.has_question_mark())
}

// What may come between "not" and "promise".
const hedges = """
  going to, able to, want to, give you, give, make, making, be, really, quite, even, honestly,
  exactly, a, any, more, such
  """

// Whether the clause has a "not" or a "no" before a word for promising.
fn withholds_word(clause: Sentence) -> Bool {
  // Every clause is asked this, often more than once, so the usual case is kept quick.
  speaks_of_promising = clause.words.any(
    word => word is "promise" | "promises" | "promising" | "swear" | "vow" | "word"
  )
  if not speaks_of_promising { return false }
  bare = clause.replacing("refuse to, never", "not").replacing(hedges, "")
  bare.has("not promise, not promises, not promising, not swear, not vow, not my word")
    or bare.has("no promise, no promises")
    or clause.is_just("i promise nothing")
}

// Whether a bare promise is one to do as she asked. A negative one, such as "I promise I won't",
// only is if she asked the player not to do something.
pub fn goes_along(said: Sentence, duty: Duty) -> Bool {
  duty.is_to_refrain() or not said.is_negative()
}

// "I promise" is always one. So is "I'll …", unless it says no more than a move in the game. `need`
// is what she's waiting for.
pub fn is_promise(said: Sentence, need: Need? = none) -> Bool {
  pledges = pledges_in(said)
  if pledges.any(pledge => pledge.has(oaths)) { return true }
  if pledges.is_empty() or says_nothing_more(said) { return false }

  // An offer only to try doesn't undo a refusal, as in "I can't promise, but I'll try".
  if refuses_to_promise(said)
      and pledges.all(pledge => says_only(pledge, intentions, "try, do, my, best")) {
    return false
  }

  not is_just_a_move(said, need) and not is_just_a_move(without_questions(said), need)
}

// The clauses that give the player's word. What's beside them makes no difference.
fn pledges_in(said: Sentence) -> List<Sentence> {
  said.clauses().filter(clause => is_pledge(clause))
}

fn is_pledge(clause: Sentence) -> Bool {
  if withholds_word(clause) or clause.has("did i promise") or clause.starts("if i will, if i can") {
    return false
  }

  if clause.has("i promise, i swear, i vow") { return true }
  if clause.has("you promise, promise me, you swear") { return false }
  clause.has("{oaths}, {intentions}")
    and (not clause.is_question() or clause.starts("i will, we will") or sets_a_scene(clause))
}

fn without_questions(said: Sentence) -> Sentence {
  sentence.joined(said.clauses().filter(clause => is_pledge(clause) or not clause.is_question()))
}

// Whether an opening "when" or "where" only says when or where a promise will be kept, as in "when
// you're in Pune I'll visit". A verb straight after it would make a real question.
fn sets_a_scene(said: Sentence) -> Bool {
  ["when" | "where", second, ..] = said.words else return false
  said.has(intentions) and not ["is", "are", "was", "were", "do", "does", "did", "will"].has(second)
}

fn is_just_a_move(said: Sentence, need: Need?) -> Bool {
  is_a_guess(said)
    or (need is some(wanted) and is_offer(said, wanted))
    or Need.all.any(unasked => says_only(said, vocabulary.need_words(unasked), nursing))
    or is_a_choice(said)
    or says_only(said, "wait, sleep, nap", resting)
    or says_only(said, "miss you", "so, very, much, really, terribly, too")
}

// Whether the line has one of the key phrases, and nothing else but small words and these others.
// A word that isn't listed leaves room for doubt, and so makes the line a promise.
fn says_only(said: Sentence, key: Str, others: Str) -> Bool {
  said.has(key) and said.has_only("{others}, {key}, {small_words}")
}

const small_words = """
  do not worry, no problem, {yes_words.plain}, i will, we will, i am going to, i think, oh, sorry,
  well, then, now, next, first, just, please, here, meher, the, a, some, one, of, it, that, your, her
  """

const nursing = """
  from the chair, from the windowsill, from the saucer, from under the bed, in the shawl, hold still,
  hang on, come here, right away, at once, wait, hold, you, for, on, up, away, back, round, around,
  behind, and, more, little, gently, poor, ear, eye, shoulders
  """

// These might mean another day, unless she's waiting for the thing.
const fetching = "bring, get, fetch, make, give, put, fix, pass, pour"

pub const resting = """
  go to, take, have, for, bit, little, while, moment, minute, until, till, two, four, breakfast
  """

// Words that put a guess beyond tonight.
const lasting =
  "always, every, forever, when, whenever, tomorrow, next, one day, someday, send, buy"

fn is_a_guess(said: Sentence) -> Bool {
  said.has("will guess, to guess, just guess, a guess, will bet, will say it is, will say it was")
    and not said.is_negative()
    and not said.has(lasting)
}

// Whether the line says that the player will give her what she's waiting for, and no more.
pub fn is_offer(said: Sentence, need: Need) -> Bool {
  said.has(intentions) and is_only_about(said, need)
}

// Whether it says that she can't have it, and no more.
pub fn withholds(said: Sentence, need: Need) -> Bool {
  denials = "i can not, i would rather not, your own, yourself"
  none_of_it = vocabulary.need_words(need).split(',').map(word => "no {word.trim()}").join(",")
  (said.has(denials) or said.has_unbroken(none_of_it))
    and is_only_about(said.replacing("{denials}, no", ""), need)
}

fn is_only_about(said: Sentence, need: Need) -> Bool {
  says_only(
    said,
    "hold it, get it, fetch it, fix it, do it, {vocabulary.need_words(need)}",
    "{nursing}, {fetching}, hands, palms, {vocabulary.pictures_and_men()}, is",
  )
}

// Whether the line picks something for her to talk about, and no more.
fn is_a_choice(said: Sentence) -> Bool {
  choosing = "try, pick, choose, start with, ask about, ask you about, hear about, hear"
  topics = "{vocabulary.pictures_and_men()}, {vocabulary.other_topics()}"
  said.has(choosing) and says_only(said, topics, "{choosing}, story, again")
}

const filler: Set<Text> = Set.of(
  """
    i you we my your it that this to on do does have give will would not never no yes yeah ok okay of
    course sure fine all right well oh then promise swear vow word cross heart solemnly really meher
    pinky
    """.words()
    .map(word => Text(word))
)

pub fn says_nothing_more(said: Sentence) -> Bool { said.words.all(word => filler.has(word)) }

// The words in which she might be promised just what she has asked.
table echo_words(duty: Duty) -> Str {
  :no_hints   => "tell, say, help, anyone, anything, nothing, a thing"
  :stay_awake => "be, stay, keep, wide, awake"
  else        => "come, be there"
}

// Whether the line promises what she has asked and nothing else, whatever other remarks it makes.
pub fn echoes(said: Sentence, duty: Duty) -> Bool {
  if says_nothing_more(said) and not goes_along(said, duty) { return false }

  // An opening "no" contradicts her, unless the rest is negative too or is sworn: "no, I won't"
  // agrees.
  is_contrary = said.clauses().first() is some(opening) and opening.is_just("no")
  if is_contrary and not said.is_negative() and not said.has(oaths) { return false }
  pledges = pledges_in(said)
  not pledges.is_empty() and pledges.all(pledge => {
    if says_nothing_more(pledge) { return goes_along(pledge, duty) }
    says_nothing_more(pledge.replacing(echo_words(duty), ""))
      and pledge.is_negative() == (duty == :no_hints)
  })
}

// Whether a promise leaves it to her request to say what it's about, as "I won't tell" may.
pub fn leaves_it_open(said: Sentence, stated: Duty?) -> Bool {
  stated is none | some(:other)
    or (stated == :no_hints and not pledges_in(said).all(pledge => says_nothing_more(pledge)))
}

// A promise at breakfast is said to him, so "you" is the groom, unless the line names her.
pub fn duty_at_breakfast(said: Sentence) -> Duty {
  if said.has("meher") { return duty_stated(said) else :other }
  if pledges_in(said).any(pledge => pledge.is_negative()) and echoes(said, :no_hints) {
    return :no_hints
  }

  duty_stated(said, is_to_him: true) else :other
}

// Returns none if the line is no more than "I promise".
pub fn duty_stated(said: Sentence, is_to_him: Bool = false) -> Duty? {
  if says_nothing_more(said) { return none }
  var deeds = pledges_in(said).filter(pledge => not says_nothing_more(pledge)), is_forsworn = false

  // In "Help him? Never, I swear" the deed and its denial each have a clause to themselves.
  if deeds.is_empty() {
    deeds = said.clauses()
    is_forsworn = deeds.any(clause => says_nothing_more(clause) and clause.is_negative())
  }

  if is_to_him { deeds = deeds.map(deed => about_him(deed)) }
  duties = deeds.filter_map(deed => if is_forsworn { duty_to_refrain(deed) } else { duty_in(deed) })
  duties.first() else (if opens_with_no_hints(said) { :no_hints } else { :other })
}

fn opens_with_no_hints(said: Sentence) -> Bool {
  said.starts(no_hints)
    and not queries_no_hints(said)
    and said.clauses().first() is some(opening)
    and keeps_only_hints(opening)
}

fn about_him(deed: Sentence) -> Sentence {
  var turned = deed.replacing("your name", "his name")
  for word in ["tell", "telling", "help", "give", "giving", "show", "to", "for"] {
    turned = turned.replacing("{word} you", "{word} him")
  }

  turned
}

fn duty_in(clause: Sentence) -> Duty? {
  deed = clause.before_denial()
  if deed.has(hushing) and keeps_only_hints(clause) { return :no_hints }

  // Words after "keep quiet" are the secret, and not the deed: "I'll keep quiet about Pune" isn't
  // about visiting.
  if duty_to_act(deed.up_to(hushing)) is some(duty) { return duty }
  if clause.is_negative() or clause.has(no_hints) { duty_to_refrain(clause) } else { none }
}

fn is_about_him(said: Sentence) -> Bool {
  said.has("him") or vocabulary.men_named(said).has(:groom)
}

fn duty_to_act(deed: Sentence) -> Duty? {
  if deed.has("help him, help bunty, help the groom") { return :help_him }
  if deed.has("give a hint, drop a hint") or (deed.has("a hint") and is_about_him(deed)) {
    return :help_him
  }

  if deed.has("stay awake, keep awake, stay up") { return :stay_awake }
  if deed.has("visit, come and see, come to see, come see, pune") { return :visit }
  none
}

fn duty_to_refrain(clause: Sentence) -> Duty? {
  // Words after "tell" or "hint" are the secret, and not the deed: "I won't tell him you fell
  // asleep" isn't about staying awake.
  deed = clause.up_to("{telling}, {hinting}")
  if keeps_only_hints(clause) and not deed.has(hushing) { return :no_hints }
  if is_about_him(deed) and deed.has("help") { return :no_hints }
  if deed.has("sleep, asleep, doze, nod off") { return :stay_awake }
  none
}

const telling = """
  tell, telling, say, saying, mention, reveal, show him, show bunty, let him know, let bunty know,
  a word, one word, a single word, a soul, a single soul, a living soul
  """

const hushing = "keep quiet, my lips are sealed, lips are sealed, mouth shut"

const hinting = "hint, hints, clue, clues, no help"

// What he's after at breakfast.
const quarry = """
  {hinting}, letter, letters, his name, the name, bunty is name, real name, where to look,
  which picture, which pictures, which story, which stories, hiding places
  """

// These say neither what's kept quiet, nor that it's kept from anyone but him.
const trimmings = """
  do not worry, trust me, you know, promise you, give you my word, you have my word, on my life,
  that is a promise, that i, no i, yes i, yeah i, meher i, him meher, cross my heart, my word,
  not forget to, never forget to, he will not get, he will get, he gets, from me, out of me,
  or help, help or, no matter what, no matter how much, however much, when he, he begs, he asks,
  begs, asks, at breakfast, in the morning, tomorrow, tonight, at all, so much as, of course,
  all right, ok, okay, sure, fine, oh, well, so, then, and, or, honestly, obviously, really,
  absolutely, definitely, certainly, solemnly, pinky, promise, swear, vow, i, we, am, going, will,
  would, be, to, not, never, ever, even, just, give, breathe, keep my, for, him, bunty, anyone,
  anybody, no one, nobody, anything, nothing, a, single, thing
  """

// These may say more about the quarry, as in "where you hid the letter in the mango".
const whereabouts = """
  you hid, you have hidden, your hands, her hands, look at, about, what, where, which, how, find,
  is, are, has, have, hidden, hiding, in, on, of, the, his, any, no, one, more, little, tiny,
  smallest, slightest, drop, giving, show, away, picture, pictures
  """

// Whether a promise not to tell says no more than that, or keeps nothing but his quarry from him.
// A word that isn't listed leaves room for doubt, and so makes it a general promise.
fn keeps_only_hints(clause: Sentence) -> Bool {
  is_about_telling = clause.has("{telling}, {hushing}, {hinting}")
    or (clause.has("give, giving, show") and clause.has(quarry))
  if not is_about_telling or clause.has("have a clue, have no clue") { return false }
  said = vocabulary.with_usual_names(clause)
  var listed = "{telling}, {hushing}, {trimmings}"
  if said.has(quarry) {
    listed = "{quarry}, {listed}, {whereabouts}, {vocabulary.pictures()}"
  }

  said.has_only(listed)
}
