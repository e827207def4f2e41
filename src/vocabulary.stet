// The words by which a player might refer to a picture, a man, a habit, a need or a topic, and
// those that give a remark its tone. Each list has commas between its phrases.
import ./cast { Habit, Man }
import ./chats { Chat }
import ./moods { Tone }
import ./motifs { Motif }
import ./needs { Need }
import ./sentence { Sentence }
import ./yes_words

// These may come before a question, and add nothing to it.
pub const lead_ins =
  "{yes_words.plain}, and, so, but, well, oh, now, then, wait, hey, please, meher"

// These only play for time.
pub const musing = "let me think, let me see, let me just think, let me just see"

table other_names(motif: Motif) -> Str {
  :peacock  => "bird, peahen"
  :mango    => "mangoes, mangos, paisley"
  :bicycle  => "bike, cycle"
  :kite     => "kites"
  :umbrella => "brolly"
  :train    => "trains, engine"
  :key      => "keys"
  :radio    => "wireless, transistor"
  :moon     => "crescent"
  :fish     => "goldfish"
}

// Words that bring a motif's story to mind without naming its picture. They stand for the whole
// story, whether or not she has told it. They aren't the things in things.stet, which have words of
// their own, though a word such as "sandal" is in both lists. A question that uses such a word is
// about the thing once its passage is told, and about the story until then.
table story_words(motif: Motif) -> Str {
  :peacock  => "samosa, samosas, newspaper, hero, chutney, interview, pigeons, gardens"
  :mango    => "dussehri, bandit, ballpoint, malihabad, fever"
  :bicycle  => "sandal, sandals, post office, guava, guavas, cyclist, bell, tuesdays"
  :kite     => "string, show off, neem, electricity bill, diwali, trousers"
  :umbrella => "monsoon, rain, raining, genius, hole, ventilation, lunch box"
  :train    => "delhi, suitcase, slowcoach, platform, paratha, parathas, footbridge, station"
  :key      => "roof, pickle, pickles, milkman, lime, locked"
  :radio    => "screws, expert, rafi, wire, pliers, cricket, dal"
  :moon     => "eclipse, astronomer, river, flask, torch, boatman"
  :fish     => "collector, deputy, nincompoop, hibiscus"
}

pub fn motifs_named(said: Sentence) -> List<Motif> {
  Motif.all.filter(
    motif => said.has_roughly(motif.name) or said.has(other_names(motif)) or said.has(motif.place)
  )
}

// Whether "no" comes straight before a word for the picture, or before "letter", with no
// punctuation between them.
pub fn says_no_to(said: Sentence, motif: Motif) -> Bool {
  var names = Set.of(said.words).keys().filter(word => Sentence(word).has_roughly(motif.name))
  for name in "{other_names(motif)}, {motif.place}, letter, letters".split(',') {
    names.push(name.trim())
  }

  names.any(name => said.has_unbroken("no {name}"))
}

pub fn motifs_alluded_to(said: Sentence) -> List<Motif> {
  Motif.all.filter(motif => said.has(story_words(motif)))
}

pub fn motifs_meant(said: Sentence) -> List<Motif> {
  named = motifs_named(said)
  if named.is_empty() { motifs_alluded_to(said) } else { named }
}

// What she calls the man in the story.
table nickname(motif: Motif) -> Str {
  :peacock  => "hero"
  :mango    => "bandit"
  :bicycle  => "fool"
  :kite     => "show off"
  :umbrella => "genius"
  :train    => "slowcoach"
  :key      => "idiot"
  :radio    => "expert"
  :moon     => "astronomer"
  :fish     => "nincompoop"
}

// In a guess, "the fool" stands for his story too, but "a fool" or "a genius" is only an opinion.
pub fn motifs_guessed(said: Sentence) -> List<Motif> {
  named = motifs_named(said)
  if not named.is_empty() { return named }
  opinions = Motif.all.map(motif => "a {nickname(motif)}, an {nickname(motif)}").join(", ")
  alluded = motifs_alluded_to(said.replacing(opinions, ""))
  Motif.all.filter(motif => {
    man = "the {nickname(motif)}"

    // If the line says which man it means by a story word, that outweighs his nickname, as in "the
    // idiot who ran over your sandal".
    is_explained =
      not alluded.is_empty() and said.has("{man} who, {man} with, {man} on, {man} in, {man} at")
    alluded.has(motif) or (said.has(man) and not is_explained)
  })
}

test "no word stands for two motifs" {
  motif = each(Motif.all)
  for word in other_names(motif).split(',') { expect motifs_named(Sentence(word)) == [motif] }
  for word in story_words(motif).split(',') {
    expect motifs_named(Sentence(word)).is_empty() and motifs_alluded_to(Sentence(word)) == [motif]
  }
}

table titles(man: Man) -> Str {
  :groom       => "bunty, buntys, groom, bridegroom, fiance, fiancé, husband, your man, jijaji"
  :brother     => "golu, brother"
  :father      => "papa, father, dad, daddy"
  :grandfather => "nanaji, nana, grandfather, grandpa, granddad"
}

pub fn men_named(said: Sentence) -> List<Man> { Man.all.filter(man => said.has(titles(man))) }

// Changes each title, such as "the groom" or "your dad", to the name that she calls him by.
pub fn with_usual_names(said: Sentence) -> Sentence {
  var plain = said
  for man in men_named(said) {
    phrases = titles(man).split(',').map(title => Text(title.trim()))
    for article in ["the ", "your ", "her ", ""] {
      plain =
        plain.replacing(phrases.map(title => article + title).join(","), man.called.lower_ascii())
    }
  }

  plain
}

table habit_words(habit: Habit) -> Str {
  :cardamom  => "cardamom, cardamoms"
  :tickets   => "ticket, tickets"
  :chalk     => "chalk"
  :biscuits  => "dog biscuit, dog biscuits"
  :hiccups   => "hiccup, hiccups"
  :humming   => "hums, humming"
  :ear       => "his ear, tugs, tugging"
  :apologies => "apologises, apologizes, apologised, apologising"
  :socks     => "sock, socks"
  :ink       => "ink, inky, cuff"
  :buttons   => "buttons, buttoned"
  :watches   => "watches"
}

pub fn habit_meant(said: Sentence) -> Habit? {
  Habit.all.first_where(habit => said.has(habit_words(habit)))
}

// Other forms of a habit's verb. They don't ask about the habit, but they do mention it.
table other_forms(habit: Habit) -> Str? {
  :humming   => "hum, hummed"
  :ear       => "tug, tugged"
  :apologies => "apologise, apologize"
  else       => none
}

pub fn mentions_a_habit(said: Sentence) -> Bool {
  habit_meant(said) is not none
    or Habit.all.any(habit => other_forms(habit) is some(forms) and said.has(forms))
}

test "another form of a habit's verb mentions it, and doesn't ask about it" {
  said = Sentence(each("he hummed", "a tug", "did he apologise?"))
  expect mentions_a_habit(said) and habit_meant(said) is none
}

test "a habit is known by the words in the player's notes" {
  habit = each(Habit.all)
  expect habit_meant(Sentence(habit.label)) == habit
}

pub table need_words(need: Need) -> Str {
  :tea   => "tea, chai, cup, sip, drink, thirsty"
  :nose  => "nose, scratch, itch, itchy, itching"
  :lemon => "lemon, sugar, dab, saucer"
  :hair  => "hair, tuck, strand, pin"
  :snack => "laddoo, laddoos, ladoo, laddu, feed, snack, sweets, hungry, food"
  :shawl => "shawl, blanket, wrap, are you cold"
}

pub fn need_meant(said: Sentence) -> Need? {
  Need.all.first_where(need => said.has(need_words(need)))
}

// Every word for a picture.
pub fn pictures() -> Text {
  Motif.all.map(motif => "{motif.name}, {other_names(motif)}").join(", ")
}

// Every word that may stand for a story in a guess.
pub fn stories() -> Text {
  Motif.all.map(motif => "{motif.place}, {story_words(motif)}, {nickname(motif)}").join(", ")
    + ", {pictures()}"
}

pub fn pictures_and_men() -> Text {
  ([pictures()] + Man.all.map(man => Text(titles(man)))).join(", ")
}

// Every story word, and her small talk by the titles that she gives it.
pub fn other_topics() -> Text {
  allusions = Motif.all.map(motif => Text(story_words(motif)))
  (allusions + Chat.all.map(chat => chat.title.lower_ascii())).join(", ")
}

const praise_words = """
  beautiful, lovely, pretty, gorgeous, stunning, wonderful, amazing, sweet, cute, adorable, radiant,
  romantic, perfect, clever, brilliant, brave, lucky, nice, great, best, aw, aww, awww, wow,
  love you, love it, love that, proud, happy for you, congratulations, thank you, thanks
  """

const teasing_words = """
  silly, stupid, idiot, ugly, ridiculous, boring, liar, fibber, daft, mad, crazy, awful, terrible,
  bossy, spoilt, spoiled, drama, dramatic, hopeless, shameless, sneaky, devious, wonky, grumpy,
  shut up, hate you, look like, looks like, stop complaining
  """

const comfort_words = """
  hug, comfort, there there, not cry, not worry, not be sad, not be scared, not be afraid, cheer up,
  be fine, be okay, be ok, be all right, be alright, be happy, it is okay, it is ok, i am here,
  it is all right, miss you, missed you, wipe, tears, i understand, poor you, poor thing, breathe,
  come here, ignore her, never mind, not alone, loves you
  """

pub fn tone_of(said: Sentence) -> Tone? {
  if said.has("sorry, forgive me, my fault, i apologise, i apologize") { return :apology }
  if said.has(comfort_words) { return :comfort }
  if said.has("ha, haha, hahaha, hehe, lol, funny, hilarious, laugh, joke") { return :laughter }

  if said.starts("you should, you could have, you ought, you must, just tell") { return :advice }

  // The player's own news is neither praise nor teasing, whatever its words, unless it mentions
  // her.
  is_about_player =
    said.starts("i am, i was, i had, i have, i feel, i felt, i wish, i once, i miss, my")
  if is_about_player and not said.has("you, your") { return :confiding }

  // "Not" turns praise into teasing and back, except in "isn't it lovely?"
  is_denied = said.has("not") and not said.starts("is not, are not, do not you")
  if said.has(teasing_words) and not said.has("look like a queen, look like a princess") {
    return if is_denied { :praise } else { :teasing }
  }

  if said.has(praise_words) {
    return if is_denied { :teasing } else { :praise }
  }

  none
}

fn chat_words(chat: Chat) -> Str {
  match chat {
    :aunts => """
      aunt, aunts, auntie, aunties, aunty, masi, chachi, bua, singing, song, songs, drum,
      downstairs, family
      """
    :mother => "ma, mother, mum, mom, mummy, amma"
    :courtship => "meet, met, march, propose, proposal, arranged"
    :love => "in love, love him, you sure, why him, about love"
    :henna => "henna, mehndi, mehendi, stain, paste, shabnam"
    :wedding => "wedding, tomorrow, married, marriage, marry, dress, skirt, horse, guests"
    :leaving => "pune, home, homesick, leaving, moving, house"
    :friendship => """
      of us, about us, about me, of me, school, friend, friends, remember when, miss me, postcards
      """
    :herself => """
      how are you, how i am, feel, feeling, nervous, scared, frightened, excited, yourself,
      you happy, you ok, you okay, you all right, you alright, you tired, is wrong, the matter
      """
  }
}

pub fn chat_meant(said: Sentence) -> Chat? {
  Chat.all.first_where(chat => said.has(chat_words(chat)))
}
