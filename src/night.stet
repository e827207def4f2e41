// The night itself: takes the player's lines one at a time, from midnight until breakfast.
part answering, asking, caring, following_up, guessing, hours, promising, quoting, responding
part secrecy, taking_back

import ./cast { Habit, Man }
import ./chats { Chat }
import ./clock { Minute, Stain, breakfast_time }
import ./house { Event }
import ./intent { Awaited, Intent, Topic }
import ./memory { Duty, Flavor, Memory, Promise, Remark }
import ./moods { Mood, Tone }
import ./motifs { Motif }
import ./needs { Need }
import ./notes
import ./page { Page }
import ./portraits
import ./promise_words
import ./puzzle { Puzzle, letters_before_naming }
import ./secret { Position, Secret, name_size }
import ./sentence { Sentence }
import ./stories
import ./tellings
import ./things { Thing }
import ./vocabulary
import ./voice { Voice }

// What things cost, in minutes. Anything that tells the player nothing new is free.
const story_minutes = 10
const word_minutes = 5

// A promise that she has asked for, and the time on the status line after she did.
data Request { duty: Duty, at: Minute }

pub type Night {
  pub readonly puzzle: Puzzle,
  pub readonly memory: Memory = Memory(),
  pub readonly now: Minute = 0,
  pub readonly answered: List<Thing> = [],  // in the order that she first answered them
  mood: Mood = :easy,
  mood_since: Minute = 0,
  need: Need? = none,
  need_since: Minute = 0,
  goodwill: Int = 0,  // kindnesses when she needed them, less the times she was let down
  voice: Voice = Voice(),
  in_hand: Motif? = none,       // the story that "it" refers to
  last_topic: Topic? = none,    // what "go on" refers to
  awaited: List<Awaited> = [],  // a reply can end with two questions
  requested: Request? = none,   // her latest, until it's granted or refused
  last_quoted: Minute = 0,
  last_offered: Size = 0,
  sulks_until: Minute = 0,  // she hears no guess before this
  chats_had: Set<(Chat, Stain)> = Set(),
  asides_told: Set<Motif> = Set(),
}
  claim every method { @puzzle.secret == old @puzzle.secret }
  claim every method { memory.is_kept_in(old @memory.promises, @memory.promises) }

  claim every method { old @now <= @now }

  // She never loses her place in a story, and only moves it on by telling more.
  claim every method {
    every motif: Motif {
      (earlier, later) = (old @puzzle.passages_told(motif), @puzzle.passages_told(motif))
      earlier == later or (earlier < later and Puzzle.tell called)
    }
  }

  // She has only answered or offered things whose passages she has told, and counts each answer
  // once.
  claim every thing in @answered {
    @puzzle.has_told(thing) and @answered.count(other => other == thing) == 1
  }
  claim every asked in @awaited {
    if asked is :topic(topic) { @may_discuss(topic) }
  }
  claim @last_topic is not some(:thing(_))

  // When her reply ends, she's waiting for an answer to every request that it made.
  claim every method {
    every request(duty) returned _ { @awaited.has(:promise(duty)) }
  }
  claim every method {
    every Night.witness(_, event, _) returned _ {
      if event.effect is :needs(need) { @awaited.has(:care(need)) }
    }
  }

  // She only has a request open if she made it.
  claim every method {
    every duty: Duty {
      if @awaited.has(:promise(duty)) { (old @awaited).has(:promise(duty)) or request(duty) called }
    }
  }
  claim every method {
    if @requested is some(latest) { @requested == old @requested or request(latest.duty) called }
  }

  // She asks for no promise in the reply that ends the night, since I couldn't answer.
  claim every method {
    if @is_over() and not (old self).is_over() { request never called }
  }

pub fn Night.new(take secret: Secret) -> Night {
  claim result.puzzle == Puzzle(secret)

  Night { puzzle: Puzzle(secret) }
}

pub fn Night.is_over(self) -> Bool { @now == breakfast_time }

fn Night.stain(self) -> Stain { clock.stain_at(@now) }

pub fn Night.status(self) -> Text {
  var parts: List<Text> = ["{clock.on_the_clock(@now)} am", @stain().color, @puzzle.spelling()]
  if @mood != :easy { parts.push(@mood.name) }
  if @need is some(need) { parts.push(need.label) }
  "[ {parts.join(" | ")} ]"
}

fn Night.meaning_of(self, said: Sentence) -> Intent {
  claim if result is :ask(topic) { @may_discuss(topic) }

  // A no to her request for a promise is always heard as refusing that promise.
  claim if result == :no and (any asked in @awaited { asked is :promise(_) }) {
    not promise_words.turns_down_request(said)
  }

  usual = intent.understand(said, @need, @awaited, knows_names: @puzzle.allows_naming())
  if @thing_asked_about(said, usual) is some(thing) { :ask(:thing(thing)) } else { usual }
}

fn Night.has_just_asked_for_care(self) -> Bool { intent.asks_for_care(@awaited) }

pub fn Night.hear(edit self, line: Str, edit page: Page) -> Finality {
  // She reads the line, responds once, and does nothing else. So the claims on `respond` hold here.
  claim Night.respond.calls.size == 1
  claim before Night.respond(night, words, said, meaning, agreed, reply) {
    identical((night, reply), (old self, old page))
      and words == line
      and said == Sentence(line)
      and meaning == night.meaning_of(said)
      and agreed == night.agreed_to(said, meaning)
  }

  claim every Night.respond(night, _, _, _, _, reply) returned _ {
    identical((night, reply), (self, page))
  }

  // A line is binding just when she answers a guess, at a story or at his name, or stores a
  // promise.
  claim (result == :binding)
    == (Puzzle.guess called
      or Puzzle.is_his_name called
      or @memory.promises != old @memory.promises)
  claim if result != :binding { @can_return_to(old self) }

  // Oops reaches past just the glances, which change nothing.
  claim (result == :glance)
    == (result != :binding
      and (old self).meaning_of(Sentence(line)) is :look | :notes | :things | :ask_promises)
  claim if result == :glance { identical(self, old self) }

  // Until three letters are found, she checks no word against his name or the ones he could have.
  claim if old @puzzle.letters_found() < 3 {
    secret.is_a_name never called and Puzzle.is_his_name never called
  }

  // The game's own claims rely on these two.
  claim @memory.adds_only(old @memory, line, old @now)
  claim before memory.quoted(words) { (old @memory).has_words(words) or words == line }

  said = Sentence(line)
  meaning = @meaning_of(said)
  agreed = @agreed_to(said, meaning)
  finality = @finality_of(meaning, agreed)
  @respond(line, said, meaning, agreed, edit page)
  finality
}

// What she does when she can't follow.
fn Night.drift(edit self, said: Sentence, edit page: Page) {
  page.add(@voice.pick([
    "“Mm?” Her eyes had closed. “Sorry. That went in one ear and lay down.”",
    "She yawns, with no hand to put in front of it. “I didn't follow a word of that.”",
    "“You sound like someone talking in the next room,” she says drowsily.",
    "She nods wisely, and the nod keeps going until her chin hits her necklace. “What? I'm awake.”",
  ]))
  @offer_in_place_of(said, edit page)
}

// `said` is a line that she can't follow.
fn Night.offer_in_place_of(edit self, said: Sentence, edit page: Page) {
  if @thing_to_offer(said) is some(thing) { return @offer(:thing(thing), edit page) }
  @offer_topic(edit page)
}

// The topics on which she has something new to say. Small talk waits for the puzzle's.
fn Night.fresh_topics(self) -> List<Topic> {
  motifs = Motif.all.filter(motif => @puzzle.has_more(motif, @stain()))
  men = Man.all.filter(man => @puzzle.has_more_habits(man) and @will_discuss(man))
  var topics = motifs.map(motif => Topic.motif(motif))

  // The men are spread among the stories, since the puzzle needs both.
  for at, man in men { topics.insert(min(2 * at + 1, topics.size), :man(man)) }
  if not topics.is_empty() { return topics }
  Chat.all.filter(chat => not @chats_had.has((chat, @stain()))).map(chat => Topic.chat(chat))
}

fn Night.offer_topic(edit self, edit page: Page) {
  claim @awaited.size == old @awaited.size + 1 and @awaited.last() is some(:topic(_))
  claim identical(self, Night {
    ..old self,
    awaited: @awaited,
    voice: @voice,
    last_offered: @last_offered,
  })

  var topics = @fresh_topics()
  if topics.is_empty() { topics = Motif.all.map(motif => Topic.motif(motif)) }
  at = @last_offered % topics.size
  @last_offered = at + 1
  @offer(topics[at], edit page)
}

fn Night.offer(edit self, topic: Topic, edit page: Page) {
  proved require @may_discuss(topic)

  @awaited.push(:topic(topic))
  frame = @voice.pick([
    "Shall I tell you about $topic?",
    "Ask me about $topic. I could do that one in my sleep.",
    "There's always $topic. Do you want $topic?",
  ])
  page.add_speech(frame.replace("$topic", title(topic)))
}

fn title(topic: Topic) -> Text {
  match topic {
    :motif(motif) => "the {motif.name}"
    :man(man) => man.called
    :chat(chat) => chat.title
    :thing(thing) => thing.title()
  }
}

fn Night.talk_about(edit self, topic: Topic, edit page: Page) {
  proved require @may_discuss(topic)
  claim @has_only_waited(old self)
  claim @times_her_request(old self)
  claim @memory.adds_nothing(old @memory)
  claim before memory.quoted(words) { (old @memory).has_words(words) }

  if topic is not :thing(_) { @last_topic = topic }  // After a thing, "go on" means its story.
  match topic {
    :motif(motif) => @tell_story(motif, edit page)
    :man(man) => @describe(man, edit page)
    :chat(chat) => @chat(chat, edit page)
    :thing(thing) => @follow_up(thing, edit page)
  }
}
