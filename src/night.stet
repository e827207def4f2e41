// The night itself: takes the player's lines one at a time, from midnight until breakfast.
part asking, caring, guessing, hours, promising, quoting, secrecy

import ./cast { Habit, Man }
import ./chats { Chat }
import ./clock { Minute, Stain, breakfast_time }
import ./house { Event }
import ./intent { Intent, Topic }
import ./memory { Duty, Flavor, Memory, Promise, Remark }
import ./moods { Mood, Tone }
import ./motifs { Motif }
import ./needs { Need }
import ./notes
import ./page { Page }
import ./portraits
import ./puzzle { Puzzle }
import ./secret { Position, Secret, name_size }
import ./sentence { Sentence }
import ./stories
import ./tellings
import ./vocabulary
import ./voice { Voice }

// What things cost, in minutes. Anything that tells the player nothing new is free.
const story_minutes = 10
const word_minutes = 5

// What she has just asked, which a "yes" or a "no" would answer.
type Awaited = topic(Topic) | care(Need) | promise(Duty)

pub type Night {
  pub readonly puzzle: Puzzle,
  pub readonly memory: Memory = Memory(),
  pub readonly now: Minute = 0,
  mood: Mood = :easy,
  mood_since: Minute = 0,
  need: Need? = none,
  need_since: Minute = 0,
  goodwill: Int = 0,  // kindnesses when she needed them, less the times she was let down
  voice: Voice = Voice(),
  in_hand: Motif? = none,       // the story that "it" refers to
  last_topic: Topic? = none,    // what "go on" refers to
  awaited: List<Awaited> = [],  // a reply can end with two questions
  requested: Duty? = none,      // what a bare "I promise" would promise
  last_quoted: Minute = 0,
  last_offered: Size = 0,
  sulks_until: Minute = 0,  // she hears no guess before this
  chats_had: Set<(Chat, Stain)> = Set(),
  asides_told: Set<Motif> = Set(),
}
  claim every method { @puzzle.secret == old @puzzle.secret }
  claim every method { memory.is_kept_in(old @memory.promises, @memory.promises) }

  claim every method { old @now <= @now }

  // She never loses her place in a story, and only moves it on by telling more.
  claim every method {
    every motif: Motif {
      (earlier, later) = (old @puzzle.passages_told(motif), @puzzle.passages_told(motif))
      earlier == later or (earlier < later and Puzzle.tell called)
    }
  }

  // When her reply ends, she's waiting for an answer to every request that it made.
  claim every method {
    every request(duty) returned _ { @awaited.has(:promise(duty)) }
  }
  claim every method {
    every Night.witness(_, event, _) returned _ {
      if event.effect is :needs(need) { @awaited.has(:care(need)) }
    }
  }

  // She asks for no promise in the reply that ends the night, since I couldn't answer.
  claim every method {
    if @is_over() and not (old self).is_over() { request never called }
  }

pub fn Night.new(take secret: Secret) -> Night {
  claim result.puzzle == Puzzle(secret)

  Night { puzzle: Puzzle(secret) }
}

pub fn Night.is_over(self) -> Bool { @now == breakfast_time }

fn Night.stain(self) -> Stain { clock.stain_at(@now) }

pub fn Night.status(self) -> Text {
  var parts: List<Text> = ["{clock.on_the_clock(@now)} am", @stain().color, @puzzle.spelling()]
  if @mood != :easy { parts.push(@mood.name) }
  if @need is some(need) { parts.push(need.label) }
  "[ {parts.join(" | ")} ]"
}

fn Night.meaning_of(self, said: Sentence) -> Intent {
  intent.understand(said, @need, has_just_asked: @has_just_asked_for_care())
}

fn Night.has_just_asked_for_care(self) -> Bool { @awaited.any(asked => asked is :care(_)) }

// The promises that she has just asked for, and that this line agrees to.
fn Night.agreed_to(self, said: Sentence, meaning: Intent) -> List<Duty> {
  Duty.all.filter(duty => @awaited.has(:promise(duty)) and intent.agrees(said, meaning, duty))
}

pub fn Night.hear(edit self, line: Str, edit page: Page) {
  spec heard = Sentence(line)
  spec meant = (old self).meaning_of(heard)
  spec answered = (old self).agreed_to(heard, meant)

  // Whatever she takes for a promise is remembered word for word: once, or once for each request
  // that it answers.
  claim if meant is :promise(_) {
    @memory.promises.size == old @memory.promises.size + max(answered.size, 1)
      and @memory.promises[old @memory.promises.size].words == line
  }

  // So is whatever she takes for a yes to her request, as a promise to do what she asked.
  claim every duty: Duty {
    if (old @awaited).has(:promise(duty)) and intent.agrees(heard, meant, duty) {
      @memory.promises.has(Promise { words: line, at: old @now, duty, is_answer: true })
    }
  }

  // She remembers nothing but this line and its time, and only quotes what she remembers.
  claim @memory.adds_only(old @memory, line, old @now)
  claim before memory.quoted(words) { (old @memory).has_words(words) or words == line }

  // A glance at her hands, the notes or the promises changes nothing, so her requests stay open.
  claim if meant is :look | :notes | :ask_promises and answered.is_empty() {
    identical(self, old self)
  }

  // Whatever she takes for giving her what she needs counts as a kindness, and never as neglect.
  spec is_cared_for = old @need is some(need)
    and (meant == :care(need) or (meant == :yes and (old @awaited).last() == :care(need)))
  claim if is_cared_for { @goodwill == old @goodwill + 1 }

  // That need is then gone, and she has no other until the house's timetable brings one.
  spec is_unmet = old @need is not none and not is_cared_for
  claim if @need is some(need) {
    (is_unmet and old @need == need) or house.brings(need, old @now, @now)
  }

  // She only complains of a need that's unmet.
  claim before Need.when_neglected(need) { is_unmet and old @need == need }

  // Her goodwill only falls for that, for a no to what she has just asked for, or for sleep.
  claim if @goodwill < old @goodwill {
    is_unmet
      or (meant is :no | :will_not and (old self).has_just_asked_for_care())
      or meant == :sleep
  }

  // It only rises by one, for meeting a need or for a word that ends her homesickness.
  claim if @goodwill > old @goodwill {
    @goodwill == old @goodwill + 1
      and ((old @need is not none and meant is :care(_) | :yes)
        or (old @mood == :homesick and meant is :remark(_)))
  }

  // Sleep breaks every promise to stay awake. Nothing else breaks a promise during the night.
  spec has_slept = meant == :sleep and answered.is_empty()
  claim @memory.breaks_only(old @memory, if has_slept { Duty.stay_awake } else { none })

  // Asking for a story gets all of it that the stain allows.
  claim if meant is :ask(:motif(motif)) and answered.is_empty() {
    @puzzle.passages_told(motif) > Int((old self).stain())
  }

  // When she can't follow, she offers a topic. It costs no time or goodwill, and no change of mood.
  spec might_be_name = heard.words.last() is some(word) and (old self).could_be_name(word)
  claim if meant == :unclear and answered.is_empty() and not might_be_name {
    @awaited is [:topic(_)] and identical(self, Night {
      ..old self,
      awaited: @awaited,
      memory: @memory,
      voice: @voice,
      last_offered: @last_offered,
    })
  }

  // A yes takes her up on it.
  claim if meant == :yes and old @awaited is [:topic(topic)] {
    Night.talk_about(topic: topic) called
  }

  // A guess that she refuses gets nothing but the refusal. The clock, her mood and the notes stay
  // as they were, so they can't give it away either.
  claim if (old self).refusal(meant) is some(refusal) and answered.is_empty() {
    page == (old page).with_speech(refusal)
      and identical(self, Night { ..old self, memory: @memory, in_hand: @in_hand, awaited: [] })
  }

  // A new letter only comes of naming the groom, in the story where that letter is hidden.
  claim every at: Position {
    if @puzzle.letter(at) != old @puzzle.letter(at) {
      meant is :guess(named, :groom)
        and (named else old @in_hand) == @puzzle.secret.hiding_places[at]
    }
  }

  said = Sentence(line)
  meaning = @meaning_of(said)
  agreed = @agreed_to(said, meaning)
  if not agreed.is_empty() {
    if @need is some(need)
        and (meaning == :care(need) or (meaning == :yes and @has_just_asked_for_care())) {
      @meet(need, edit page)
    }

    @awaited.clear()
    return @take_answer(line, agreed, edit page)
  }

  if flavor_of(meaning, said) is some(flavor) { @note_remark(line, said, flavor) }

  // A glance at her hands or the notes leaves her question open.
  awaited = @awaited.last()
  if meaning is not :look | :notes | :ask_promises { @awaited.clear() }
  match meaning {
    :help | :quit => {}  // These are the game's to answer.
    :look => @show_hands(edit page)
    :notes => notes.add_clues(edit page, @puzzle, @stain())
    :ask(topic) => @talk_about(topic, edit page)
    :ask_more if awaited is some(:topic(topic)) => @talk_about(topic, edit page)
    :ask_more => @go_on(edit page)
    :ask_who => page.add_speech("Ah. That's for me to know and you to work out. Say who it was.")
    :ask_habit(habit) => @trace_habit(habit, edit page)
    :ask_name => page.add_speech("I can't say it! It's on my hands. Catch him in a story.")
    :guess(motif, man) => @guess(motif, man, edit page)
    :guess_several => page.add_speech("One picture and one man at a time. This isn't a raffle.")
    :doubt => page.add_speech("I'm not telling you who it wasn't. Tell me who it was.")
    :guess_name(name) => @guess_name(name, edit page)
    :greet => {
      page.add_speech("Hello yourself. I'd hug you, but you'd come out patterned.")
      @offer_topic(edit page)
    }
    :care(need) => @care(need, edit page)
    :remark(tone) => @react(tone, edit page)
    :promise(duty) => @take_promise(line, duty, edit page)
    :ask_promises => notes.add_promises(edit page, @memory)
    :yes => @agree(awaited, edit page)
    :no | :will_not => @decline(awaited, edit page)
    :wait => @wait(edit page)
    :sleep => @sleep(edit page)
    :unclear if said.words.last() is some(word) and @could_be_name(word) =>
      @guess_name(word, edit page)
    :unclear => @drift(edit page)
  }
}

fn Night.agree(edit self, awaited: Awaited?, edit page: Page) {
  match awaited {
    some(:topic(topic)) => @talk_about(topic, edit page)
    some(:care(need)) => @care(need, edit page)
    _ if @need is some(need) => @care(need, edit page)
    else => @offer_topic(edit page)
  }
}

fn Night.decline(edit self, awaited: Awaited?, edit page: Page) {
  if awaited is some(:promise(duty)) { return @refuse_promise(duty, edit page) }
  if awaited is some(:care(_)) {
    page.add_speech("No? No? You had one job.")
    @need = none
    @goodwill -= 1
    return @turn(:prickly)
  }

  page.add_speech(@voice.pick(["No? Fussy. Well, then.", "Suit yourself."]))
  @offer_topic(edit page)
}

// What she does when she can't follow.
fn Night.drift(edit self, edit page: Page) {
  page.add(@voice.pick([
    "“Mm?” Her eyes had closed. “Sorry. That went in one ear and lay down.”",
    "She yawns, with no hand to put in front of it. “I didn't follow a word of that.”",
    "“You sound like someone talking in the next room,” she says drowsily.",
    "She nods wisely, and the nod keeps going until her chin hits her necklace. “What? I'm awake.”",
  ]))
  @offer_topic(edit page)
}

// The topics on which she has something new to say. Small talk waits for the puzzle's.
fn Night.fresh_topics(self) -> List<Topic> {
  motifs = Motif.all.filter(motif => @puzzle.has_more(motif, @stain()))
  men = Man.all.filter(man => @puzzle.has_more_habits(man) and @will_discuss(man))
  var topics = motifs.map(motif => Topic.motif(motif))

  // The men are spread among the stories, since the puzzle needs both.
  for at, man in men { topics.insert(min(2 * at + 1, topics.size), :man(man)) }
  if not topics.is_empty() { return topics }
  Chat.all.filter(chat => not @chats_had.has((chat, @stain()))).map(chat => Topic.chat(chat))
}

fn Night.offer_topic(edit self, edit page: Page) {
  claim @awaited.size == old @awaited.size + 1 and @awaited.last() is some(:topic(_))
  claim identical(self, Night {
    ..old self,
    awaited: @awaited,
    voice: @voice,
    last_offered: @last_offered,
  })

  var topics = @fresh_topics()
  if topics.is_empty() { topics = Motif.all.map(motif => Topic.motif(motif)) }
  at = @last_offered % topics.size
  @last_offered = at + 1
  @awaited.push(:topic(topics[at]))
  frame = @voice.pick([
    "Shall I tell you about $topic?",
    "Ask me about $topic. I could do that one in my sleep.",
    "There's always $topic. Do you want $topic?",
  ])
  page.add_speech(frame.replace("$topic", title(topics[at])))
}

fn title(topic: Topic) -> Text {
  match topic {
    :motif(motif) => "the {motif.name}"
    :man(man) => man.called
    :chat(chat) => chat.title
  }
}

fn Night.talk_about(edit self, topic: Topic, edit page: Page) {
  claim @has_only_waited(old self)
  claim @memory.adds_nothing(old @memory)
  claim before memory.quoted(words) { (old @memory).has_words(words) }

  @last_topic = topic
  match topic {
    :motif(motif) => @tell_story(motif, edit page)
    :man(man) => @describe(man, edit page)
    :chat(chat) => @chat(chat, edit page)
  }
}
