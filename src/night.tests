import ./secret as secrets
import ./page as pages

fn new_night(seed: Int = 1) -> Night { Night(secrets.deal(seed)) }

fn Night.say(edit self, line: Str) -> Text {
  var page = Page()
  _ = @hear(line, edit page)
  page.text()
}

// Says each line in turn, and returns the reply to the last.
fn Night.play(edit self, lines: [Str]) -> Text {
  var reply = ""
  for line in lines { reply = @say(line) }
  reply
}

pub fn night_after(lines: [Str], seed: Int = 7) -> Night {
  var night = new_night(seed)
  _ = night.play(lines)
  night
}

fn Night.passage(self, motif: Motif, stain: Stain) -> Text {
  pages.one_line(tellings.passage(@puzzle.secret, motif, stain))
}

test "a story comes out a passage at a time, as the stain darkens" {
  motif = each(Motif.all)
  var night = new_night()
  for stain in Stain.all {
    reply = night.say(motif.name)
    expect Stain.all.filter(told => reply.contains(night.passage(motif, told))) == [stain]
    expect night.now == stain.from + 10
    _ = night.say("sleep")
  }

  expect night.is_over()
}

test "a story that's first asked for at four is told whole" {
  var night = night_after(["sleep", "sleep"], seed: 1)
  reply = night.say("kite")
  expect Stain.all.all(stain => reply.contains(night.passage(:kite, stain)))
}

test "pressing her gets an aside, and costs nothing" {
  var night = night_after(["bicycle"], seed: 1)
  reply = night.say("go on")
  expect reply.contains("ring the bell") and reply.contains("after two") and night.now == 10
}

test "when she can't follow she offers a new topic, and yes takes her up on it" {
  var night = night_after(["peacock"], seed: 1)
  expect night.say(each("", "xyzzy", "!!!")).contains("Shall I tell you about the mango?")
  expect night.now == 10
  expect night.say("yes").contains(night.passage(:mango, :pale))
}

fn Night.accuse(edit self, motif: Motif, man: Man = :groom) -> Text {
  @play([motif.name, "the {motif.name} was {man.called}"])
}

fn Night.wait_until(edit self, time: Minute) {
  while @now < time { _ = @say("wait") }
}

test "she quotes a remark later in the night, once" {
  var night = night_after(["You look lovely tonight"], seed: 1)
  var replies = ""
  while not night.is_over() { replies.add(night.say("wait")) }
  expect replies.count("At 12:00 you said ‘You look lovely tonight’.") == 1
}

test "when she's prickly, it's the rude remark that she quotes" {
  var night = night_after(["you are so bossy", "you are so clever", "sleep"], seed: 1)
  expect night.say("kite").contains("‘you are so bossy’")
}

test "she brings up an opinion of a story when she tells more of it" {
  var night = night_after(["peacock", "the peacock looks like a chicken", "sleep"], seed: 1)
  expect night.say("peacock").contains("‘the peacock looks like a chicken’. Well, see what")
}

test "any topic that she offers can be asked for in her own words" {
  topics = Motif.all.map(motif => Topic.motif(motif))
    + Man.all.map(man => Topic.man(man))
    + Chat.all.map(chat => Topic.chat(chat))
  for topic in topics {
    expect intent.understand(Sentence(title(topic))) == :ask(topic)
  }
}

test "small talk gets franker too" {
  var night = new_night()
  expect night.say("how are you?").contains("Perfectly calm")
  expect night.say("go on").contains("said all I can")
  _ = night.say("sleep")
  expect night.say("how are you?").contains("a bit frightened")
}

test "whatever she offers, a yes gets something new, even when she's prickly" {
  var night = night_after(["sleep"], seed: 1)
  for _ in 0..each(1..=14) { _ = night.say("xyzzy") }
  _ = night.say("yes")
  expect night.now == 130
}

// A night on which she has just asked for this promise.
fn asked_for(duty: Duty) -> Night {
  var night = new_night(7)
  match duty {
    :stay_awake => night.wait_until(100)
    :visit => night.wait_until(300)
    else => _ = night.accuse(:mango)
  }

  night
}

const requests: [Duty] = [:no_hints, :stay_awake, :visit]

// A night on which she has just asked for this.
fn needing(need: Need) -> Night {
  var night = new_night(7)
  while night.need != need { _ = night.say("wait") }
  night
}

table ways_to_give(need: Need) -> List<Str> {
  :tea   => ["hold it", "hold her tea", "bring your tea", "get the cup from the windowsill"]
  :nose  => ["scratch it", "scratch your nose", "gently scratch your poor nose"]
  :lemon => ["dab some on", "put some lemon on", "get the saucer", "get lemon from the saucer"]
  :hair  => ["tuck it away", "fix your hair", "tuck it behind your ear"]
  :snack => ["feed you one", "get you a laddoo", "get the laddoos from under the bed"]
  :shawl => ["get the shawl", "wrap you up", "put the shawl round your shoulders"]
}

test "a yes to a topic gets the topic, even while she needs something" {
  var night = needing(:tea)
  _ = night.say("xyzzy")
  expect night.say("yes, the peacock").contains(night.passage(:peacock, :pale))
}

// Every way of getting to a story, and of letting the stain darken.
type Prompt = kite | mango | more | xyzzy | yes | wait | sleep

test "however I ask, a story's passages come out once each and in order" (
  seed: Int,
  prompts: List<Prompt>,
) {
  var night = new_night(seed), replies = ""
  for prompt in prompts {
    if night.stain() != :dark { replies.add(night.say(prompt.name)) }
  }

  while night.stain() != :dark { _ = night.say("sleep") }
  for motif in [Motif.kite, :mango] {
    for _ in 0..2 { replies.add(night.say(motif.name)) }
    passages = Stain.all.map(stain => night.passage(motif, stain))
    expect passages.all(passage => replies.count(passage) == 1)
    expect passages.map(passage => replies.cut_text(passage).0.size).is_sorted()
  }
}

test "at any time of night, a line that she can't follow is free, and gets the topic that she awaits" (
  prompts: List<Prompt>,
) {
  var night = new_night()
  for prompt in prompts {
    _ = night.say(prompt.name)
    if night.is_over() { return }
    var asked = copy night
    reply = asked.say("we are a gazebo")
    expect asked.awaited is [:topic(topic)] and reply.contains(title(topic))
    expect asked.status() == night.status()
  }
}

test "yes, thanks takes her up on a topic" {
  var night = night_after(["xyzzy"], seed: 1)
  expect night.say("yes, thanks").contains(night.passage(:peacock, :pale))
}

test "sure, that would be lovely takes her up on a topic" {
  var night = new_night(7)
  expect night.say("xyzzy").ends_with("“Shall I tell you about the peacock?”")
  expect night.say("sure, that would be lovely").contains(night.passage(:peacock, :pale))
  expect night.say("xyzzy").contains("Ask me about Bunty.")
  expect night.say("ok, what about the kite?").contains(night.passage(:kite, :pale))
}

table Compliment | text: Str {
  lovely         | "that would be lovely"
  one_word       | "wonderful"
  eager          | "I'd love that"
  grateful       | "that sounds nice, thank you, Meher"
  looks          | "you look beautiful"
  hair           | "your hair is gorgeous"
  picture        | "the peacock is so pretty"
  hands          | "your hands are lovely"
  mild           | "that would be rather nice"
  easy           | "no problem, that sounds great"
  urging         | "go on, you're the best"
}

// A night on which she has just offered a topic, after these lines.
fn offering(lines: List<Prompt>) -> Night {
  var night = new_night(7)
  for prompt in lines {
    if night.stain() != :dark { _ = night.say(prompt.name) }
  }

  _ = night.say("xyzzy")
  night
}

test "after an offer, a yes with praise does all that yes does" (
  prompts: List<Prompt>,
  praise: Compliment,
) {
  before = offering(prompts)
  var plain = copy before
  expected = plain.say("yes")
  for yes in ["Yes, ", "sure ", "OK! ", "of course, ", "absolutely ", "yes please, ", "fine, "] {
    var night = copy before
    expect (yes, night.say(yes + praise.text)) == (yes, expected)
    expect night.status() == plain.status() and night.memory.remarks == plain.memory.remarks
  }
}

test "an offer changes no line that adds more than praise, or begins with no yes" (
  praise: Compliment,
) {
  (before, unasked) = (offering([]), new_night(7))
  for frame in [
    "$",
    "no, $",
    "of course not, $",
    "yeah, no thanks, $",
    "ok, $, but later",
    "ok, $, you silly thing",
    "ok, $. What about the kite?",
    "ok, $. How are you?",
    "ok, $, have some tea",
    "ok, $, I'll visit",
    "ok, $, the mango was Bunty",
  ] {
    said = Sentence(frame.replace("$", praise.text))
    expect (frame, before.meaning_of(said)) == (frame, unasked.meaning_of(said))
  }
}

test "with no offer, a yes with praise is a compliment" {
  var night = night_after(["xyzzy", "kite"])
  expect night.meaning_of(Sentence("sure, that would be lovely")) == :remark(:praise)
}

test "a yes that praises her hair gets the topic, even while her hair needs pinning" {
  var night = needing(:hair)
  _ = night.say("xyzzy")
  expect night.meaning_of(Sentence("sure your hair is gorgeous")) == :yes
  expect night.meaning_of(Sentence("sure, you look lovely, let me pin your hair")) == :care(:hair)
}

// The same night, once she has told these stories as far as this stain.
fn Night.having_told(self, motifs: [Motif], stain: Stain = :pale) -> Night {
  var night = copy self
  for motif in motifs { _ = night.puzzle.tell(motif, stain) }
  night
}

test "a promise, a guess, care or a remark is heard the same once she has told the thing in it" {
  line = each(
    "I'll buy you new sandals",
    "what dance? I promise I won't laugh",
    "I can't promise. What dance?",
    "what did I promise about the dance?",
    "the sandal was Golu",
    "was it Bunty who danced?",
    "it wasn't Papa who danced, was it?",
    "is his name Kabir, or Dance?",
    "did the dance make you thirsty?",
    "the sandal story is lovely",
    "I like the dance",
    "what a lovely dance!",
    "oh, how funny that he danced",
    "when he danced it was so funny",
    "never mind the sandal, ok?",
    "don't cry, will you?",
    "tears",
  )
  for night in [new_night(7), needing(:tea), asked_for(:stay_awake)] {
    told = night.having_told([:peacock, :bicycle, :kite])
    expect told.meaning_of(Sentence(line)) == night.meaning_of(Sentence(line))
  }
}

test "a name that he could have comes before a thing only once three letters are found" {
  var night = new_night(7).having_told([:kite])
  for motif in [Motif.mango, :peacock, :umbrella] {
    expect night.meaning_of(Sentence("did Kabir dance?")) is :ask(:thing(_))
    _ = night.accuse(motif)
  }

  expect night.meaning_of(Sentence("did Kabir dance?")) == :guess_name("kabir")
}

test "a yes to her request comes before the thing that it goes on to ask about" {
  line = each("yes, what dance?", "ok, the dance", "here you go. What dance?")
  var thirsty = needing(:tea).having_told([:kite])
  var sleepy = asked_for(:stay_awake).having_told([:kite])
  expect thirsty.say(line).contains("like a heron") and thirsty.answered.is_empty()
  _ = sleepy.say(line)
  is_yes = not line.starts_with("here")  // That only scratches her nose.
  expect sleepy.memory.has_promised(:stay_awake) == is_yes and sleepy.answered.is_empty()
  expect is_yes or sleepy.need is none
}

test "once her request has passed, ok only leads in to a question, but here you go is still tea" {
  (line, expected) =
    each(("ok, what dance?", "bhangra"), ("here you go. What dance?", "like a heron"))
  var night = needing(:tea)
  _ = night.say("kite")
  expect night.say(line).contains(expected)
}

test "any thing can be asked about by its title, whichever story is in hand" {
  var night = new_night().having_told(Motif.all, :dark)
  night.in_hand = each(Motif.all)
  for thing in things.all {
    // She danced in the radio's story too.
    if thing.title() == "the dance" and night.in_hand == :radio { continue }
    for frame in ["$", "what about $?", "tell me about $"] {
      line = frame.replace("$", thing.title())
      expect (line, night.meaning_of(Sentence(line))) == (line, :ask(:thing(thing)))
    }
  }
}

test "no thing gets in the way of a topic, a habit or a command" {
  (before, told) = (new_night(), new_night().having_told(Motif.all, :dark))
  subjects = Motif.all.map(motif => title(:motif(motif)))
    + Motif.all.map(motif => "your {motif.place}")
    + Man.all.map(man => title(:man(man)))
    + Chat.all.map(chat => title(:chat(chat)))
    + Habit.all.map(habit => Text(habit.label))
    + ["notes", "letters", "hands", "time", "his name", "where you hid the letters"]
  for subject in subjects {
    for frame in ["$", "what about $?", "tell me about $"] {
      line = frame.replace("$", subject)
      expect (line, told.meaning_of(Sentence(line))) == (line, before.meaning_of(Sentence(line)))
    }
  }
}

test "she neither answers, lists nor offers a thing before she has told its passage" {
  stain = each(Stain.pale, Stain.rust)
  before = new_night().having_told(Motif.all, stain)
  for thing in things.all.filter(later => Int(later.stain()) > Int(stain)) {
    var night = copy before
    night.in_hand = thing.motif
    night.answered = night.things_told().filter(earlier => earlier.motif == thing.motif)
    name = Sentence(thing.title()).words.join(" ")
    for line in ["things", "what colour?"] { expect not Sentence(night.say(line)).has(name) }
    for line in ["yes", thing.title(), "what about {thing.title()}?"] {
      expect not night.say(line).contains(pages.one_line(thing.answer()))
    }
  }
}

test "an answer is the same whoever the man is, and changes neither the notes nor my standing" {
  motif = each(Motif.all)
  var replies = Set<Text>(), men = Set<Man>()
  for seed in 0..12 {
    var night = new_night(seed).having_told([motif], :dark), reply = ""
    men.add(night.puzzle.secret.star(motif))
    notes_before = night.say("notes")
    for thing in night.things_told() { reply.add(night.say(thing.title()) + night.status()) }
    replies.add(reply)
    expect night.now == 45 and night.goodwill == 0 and night.say("notes") == notes_before
  }

  expect men.size == 2 and replies.size == 1
}

fn Night.make_move(edit self, line: Str) -> Move {
  var page = Page()
  @hear(line, edit page)
}

// A night on which one reply has just asked for the promise about hints, and then for her tea.
fn asked_for_both() -> Night {
  var night = new_night(7)
  asked = night.play(["mango", "how are you?", "the mango was Bunty"])
  expect asked.contains("Promise you won't") and asked.contains("hold my tea")
  night
}
