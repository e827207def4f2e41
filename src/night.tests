// The helpers that the tests of the night's parts share, and the tests of her offers of a topic.
import ./secret as secrets
import ./page as pages

// --- Playing a night ---

fn new_night(seed: Int = 1) -> Night { Night(secrets.deal(seed)) }

fn Night.say(edit self, line: Str) -> Text {
  var page = Page()
  _ = @hear(line, edit page)
  page.text()
}

// Says each line in turn, and returns the reply to the last.
fn Night.play(edit self, lines: [Str]) -> Text {
  var reply = ""
  for line in lines { reply = @say(line) }
  reply
}

pub fn night_after(lines: [Str], seed: Int = 7) -> Night {
  var night = new_night(seed)
  _ = night.play(lines)
  night
}

fn Night.passage(self, motif: Motif, stain: Stain) -> Text {
  pages.one_line(tellings.passage(@puzzle.secret, motif, stain))
}

fn Night.accuse(edit self, motif: Motif, man: Man = :groom) -> Text {
  @play([motif.name, "the {motif.name} was {man.called}"])
}

fn Night.wait_until(edit self, time: Minute) {
  while @now < time { _ = @say("wait") }
}

fn Night.finality_of_saying(edit self, line: Str) -> Finality {
  var page = Page()
  @hear(line, edit page)
}

// Every way of getting to a story, and of letting the stain darken.
type Prompt = kite | mango | more | xyzzy | yes | wait | sleep

// --- Her requests and her needs ---

const requests: [Duty] = [:no_hints, :stay_awake, :visit]

// A night on which she has just asked for this promise.
fn asked_for(duty: Duty) -> Night {
  var night = new_night(7)
  match duty {
    :stay_awake => night.wait_until(100)
    :visit => night.wait_until(300)
    else => _ = night.accuse(:mango)
  }

  night
}

// A night on which one reply has just asked for the promise about hints, and then for her tea.
fn asked_for_both() -> Night {
  var night = new_night(7)
  asked = night.play(["mango", "how are you?", "the mango was Bunty"])
  expect asked.contains("Promise you won't") and asked.contains("hold my tea")
  night
}

// A night on which she has just asked for this.
fn needing(need: Need) -> Night {
  var night = new_night(7)
  while night.need != need { _ = night.say("wait") }
  night
}

table ways_to_give(need: Need) -> List<Str> {
  :tea   => ["hold it", "hold her tea", "bring your tea", "get the cup from the windowsill"]
  :nose  => ["scratch it", "scratch your nose", "gently scratch your poor nose"]
  :lemon => ["dab some on", "put some lemon on", "get the saucer", "get lemon from the saucer"]
  :hair  => ["tuck it away", "fix your hair", "tuck it behind your ear"]
  :snack => ["feed you one", "get you a laddoo", "get the laddoos from under the bed"]
  :shawl => ["get the shawl", "wrap you up", "put the shawl round your shoulders"]
}

// --- When she can't follow ---

test "when she can't follow she offers a new topic, and yes takes her up on it" {
  var night = night_after(["peacock"], seed: 1)
  expect night.say(each("", "xyzzy", "!!!")).contains("Shall I tell you about the mango?")
  expect night.now == 10
  expect night.say("yes").contains(night.passage(:mango, :pale))
}

test "at any time of night, a line that she can't follow is free, and gets the topic that she awaits" (
  prompts: List<Prompt>,
) {
  var night = new_night()
  for prompt in prompts {
    _ = night.say(prompt.name)
    if night.is_over() { return }
    var asked = copy night
    reply = asked.say("we are a gazebo")
    expect asked.awaited is [:topic(topic)] and reply.contains(title(topic))
    expect asked.status() == night.status()
  }
}

test "any topic that she offers can be asked for in her own words" {
  topics = Motif.all.map(motif => Topic.motif(motif))
    + Man.all.map(man => Topic.man(man))
    + Chat.all.map(chat => Topic.chat(chat))
  for topic in topics {
    expect intent.understand(Sentence(title(topic))) == :ask(topic)
  }
}

test "whatever she offers, a yes gets something new, even when she's prickly" {
  var night = night_after(["sleep"], seed: 1)
  for _ in 0..each(1..=14) { _ = night.say("xyzzy") }
  _ = night.say("yes")
  expect night.now == 130
}

// --- Taking her up on a topic ---

test "yes, thanks takes her up on a topic" {
  var night = night_after(["xyzzy"], seed: 1)
  expect night.say("yes, thanks").contains(night.passage(:peacock, :pale))
}

test "a yes to a topic gets the topic, even while she needs something" {
  var night = needing(:tea)
  _ = night.say("xyzzy")
  expect night.say("yes, the peacock").contains(night.passage(:peacock, :pale))
}

test "sure, that would be lovely takes her up on a topic" {
  var night = new_night(7)
  expect night.say("xyzzy").ends_with("“Shall I tell you about the peacock?”")
  expect night.say("sure, that would be lovely").contains(night.passage(:peacock, :pale))
  expect night.say("xyzzy").contains("Ask me about Bunty.")
  expect night.say("ok, what about the kite?").contains(night.passage(:kite, :pale))
}

table Compliment | text: Str {
  lovely         | "that would be lovely"
  one_word       | "wonderful"
  eager          | "I'd love that"
  grateful       | "that sounds nice, thank you, Meher"
  looks          | "you look beautiful"
  hair           | "your hair is gorgeous"
  picture        | "the peacock is so pretty"
  hands          | "your hands are lovely"
  mild           | "that would be rather nice"
  easy           | "no problem, that sounds great"
  urging         | "go on, you're the best"
}

// A night on which she has just offered a topic, after these lines.
fn offering(lines: List<Prompt>) -> Night {
  var night = new_night(7)
  for prompt in lines {
    if night.stain() != :dark { _ = night.say(prompt.name) }
  }

  _ = night.say("xyzzy")
  night
}

test "after an offer, a yes with praise does all that yes does" (
  prompts: List<Prompt>,
  praise: Compliment,
) {
  before = offering(prompts)
  var plain = copy before
  expected = plain.say("yes")
  for yes in ["Yes, ", "sure ", "OK! ", "of course, ", "absolutely ", "yes please, ", "fine, "] {
    var night = copy before
    expect (yes, night.say(yes + praise.text)) == (yes, expected)
    expect night.status() == plain.status() and night.memory.remarks == plain.memory.remarks
  }
}

test "an offer changes no line that adds more than praise, or begins with no yes" (
  praise: Compliment,
) {
  (before, unasked) = (offering([]), new_night(7))
  for frame in [
    "$",
    "no, $",
    "of course not, $",
    "yeah, no thanks, $",
    "ok, $, but later",
    "ok, $, you silly thing",
    "ok, $. What about the kite?",
    "ok, $. How are you?",
    "ok, $, have some tea",
    "ok, $, I'll visit",
    "ok, $, the mango was Bunty",
  ] {
    said = Sentence(frame.replace("$", praise.text))
    expect (frame, before.meaning_of(said)) == (frame, unasked.meaning_of(said))
  }
}

test "with no offer, a yes with praise is a compliment" {
  var night = night_after(["xyzzy", "kite"])
  expect night.meaning_of(Sentence("sure, that would be lovely")) == :remark(:praise)
}

test "a yes that praises her hair gets the topic, even while her hair needs pinning" {
  var night = needing(:hair)
  _ = night.say("xyzzy")
  expect night.meaning_of(Sentence("sure your hair is gorgeous")) == :yes
  expect night.meaning_of(Sentence("sure, you look lovely, let me pin your hair")) == :care(:hair)
}
