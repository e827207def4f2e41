// Which lines are promises, and what they promise.
import ./intent { read, understand }

// --- What is a promise ---

test "a promise is a promise, whatever else is in it" {
  line = each(
    "I'll bring you mangoes",
    "I'll make you tea every Sunday",
    "I won't tell your mother",
    "I promise the kite was Bunty, ok?",
    "I'll never visit",
    "ill send you sweets",
    "I'll write, ok?",
  )
  expect read(line) == :promise(:other)
}

test "some lines only sound like promises" {
  expect read("I'll scratch your nose") == :care(:nose)
  expect read("I'll guess the kite was Bunty") == :guess(:kite, :groom)
  expect read("I can't promise that") == :no and read("no, I won't") == :will_not
  expect read("what did I promise?") == :ask_promises
}

test "when in doubt, I'll is a promise" {
  line = each(
    "I'll hold it",
    "I'll hold you to that",
    "I'll bring you laddoos",
    "I'll feed your fish",
    "I'll wait for you",
    "I'll try",
    "I'll try tomorrow",
    "I'll ask Papa",
    "I'll pick mangoes for you",
    "I'll miss you, so I'll write",
    "I guess I'll write",
  )
  expect read(line) == :promise(:other)
}

test "the moves that I'll may announce" {
  expect read("I'll hold your tea") == :care(:tea) and read("I'll miss you") == :remark(:comfort)
  expect read("I'll sleep until four") == :sleep and read("I'll wait a bit") == :wait
  expect read("I'll ask about Golu") == :ask(:man(:brother))
  expect read("I'll ask about the aunts") == :ask(:chat(:aunts))
  expect read("I'll bet it was Bunty") == :guess(none, :groom)
  expect read("when do you think I'll meet Bunty?") == :ask(:man(:groom))
}

test "a move or a hedge is still no promise beside one" {
  expect understand(Sentence("Cold? I'll get the shawl"), need: :shawl) == :care(:shawl)
  expect read("What next? I'll try the mango") == :ask(:motif(:mango))
  expect read(each("I can't promise, but I'll try", "no promises, I'll do my best")) == :no
}

// --- What it promises ---

test "promises, and what they promise" {
  secrecy = each("I won't tell him where to look", "I promise: no hints", "I swear, not a word")
  expect read(secrecy) == :promise(:no_hints)
  expect read("I won't tell him about the kite") == :promise(:other)
  expect read("I'll help Bunty") == :promise(:help_him)
  expect read("I promise not to fall asleep") == :promise(:stay_awake)
  expect read("I'll visit you in Pune") == :promise(:visit)
  expect read("Yes, I promise I will!") == :promise(none)
}

// What "I'll" and "I won't" commit me to, before each deed.
table Deed | text: Str           | if_done: Duty | if_not: Duty {
  help     | "help him"          | :help_him     | :no_hints
  hint     | "give Bunty a hint" | :help_him     | :no_hints
  quiet    | "keep quiet"        | :no_hints     | :other
  word     | "say a word"        | :other        | :no_hints
  awake    | "stay awake"        | :stay_awake   | :other
  doze     | "nod off soon"      | :other        | :stay_awake
  visit    | "visit"             | :visit        | :other
}

// None of these changes what's promised.
table Rider   | text: Str {
  none_at_all | ""
  worry       | ", don't worry"
  reason      | ", he'll never manage"
  joke        | ", and that's not a joke"
  condition   | " if the aunts don't mind"
  second      | ", and I won't complain"
  third       | " and I'll never grumble"
  subject     | ". Now tell me about Bunty"
}

test "a promise commits me to its own deed, whatever else is said" (deed: Deed, rider: Rider) {
  for lead in ["", "Don't worry, ", "I'm not joking. ", "I promise, "] {
    for (opening, duty) in [
      ("I'll", deed.if_done),
      ("I won't forget to", deed.if_done),
      ("I won't", deed.if_not),
      ("I swear never to", deed.if_not),
    ] {
      expect read("{lead}{opening} {deed.text}{rider.text}") == :promise(duty)
    }
  }
}

test "a bare promise takes its deed from the rest of the line" {
  expect read(each("I'll never, ever tell him", "Help him? Never, I swear")) == :promise(:no_hints)
  expect read("Sleep? I promise I won't") == :promise(:stay_awake)
  expect read("I promise: a visit every year") == :promise(:visit)
}

expect read("Sleep? I won't") == :promise(:stay_awake)

test "a hint may be promised or forsworn with no mention of him" {
  expect read("No hints. I'll be good") == :promise(:no_hints)
  expect read("I'll drop a hint") == :promise(:help_him)
  expect read("I'll give you a hint about my news") == :promise(:other)
}

// None of these is a promise of mine.
table Neighbor | text: Str {
  question     | "Homesick?"
  who          | "Who cares,"
  exclamation  | "What a night."
  request      | "Promise me you'll write."
  bargain      | "If you promise to write,"
  refusal      | "I can't promise much."
  query        | "Do you think I'll like it?"
  doubt        | "I don't know if I'll like it."
}

test "a promise is one beside any other sentence" (deed: Deed, neighbor: Neighbor) {
  expect read(neighbor.text) is not :promise(_)
  for opening in ["I'll", "I promise to", "I swear I'll"] {
    promise = "{opening} {deed.text}"
    expect read("{neighbor.text} {promise}") == :promise(deed.if_done)
    expect read("{promise}. {neighbor.text}") == :promise(deed.if_done)
  }
}

// --- Promises not to tell ---

// Ways of promising not to tell. `#` stands for who isn't told.
table Silence | text: Str {
  tell        | "I won't tell #"
  sworn       | "I promise I'll never tell #"
  anything    | "I swear not to tell # anything"
  nothing     | "I'll tell # nothing"
  word        | "I won't say a word to #"
  breath      | "Don't worry, I won't breathe a word to #"
  clipped     | "I promise, not a word to #"
  forsworn    | "I'll never, ever tell #"
  hint        | "I won't give # a hint"
}

// Some of these have words that would make another promise, if they were the deed.
table Confidence | text: Str {
  tears          | "that you cried"
  kite           | "about the kite"
  story          | "that you let the kite go"
  vague          | "about that"
  nap            | "that you fell asleep"
  city           | "about Pune"
  favor          | "that I had to help him"
  post           | "about your love letters"
  opinion        | "that you hate his name"
  lost           | "that you have no clue"
  sweets         | "where the laddoos are"
}

const the_groom: [Str] = ["him", "Bunty", "the groom", "your fiancé", "anyone", "a soul"]

const other_people: [Str] = ["Ma", "Papa", "Golu", "the aunts", "his mother", "Bunty's aunt", "you"]

const his_quarry: [Str] = [
  "",
  "about the clues",
  "about the letters",
  "where the letters are",
  "about his name",
  "what his real name is",
  "where you hid his name",
  "where to look",
  "about the letter in the mango",
]

test "not telling is about hints just when it keeps them, or nothing else, from him" (
  silence: Silence,
  confidence: Confidence,
) {
  for hearer in the_groom + other_people {
    promise = silence.text.replace("#", hearer)
    for sought in his_quarry {
      line = "{promise} {sought}"
      duty = if the_groom.has(hearer) { Duty.no_hints } else { Duty.other }
      expect (line, read(line)) == (line, :promise(duty))
    }

    // A hint about a picture is a hint.
    is_hint = silence == :hint and confidence == :kite and the_groom.has(hearer)
    line = "{promise} {confidence.text}"
    expect (line, read(line)) == (line, :promise(if is_hint { :no_hints } else { :other }))
  }
}

test "not telling is about hints when it names nobody, unless it says what" (
  confidence: Confidence,
) {
  for promise in [
    "I won't tell",
    "I won't say a word",
    "I'll say nothing",
    "I'll keep quiet",
    "I'll keep my mouth shut",
    "I swear my lips are sealed",
  ] {
    for rest in ["", " at breakfast", " about the letters", " even if he begs"] {
      expect (promise + rest, read(promise + rest)) == (promise + rest, :promise(:no_hints))
    }

    line = "{promise} {confidence.text}"
    expect (line, read(line)) == (line, :promise(:other))
  }
}

test "a promise that only has the words of one about hints is a general promise" {
  line = each(
    "I'll never find the letters",
    "I won't have a clue",
    "I won't keep the letters from him",
    "I won't keep quiet about his name",
    "I won't say no to him",
    "I won't give him a hint that I had to help him",
    "I won't give him a clue that you fell asleep",
    "I won't tell anyone I'll help him",
    "I'll keep quiet and not tell him you cried",
  )
  expect read(line) == :promise(:other)
}
