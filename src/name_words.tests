test "names and habits" {
  expect read("what's his name?") == :ask_name and read("who hiccups?") == :ask_habit(:hiccups)
  expect understand(Sentence("Kabir?"), knows_names: true) == :guess_name("kabir")
  expect read("Kabir?") == :unclear and read("is his name Rahul") == :guess_name("rahul")
}

// Five letters each, and no name.
table Noun | text: Str = name {
  hands
  palms
  wrist
  cards
  mango
  vowel
  henna
}

table Quality | text: Str = name {
  short
  funny
  silly
  fancy
  hindi
  there
}

const his_name: [Str] = ["his name", "the name", "his real name", "Bunty's name"]

test "a question about his name is no try, however it ends" (noun: Noun, quality: Quality) {
  for frame in [
    "is # on your $?",
    "is # in the $",
    "is # under the $?",
    "does # start with a $?",
    "can I find # on the $?",
    "is # %?",
    "is # very %?",
    "is # really %",
    "is # long or %?",
    "I bet # is %",
    "is # hard to spell?",
    "do you like #, Meher?",
    "can you say # again?",
  ] {
    for subject in his_name {
      line = frame.replace("#", subject).replace("$", noun.text).replace("%", quality.text)
      expect (line, read(line)) == (line, :ask_name)
    }
  }
}

test "a name that's put forward as his is a try" {
  name = each("Sunil", "sunil", "Rahul", "Zzzzz")
  var lines: List<Text> = ["is he called {name}?", "he is called {name}"]
  for frame in [
    "is # $?",
    "is # really $",
    "is #, by any chance, $?",
    "is # spelt $?",
    "is # Ashok or $?",
    "I think # is $",
    "could # be $?",
    "# must be $",
    "# is definitely $",
    "is # something like $?",
    "#: $",
    "I know #, it's $!",
  ] {
    for subject in his_name { lines.push(frame.replace("#", subject).replace("$", name)) }
  }

  for line in lines {
    expect (line, read(line)) == (line, :guess_name(name.lower_ascii()))
  }
}
