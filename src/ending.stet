// How it all comes out, once he has stopped begging.
import ./breakfast { Breakfast }
import ./memory { Promise }
import ./page { Page }
import ./secret { name_size }
import ./stories

pub table Verdict  | remark: Str {
  kept             | "Kept."
  kept_technically | "Kept. Technically."
  let_off          | "I let you off that one."
  broken           | "Broken."
  outstanding      | "I'm holding you to that."
}

pub fn add_ending(edit page: Page, breakfast: Breakfast) {
  claim before memory.quoted(words) { breakfast.memory.has_words(words) }

  // She goes through every promise.
  claim if not breakfast.memory.promises.is_empty() {
    Page.add_rows(rows: recital(breakfast)) called
  }

  // The eleventh picture is for good company who broke no promise, and for nobody else.
  spec has_earned_it = breakfast.was_good_company
    and every position, promise in breakfast.memory.promises {
      not has_failed(breakfast, position, promise)
    }

  claim if has_earned_it { add_eleventh_picture called } else { add_eleventh_picture never called }

  // She thanks me for asking just when she has answered ten things or more.
  claim if breakfast.things_answered.size >= 10 {
    add_thanks_for_asking called
  } else {
    add_thanks_for_asking never called
  }

  add_search(edit page, breakfast)
  add_reckoning(edit page, breakfast)
  add_farewell(edit page, breakfast)
}

fn add_search(edit page: Page, breakfast: Breakfast) {
  secret = breakfast.puzzle.secret
  score = if not breakfast.found.is_empty() {
    "Thanks to you he has {breakfast.found.size.with_noun("letter", "letters")}, and there he sticks."
  } else if breakfast.misled {
    "Thanks to you he has nothing at all, and a crick in his neck."
  } else {
    "He has no letters, and he bears it like a man at the dentist's."
  }

  page.add("{score} “Zero!” cries Bua-ji, and the aunts declare that Meher rules the house.")
  page.add("""
    He doesn't let go of her hands. He has stopped hunting for letters, and started looking at the
    pictures. And Meher, who could never ask for anything straight out, happens to turn her wrists
    to the light, one way and then another, until he has happened to see them all.
    """)
  var rows = List<Text>()
  for at, motif in secret.hiding_places {
    credit = if breakfast.puzzle.letter(at) is none { " (you missed this one)" } else { "" }
    rows.push("{secret.letter_at(at)}  {stories.story(motif).letter_spot}{credit}")
  }

  page.add_rows(rows)
  page.add("""
    “{secret.name[..1]}{secret.name[1..].lower_ascii()},” she says, quite quietly, in front of
    everybody. Bua-ji does not faint. Bua-ji is blowing her nose.
    """)
}

// Whether I broke this promise by something that I did, or by never giving the help that it
// offered.
spec fn has_failed(breakfast: Breakfast, position: Int, promise: Promise) -> Bool {
  breakfast.memory.is_broken(position) or (promise.duty == :help_him and not breakfast.has_helped())
}

fn verdict(breakfast: Breakfast, position: Int, promise: Promise) -> Verdict {
  claim (result == :broken) == has_failed(breakfast, position, promise)

  // A promise not to help him is plainly kept just when he had no help, and she only says that she
  // let me off if she did.
  claim if promise.duty == :no_hints and result != :broken {
    (result == :kept) == not breakfast.has_helped()
      and (result == :let_off) == (breakfast.has_leave and breakfast.helped_openly)
  }

  claim if result is :let_off | :kept_technically { promise.duty == :no_hints }

  // She holds me to just those that can't be kept by breakfast.
  claim if result != :broken {
    (result == :outstanding) == (promise.duty is :visit | :other)
  }

  if breakfast.memory.is_broken(position) { return :broken }
  has_helped = breakfast.helped_openly or not breakfast.found.is_empty()
  match promise.duty {
    :no_hints if breakfast.helped_openly and breakfast.has_leave => :let_off
    :no_hints => if has_helped { :kept_technically } else { :kept }
    :help_him => if has_helped { :kept } else { :broken }
    :stay_awake => :kept
    :visit | :other => :outstanding
  }
}

fn verdicts(breakfast: Breakfast) -> List<Verdict> {
  claim result.size == breakfast.memory.promises.size
  claim every position, promise in breakfast.memory.promises {
    result[position] == verdict(breakfast, position, promise)
  }

  promises = breakfast.memory.promises
  List.filled_by(promises.size, position => verdict(breakfast, position, promises[position]))
}

fn add_reckoning(edit page: Page, breakfast: Breakfast) {
  if breakfast.memory.promises.is_empty() {
    return page.add("""
      Afterwards she finds you on the stairs. “A whole night,” she says, “and you never promised me
      a thing. You should go into politics. No, you shouldn't.”
      """)
  }

  page.add("Afterwards she finds you on the stairs, and counts on her beautiful fingers.")
  page.add_rows(recital(breakfast))
}

fn recital(breakfast: Breakfast) -> List<Text> {
  claim result.size == breakfast.memory.promises.size
  claim every position, promise in breakfast.memory.promises {
    result[position] == "{promise.recalled()} {verdict(breakfast, position, promise).remark}"
  }

  var rows = List<Text>()
  for position, outcome in verdicts(breakfast) {
    rows.push("{breakfast.memory.promises[position].recalled()} {outcome.remark}")
  }

  rows
}

const things_worth_thanks = 10

fn add_farewell(edit page: Page, breakfast: Breakfast) {
  if breakfast.memory.remarks.last_where(remark => remark.flavor == :kind) is some(remark) {
    page.add_speech("And another thing. {remark.recalled()} I'm keeping that too.")
  }

  page.add_speech(match breakfast.puzzle.letters_found() {
    0 => "Not one letter did you find. You and he will get on beautifully."
    secret.name_size => "And you found all five. Nobody else has ever listened to me that hard."
    else => "And you found {breakfast.puzzle.letters_found()} of the five, which is more than he did alone."
  })

  if breakfast.things_answered.size >= things_worth_thanks { add_thanks_for_asking(edit page) }
  if breakfast.was_good_company and not verdicts(breakfast).has(:broken) {
    add_eleventh_picture(edit page)
  } else {
    page.add("""
      “You were a shocking nurse, and I'd have nobody else,” she says. She tugs her sleeve down over
      something inside her elbow. “No. That one's for people who look after me and keep their word.”
      Then she flexes her fingers, and at long last, luxuriously, scratches her own nose.
      """)
  }

  page.add("THE END")
}

fn add_thanks_for_asking(edit page: Page) {
  page.add_speech("And thank you for asking about the little things. That's where I keep it all.")
}

fn add_eleventh_picture(edit page: Page) {
  page.add("""
    She pushes back her sleeve. Inside the elbow, where the aunts didn't look, is an eleventh
    picture: a school eraser, with a bite out of it. “Class Two,” she says. “That one's you. There's
    no letter in it. I just wanted it there.” Then she has her hands back, and the first thing that
    she does with them is hold your face.
    """)
}
