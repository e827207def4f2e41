// Breakfast: the groom begs three times for a hint, with the bride listening.
import ./cast { Kind }
import ./clock { breakfast_time }
import ./hints
import ./intent
import ./memory { Duty, Memory, Promise }
import ./motifs { Motif }
import ./night { Night }
import ./notes
import ./page { Page }
import ./portraits
import ./promise_words
import ./puzzle { Puzzle }
import ./secret
import ./sentence { Sentence }
import ./stories
import ./things { Thing }
import ./voice { Voice }

const pleas: [Str] = [
  """
    He leans toward you, and speaks out of the side of his mouth. “You were with her all night. One
    hint. Name a picture. Or don't even name it, just mention something from the story, casually.”
    """,
  "“I'll name a bridge after you,” he whispers. “A small one. A culvert. Please. One more try.”",
  "Bua-ji has begun counting down from twenty. He turns to you one last time, and does the eyes.",
]

pub type Breakfast {
  pub readonly puzzle: Puzzle,
  pub readonly memory: Memory,
  pub readonly was_good_company: Bool,
  pub readonly things_answered: List<Thing>,
  pub readonly answers: Size = 0,
  pub readonly found: List<Motif> = [],  // where the player's hints have led him to a letter
  pub readonly has_leave: Bool = false,  // she has said that the player may help
  pub readonly helped_openly: Bool = false,
  pub readonly misled: Bool = false,
  voice: Voice = Voice(),
}
  claim not @has_leave or @was_good_company
  claim every method {
    @puzzle == old @puzzle and @was_good_company == old @was_good_company
  }
  claim every method { @things_answered == old @things_answered }
  claim every method { memory.is_kept_in(old @memory.promises, @memory.promises) }

// Whether this is the start of the breakfast after that night.
pub spec fn Breakfast.follows(self, night: Night) -> Bool {
  @puzzle == night.puzzle
    and identical(@memory, night.memory)
    and @was_good_company == night.was_good_company()
    and @things_answered == night.answered
    and not (@has_leave or @has_helped())
}

// Whether he has had any true hint, open or sly.
pub spec fn Breakfast.has_helped(self) -> Bool { @helped_openly or not @found.is_empty() }

pub fn Breakfast.after(night: Night, edit page: Page) -> Breakfast {
  claim result.follows(night)
  claim before memory.quoted(words) { night.memory.has_words(words) }

  page.add("BREAKFAST")
  page.add("""
    At seven the aunts scrape her down with mustard oil and a butter knife, and the henna comes up
    as dark as strong tea. Even Bua-ji can find nothing to say. There are puris in the courtyard,
    and there, being fed by six women at once, is Bunty. You'd have known him anywhere.
    """)
  page.add_rows(
    Kind.all.map(kind => Text(portraits.description(night.puzzle.secret.habit(:groom, kind))))
  )
  page.add("""
    She gives him her hands. If he can't find his name, she rules the house for life. He looks for
    ten minutes, and finds what he thinks is a 7.
    """)
  page.add(pleas[0])
  page.add("“I can hear you both perfectly,” says Meher, to the sky.")
  if night.memory.promises.last_where(promise => promise.duty is :no_hints | :help_him)
      is some(promise) {
    page.add_speech(promise.recalled())
  }

  Breakfast {
    puzzle: copy night.puzzle,
    memory: copy night.memory,
    was_good_company: night.was_good_company(),
    things_answered: copy night.answered,
  }
}

pub fn Breakfast.is_over(self) -> Bool { @answers >= pleas.size }

pub fn Breakfast.status(self) -> Text {
  "[ breakfast | you found {@puzzle.spelling()} | he has found {@found.size} ]"
}

fn Breakfast.move_in(self, said: Sentence) -> hints.Move {
  hints.understand(said, @things_answered, knows_names: @puzzle.allows_naming())
}

pub fn Breakfast.hear(edit self, line: Str, edit page: Page) {
  spec heard = hints.heard(line)

  // Whatever she takes for a promise is remembered, word for word, and nothing else is.
  claim if promise_words.is_promise(heard) {
    duty = promise_words.duty_at_breakfast(heard)
    @memory.promises == old @memory.promises + [Promise { words: line, at: breakfast_time, duty }]
  } else {
    @memory.promises == old @memory.promises
  }

  // She remembers nothing but this line, and only quotes what she remembers.
  claim @memory.adds_only(old @memory, line, breakfast_time)
  claim before memory.quoted(words) { (old @memory).has_words(words) or words == line }

  // With fewer than three letters found, no word is checked against the names that he could have.
  claim if old @puzzle.letters_found() < 3 { secret.is_a_name never called }

  spec is_glance = intent.command(heard) is some(:look | :notes | :ask_promises)
  spec move = if is_glance { hints.Move.unclear } else { (old self).move_in(heard) }

  spec places = old @puzzle.secret.hiding_places

  // She gives her leave when it's asked for by good company, and never takes it back.
  claim @has_leave == (old @has_leave or (move == :ask_leave and @was_good_company))

  // He finds a letter just when a hint, open or sly, leads him to where one is hidden.
  claim every motif: Motif {
    is_hinted = move == :point(motif) or move == :allude(motif)
    @found.has(motif) == ((old @found).has(motif) or (is_hinted and places.has(motif)))
  }

  // Open help is naming a picture with a letter that he lacks, or ruling out one that has none.
  spec helps_openly = match move {
    :point(motif) => places.has(motif) and not (old @found).has(motif)
    :rule_out(motif) => not places.has(motif)
    else => false
  }

  claim @helped_openly == (old @helped_openly or helps_openly)

  // Without her leave, that breaks every promise not to help him. Nothing else here breaks one.
  spec is_betrayal = helps_openly and not old @has_leave
  claim @memory.breaks_only(old @memory, if is_betrayal { Duty.no_hints } else { none })

  // A line that she can't follow gets her suggestions, and isn't counted as an answer to him.
  claim if intent.command(heard) is none
      and (old self).move_in(heard) == :unclear
      and not promise_words.is_promise(heard) {
    identical(self, old self) and Page.add(text: suggestion) called
  }

  said = hints.heard(line)

  // A line can be both a promise and an answer to him, as "I won't tell you" is.
  is_promise = promise_words.is_promise(said)
  if is_promise {
    duty = promise_words.duty_at_breakfast(said)
    @memory.add_promise(Promise { words: line, at: breakfast_time, duty })
    page.add("“Another promise,” Meher murmurs. “I'm still counting.”")
  }

  match intent.command(said) {
    some(:look) => notes.add_hands(edit page)
    some(:notes) => notes.add_clues(edit page, @puzzle, :dark)
    some(:ask_promises) => notes.add_promises(edit page, @memory)
    else => match @move_in(said) {
      :point(motif) => @point(motif, edit page)
      :allude(motif) => @allude(motif, edit page)
      :rule_out(motif) => @rule_out(motif, edit page)
      :refuse => @refuse(edit page)
      :ask_leave => @ask_leave(edit page)
      :point_several => page.add("“Slower,” he pleads. “One at a time. I've had no sleep either.”")
      :say_name => page.add("“I know what my name is,” he says. “I need to know where it is.”")
      :agree => page.add("“Bless you,” he breathes. “Well? Which picture?”")
      :unclear => if not is_promise { page.add(suggestion) }
    }
  }
}

const suggestion = """
  Meher yawns enormously. “I didn't follow that, and nor did he. You could tell him no. You could
  name a picture, right or wrong. You could ask me, May I? Or shall we all talk about samosas?”
  """

fn Breakfast.point(edit self, motif: Motif, edit page: Page) {
  if @search(motif, "He dives for the {motif.name}", edit page) { @own_up(edit page) }
  @plead_again(edit page)
}

fn Breakfast.allude(edit self, motif: Motif, edit page: Page) {
  if @search(motif, "He frowns. Then he lets his eyes slide to the {motif.name}", edit page) {
    page.add(@voice.pick([
      "Meher narrows her eyes. “That,” she says slowly, “was technically conversation.”",
      "“What a lot of things you find to chat about,” says Meher. Her mouth is twitching.",
    ]))
  }

  @plead_again(edit page)
}

// Returns whether he finds a letter there that he didn't have.
fn Breakfast.search(edit self, motif: Motif, lead: Str, edit page: Page) -> Bool {
  position = @puzzle.secret.position_in(motif) else {
    @misled = true
    page.add("""
      {lead}, and goes over it line by line, with his nose an inch away. There's nothing there but
      {motif.relative.called}. Meher gives you a look of pure love.
      """)
    return false
  }

  if @found.has(motif) {
    page.add("“I've got that one,” he says piteously. “It's the others that I haven't got.”")
    return false
  }

  @found.push(motif)
  wonder = @voice.pick([
    "Then, more quietly: “You put that day on your hands?”",
    "Then he sees what it's a picture of, and has to clear his throat.",
    "The aunts demand to know what's so special about it. Nobody tells them.",
  ])
  page.add("""
    {lead}. “{@puzzle.secret.letter_at(position)}!” he shouts. “There,
    {stories.story(motif).letter_spot}!” {wonder}
    """)
  true
}

fn Breakfast.rule_out(edit self, motif: Motif, edit page: Page) {
  page.add("“Not the {motif.name},” he repeats, and crosses it off on his napkin.")
  if @puzzle.secret.star(motif) == :groom {
    @misled = true
    page.add("Meher keeps a perfectly straight face, and presses your foot under the table.")
  } else {
    @own_up(edit page)
  }

  @plead_again(edit page)
}

// What she makes of help that's given in front of her.
fn Breakfast.own_up(edit self, edit page: Page) {
  @helped_openly = true
  if @has_leave {
    return page.add("Meher studies the parrots, and hears nothing.")
  }

  if @memory.break_promises(:no_hints) is some(promise) {
    page.add("Meher turns her head, slowly, like a cannon. “{promise.recalled()} I was there.”")
  } else {
    page.add(@voice.pick([
      "“Traitor,” says Meher.",
      "“Twenty years of friendship,” Meher tells a puri.",
    ]))
  }
}

fn Breakfast.refuse(edit self, edit page: Page) {
  page.add(@voice.pick([
    "You help yourself to a puri. He watches it go like a lifeboat. Meher sits up a little straighter.",
    "You shake your head. “Five years abroad,” Meher tells the aunts, “and still incorruptible.”",
    "You look at the eyes, and you hold firm. It's the hardest thing that you've ever done.",
  ]))
  @plead_again(edit page)
}

fn Breakfast.ask_leave(edit self, edit page: Page) {
  @has_leave = @was_good_company
  page.add(
    if @has_leave {
      "She considers you. “You did look after me,” she says. “Go on, then. I'm about to go deaf.”"
    } else {
      "“After the night I've had? I had to suffer,” she says. “So can he. No.”"
    }
  )
}

fn Breakfast.plead_again(edit self, edit page: Page) {
  @answers += 1
  if pleas.get(@answers) is some(plea) { page.add(plea) }
}
