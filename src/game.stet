// A whole game, from the opening to the last line.
import printf
import ./breakfast { Breakfast }
import ./ending
import ./intent
import ./memory { Memory }
import ./night { Bookmark, Night }
import ./page { Page, one_line }
import ./puzzle { Puzzle }
import ./secret
import ./sentence { Sentence }

type Scene = night(Night) | breakfast(Breakfast) | over

pub type Game {
  scene: Scene,
  bookmark: Bookmark? = none,  // from just before my last line, if that can be taken back
  said: ProofOnly<List<Text>> = proof_only([]),  // every line so far, which only claims read
}
  // She remembers nothing that I haven't said.
  claim if @carried_over() is some((_, remembered)) {
    (every promise in remembered.promises { @said.has(promise.words) })
      and (every remark in remembered.remarks { @said.has(remark.words) })
  }

  // Oops can never reach back past a promise, or past a guess at a story that she has answered.
  claim if @scene is :night(night) and @bookmark is some(bookmark) {
    night.can_return_to(bookmark.original)
  }

  // Until the game is over, it has the same secret and every promise. Then it stays over.
  claim every method {
    if @carried_over() is some((puzzle, remembered)) {
      (old self).carries_on_to(puzzle, remembered)
    }
  }

// What passes from the night to breakfast, or none once the game is over.
spec fn Game.carried_over(self) -> (Puzzle, Memory)? {
  match @scene {
    :night(night) => (night.puzzle, night.memory)
    :breakfast(breakfast) => (breakfast.puzzle, breakfast.memory)
    :over => none
  }
}

spec fn Game.carries_on_to(self, puzzle: Puzzle, remembered: Memory) -> Bool {
  @carried_over() is some((earlier_puzzle, earlier_memory))
    and puzzle.secret == earlier_puzzle.secret
    and memory.is_kept_in(earlier_memory.promises, remembered.promises)
}

pub fn Game.new(seed: Int) -> Game {
  claim result.said.is_empty()
  claim result.bookmark is none

  Game { scene: :night(Night(secret.deal(seed))) }
}

// The line that's shown before each turn, or none once the game is over.
pub fn Game.status(self) -> Text? {
  match @scene {
    :night(night) => night.status()
    :breakfast(breakfast) => breakfast.status()
    :over => none
  }
}

// She may quote a line, so it has to be safe to print.
fn tidied(typed: Str) -> Text { printf.replace_control_chars(one_line(typed)) }

pub fn Game.hear(edit self, typed: Str) -> Page {
  spec command = intent.command(Sentence(tidied(typed)))
  spec is_play = command is not some(:help | :quit)
  spec is_oops = is_play and old @scene is :night(_) and intent.is_oops(Sentence(tidied(typed)))

  // Any line but "help", "quit" or the night's "oops" is heard once, by the scene that's under way.
  // The game keeps what comes of it unless it's taken back, so the claims on Night.hear and
  // Breakfast.hear hold of the whole game.
  claim if is_play and not is_oops {
    match old @scene {
      :night(_) => Night.hear.calls.size == 1 and Breakfast.hear never called
      :breakfast(_) => Breakfast.hear.calls.size == 1 and Night.hear never called
      :over => true
    }
  }

  claim before Night.hear(night, line, _) {
    line == tidied(typed) and identical(old @scene, Scene.night(night))
  }

  claim before Breakfast.hear(breakfast, line, _) {
    line == tidied(typed) and identical(old @scene, Scene.breakfast(breakfast))
  }

  claim every Night.hear(night, _, _) returned _ {
    match @scene {
      :night(kept) => identical(kept, night) and not night.is_over()
      :breakfast(breakfast) => night.is_over() and breakfast.follows(night)
      :over => false
    }
  }

  claim every Breakfast.hear(breakfast, _, _) returned _ {
    if breakfast.is_over() {
      @scene is :over
    } else {
      identical(@scene, Scene.breakfast(breakfast))
    }
  }

  // The bookmark is of the night just before my last line that wasn't a glance, unless that line
  // was binding.
  claim every Night.hear(_, _, _) returned finality {
    match finality {
      :glance => identical(@bookmark, old @bookmark)
      :retractable =>
        @bookmark is some(bookmark) and identical(old @scene, Scene.night(bookmark.original))
      :binding => @bookmark is none
    }
  }

  // Oops brings back that very night, once. With no bookmark, it changes nothing.
  claim if is_oops {
    @bookmark is none and match old @bookmark {
      some(bookmark) => identical(@scene, Scene.night(bookmark.original))
      none => identical(@scene, old @scene)
    }
  }

  // She only quotes a whole line that I've typed.
  claim @said == old @said + [tidied(typed)]
  claim before memory.quoted(words) { (old @said).has(words) or words == tidied(typed) }

  // Asking for help changes nothing.
  claim if command is some(:help) { identical((@scene, @bookmark), (old @scene, old @bookmark)) }

  // Unless I quit, the game only stops at its ending, which has the same secret and every promise.
  claim if @scene is :over and old @scene is not :over and command is not some(:quit) {
    ending.add_ending called
  }

  claim before ending.add_ending(_, finished) {
    (old self).carries_on_to(finished.puzzle, finished.memory)
      and any Breakfast.hear(breakfast, _, _) returned _ { identical(breakfast, finished) }
  }

  line = tidied(typed)
  @said = proof_only(@said + [line])
  var page = Page()
  words = Sentence(line)
  match intent.command(words) {
    some(:help) if @scene is :breakfast(_) => add_breakfast_help(edit page)
    some(:help) => add_help(edit page)
    some(:quit) => return @leave()
    _ if @scene is :night(_) and intent.is_oops(words) => @take_back(edit page)
    else => @play(line, edit page)
  }

  page
}

fn Game.take_back(edit self, edit page: Page) {
  if @bookmark.take() is some(bookmark) and @scene is :night(night) {
    @scene = :night(night.as_at(bookmark))
    page.add("“I didn't hear a thing,” she says. “It's that drum.”")
  } else {
    page.add("“Oops nothing,” she says. “We are where we are.”")
  }
}

fn Game.play(edit self, line: Str, edit page: Page) {
  proved require @said.has(line)
  claim before memory.quoted(words) { (old @said).has(words) }

  if edit @scene is :night(night) {
    before = night.bookmark()
    match night.hear(line, edit page) {
      :glance => {}
      :retractable => @bookmark = before
      :binding => @bookmark = none
    }

    if night.is_over() { @scene = :breakfast(Breakfast.after(night, edit page)) }
  } else if edit @scene is :breakfast(breakfast) {
    breakfast.hear(line, edit page)
    if breakfast.is_over() {
      ending.add_ending(edit page, breakfast)
      @scene = :over
    }
  }
}

pub fn Game.leave(edit self) -> Page {
  @scene = :over
  var page = Page()
  page.add("You slip away. “Leave the door open,” Meher calls after you. “I can't do handles.”")
  page
}

pub fn opening() -> Page {
  var page = Page()
  page.add("UNTIL THE HENNA DARKENS")
  page.add("""
    Midnight in Lucknow. Downstairs the aunts have got hold of a drum. Upstairs your oldest friend,
    Meher, who is getting married tomorrow, sits with her arms out like a cormorant, wet with henna
    to the elbows. She can't touch a thing until breakfast. You got off a plane three hours ago,
    after five years away, and you have been put in charge of her.
    """)
  page.add_speech("""
    You don't even know his name, do you? Everyone calls him Bunty. It says Bunty on the cards. But
    he has a real one, five letters, and it's hidden on my hands for him to find in the morning. And
    no, a bride can't say it. Bua-ji would faint.
    """)
  page.add_speech("""
    I chose all the pictures myself: peacock, mango, bicycle, kite, umbrella, train, key, radio,
    moon, fish. Each one's a story with a man in it, and I shan't say who. Five are only Papa, or
    Nanaji, or my brother Golu. Five are Bunty, and those have the letters. You'll know them by
    their habits, if you ask me about them. Catch Bunty in a story, and I'll show you its letter. Go
    on, ask me something. If I fall asleep I'll smudge.
    """)
  page.add("(Type a few words, such as: what's the bicycle? Or type help.)")
  page
}

fn add_help(edit page: Page) {
  page.add("Talk to her in a few plain words. For instance:")
  page.add_rows([
    "tell me about the mango  - a story. There's more after two, and after four",
    "what's Bunty like?       - his habits. Try Papa, Golu and Nanaji too",
    "the mango was Bunty      - a guess. Match the habits first, or she'll sulk",
    "how are you feeling?     - or ask about the aunts, Ma, the wedding ...",
    "hold her tea             - or whatever she needs. Kind words help too",
    "I promise ...            - she'll remember. Type promises to hear them",
    "hands, notes             - the pictures, and the clues that you've heard",
    "things                   - what you could still ask about in her stories",
    "wait, sleep              - let a little time pass, or a lot",
    "oops                     - take back your last line",
    "quit",
  ])
}

fn add_breakfast_help(edit page: Page) {
  page.add("He wants a hint, and she's listening. You might say:")
  page.add_rows([
    "try the kite             - a plain hint, or a false one",
    "pass the pickle          - a sly one: mention something from a story",
    "may I tell him?          - ask her to let you",
    "no                       - let him suffer",
    "hands, notes, promises, quit",
  ])
}
