// Quoting the player's earlier remarks.
part of night

const remark_ages_minutes = 15  // a remark isn't worth quoting until it's this old
const between_quotes_minutes = 40

// A longer line would be a speech and not a remark, and a shorter one is only a command.
fn is_quotable(said: Sentence) -> Bool { 3 <= said.words.size <= 20 }

fn Night.note_remark(edit self, line: Str, said: Sentence, flavor: Flavor) {
  if not is_quotable(said) { return }
  about = vocabulary.motifs_meant(said).first()
  @memory.add_remark(Remark { words: line, at: @now, flavor, about })
}

fn flavor_of(meaning: Intent, said: Sentence) -> Flavor? {
  match meaning {
    :remark(:praise | :comfort) => :kind
    :remark(:teasing) => :rude
    :remark(:advice | :confiding) => :plain
    :guess(_, _) => :accusing
    :ask(_) | :unclear if said.is_question() or said.has("tell") => :nosy
    :ask(_) | :unclear if said.has("i, you, is, are, was") => :plain
    else => none
  }
}

// How much a remark of this flavor preys on her mind. She quotes the one that does most.
table weight(mood: Mood, flavor: Flavor) -> Int {
  :prickly  | :rude     => 5
  :homesick | :kind     => 5
  :homesick | :rude     => 0
  _         | :nosy     => 1
  _         | :accusing => 2
  _         | _         => 3
}

fn Night.muse(edit self, edit page: Page) {
  if @now - @last_quoted < between_quotes_minutes { return }
  (latest, mood) = (@now - remark_ages_minutes, @mood)
  remark = @memory.bring_up(latest, each_remark => weight(mood, each_remark.flavor)) else return
  @last_quoted = @now
  page.add(
    @voice.pick(preambles) + " “{remark.recalled()} {@voice.pick(retorts(mood, remark.flavor))}”"
  )
}

// Before she takes a story further, she brings up what the player made of it.
fn Night.recall_opinion(edit self, motif: Motif, edit page: Page) {
  remark = @memory.bring_up(@now - remark_ages_minutes, each_remark => {
    is_opinion = each_remark.flavor is :kind | :rude | :plain
    if is_opinion and each_remark.about == motif { 1 } else { 0 }
  }) else return

  @last_quoted = @now
  page.add_speech("{remark.recalled()} Well, see what you think now.")
}

const preambles: [Str] = [
  "She has been turning something over.",
  "A silence. Then, from nowhere:",
  "She gives you a sideways look.",
]

fn retorts(mood: Mood, flavor: Flavor) -> List<Str> {
  match (mood, flavor) {
    (:prickly, :kind) => ["Fine words. I notice they didn't last.", "I believed it, too."]
    (:prickly, _) => [
      "I'm just saying that I heard it.",
      "I'm having that embroidered on something.",
    ]
    (:homesick, :kind) => ["I'm taking that one with me.", "Ring up and say it again sometimes."]
    (:homesick, _) => ["Who's going to say things like that to me in Pune?"]
    (:giddy, :kind) => [
      "I've been sucking on it like a toffee.",
      "I may have it read out tomorrow.",
    ]
    (:giddy, _) => ["In that voice! Like a newsreader!", "With your face all serious!"]
    (_, :kind) => ["I pretended not to care. I did, though.", "You always did know what to say."]
    (_, :rude) => ["I've thought of an answer now, but it's too rude.", "You may have had a point."]
    (_, :accusing) => ["You should have been in the police.", "Just like Nanaji on the bench."]
    (_, :nosy) => ["Nobody else has asked me, you know.", "You were just as nosy at six."]
    (_, :plain) => [
      "I'm still wondering what you meant by it.",
      "It gets deeper as I get sleepier.",
    ]
  }
}
