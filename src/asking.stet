// Asking about her hands, and about other things.
part of night

fn Night.show_hands(self, edit page: Page) {
  page.add("She turns her hands over. Where the paste has flaked, the stain is {@stain().color}.")
  notes.add_hands(edit page)
}

fn Night.tell_story(edit self, motif: Motif, edit page: Page) {
  // She takes up the whole story where she left off, and goes as far as the stain allows. So over
  // the night its passages come out once each, and in order.
  spec told = old @puzzle.passages_told(motif)
  claim before recite(passage, _) {
    Stain.all.get(told + recite.calls.size) is some(stain)
      and passage == tellings.passage(old @puzzle.secret, motif, stain)
  }

  claim @puzzle.passages_told(motif) == told + recite.calls.size
  claim @puzzle.passages_told(motif) == max(told, Int((old self).stain()) + 1)
  claim every other: Motif {
    other == motif or @puzzle.passages_told(other) == old @puzzle.passages_told(other)
  }

  @in_hand = motif
  if not @puzzle.has_more(motif, @stain()) { return @tell_aside(motif, edit page) }
  page.add(@voice.pick(@mood.openings()).replace("$motif", motif.name))
  if @puzzle.has_begun(motif) {
    second_thoughts = @voice.pick([
      "All true. But I may have left something out.",
      "Look how much darker it's got. I suppose I'd better go on.",
      "I stand by every word. There are just some more words.",
      "Is the door shut? Good.",
    ])
    page.add_speech("{stories.story(motif).recap} {second_thoughts}")
    @recall_opinion(motif, edit page)
  }

  for at, passage in @puzzle.tell(motif, @stain()) {
    if at > 0 { page.add(@voice.pick(pauses)) }
    recite(passage, edit page)
  }

  @pass(story_minutes, edit page)
}

// The claims on tell_story tell a passage from her other speech by this call.
fn recite(passage: Str, edit page: Page) {
  claim Page.add_speech.calls.size == 1
  claim before Page.add_speech(_, speech) { speech == passage }

  page.add_speech(passage)
}

// These come between passages, when the stain has got ahead of a story.
const pauses: [Str] = [
  "She looks at how dark it has got, and sighs.",
  "You wait. She listens for feet on the stairs.",
  "She blows on the paste for a while.",
]

// What's left to say of a story when the stain will bring out no more of it.
fn Night.tell_aside(edit self, motif: Motif, edit page: Page) {
  story = stories.story(motif)
  that_is_all = match @stain() {
    :pale => "That's all you get while it's this pale. Ask me again after two."
    :rust => "There is a bit more, but it isn't dark enough. Ask me after four."
    :dark => "And that's the whole truth. There's nothing under it but hand."
  }

  opening = if @asides_told.has(motif) { story.recap } else { story.aside }
  @asides_told.add(motif)
  page.add_speech("{opening} {that_is_all}")
}

fn Night.go_on(edit self, edit page: Page) {
  if @last_topic is some(topic) { @talk_about(topic, edit page) } else { @offer_topic(edit page) }
}

fn Night.chat(edit self, chat: Chat, edit page: Page) {
  if @chats_had.has((chat, @stain())) {
    page.add_speech("I've said all I can about {chat.title}, for this time of night.")
    return @offer_topic(edit page)
  }

  @chats_had.add((chat, @stain()))
  page.add_speech(chat.speeches()[Int(@stain())])
  @pass(word_minutes, edit page)
}
