// Asking about her hands, and about other things.
part of night

fn Night.show_hands(self, edit page: Page) {
  page.add("She turns her hands over. Where the paste has flaked, the stain is {@stain().color}.")
  notes.add_hands(edit page)
}

fn Night.tell_story(edit self, motif: Motif, edit page: Page) {
  @in_hand = motif
  if not @puzzle.has_more(motif, @stain()) { return @tell_aside(motif, edit page) }
  page.add(@voice.pick(@mood.openings()).replace("$motif", motif.name))
  if @puzzle.has_begun(motif) {
    second_thoughts = @voice.pick([
      "All true. But I may have left something out.",
      "Look how much darker it's got. I suppose I'd better go on.",
      "I stand by every word. There are just some more words.",
      "Is the door shut? Good.",
    ])
    page.add_speech("{stories.story(motif).recap} {second_thoughts}")
    @recall_opinion(motif, edit page)
  }

  for at, passage in @puzzle.tell(motif, @stain()) {
    if at > 0 { page.add(@voice.pick(pauses)) }
    page.add_speech(passage)
  }

  @pass(story_minutes, edit page)
}

// These come between passages, when the stain has got ahead of a story.
const pauses: [Str] = [
  "She looks at how dark it has got, and sighs.",
  "You wait. She listens for feet on the stairs.",
  "She blows on the paste for a while.",
]

// What's left to say of a story when the stain will bring out no more of it.
fn Night.tell_aside(edit self, motif: Motif, edit page: Page) {
  story = stories.story(motif)
  that_is_all = match @stain() {
    :pale => "That's all you get while it's this pale. Ask me again after two."
    :rust => "There is a bit more, but it isn't dark enough. Ask me after four."
    :dark => "And that's the whole truth. There's nothing under it but hand."
  }

  opening = if @asides_told.has(motif) { story.recap } else { story.aside }
  @asides_told.add(motif)
  page.add_speech("{opening} {that_is_all}")
}

fn Night.go_on(edit self, edit page: Page) {
  if @last_topic is some(topic) { @talk_about(topic, edit page) } else { @offer_topic(edit page) }
}

fn Night.chat(edit self, chat: Chat, edit page: Page) {
  if @chats_had.has((chat, @stain())) {
    page.add_speech("I've said all I can about {chat.title}, for this time of night.")
    return @offer_topic(edit page)
  }

  @chats_had.add((chat, @stain()))
  page.add_speech(chat.speeches()[Int(@stain())])
  @pass(word_minutes, edit page)
}
