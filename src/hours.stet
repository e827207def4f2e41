// The passing of the night.
part of night

fn Night.pass(edit self, minutes: Size, edit page: Page) {
  claim @memory.adds_nothing(old @memory)
  claim before memory.quoted(words) { (old @memory).has_words(words) }
  claim @now == clock.after(old @now, minutes)
  claim @has_only_waited(old self)
  claim @times_her_request(old self)
  claim before Need.when_neglected(need) { old @need == need }

  from = @now
  @move_clock(minutes, edit page)
  if @is_over() { return }
  if @now - @mood_since >= mood_minutes { @turn(:easy) }
  if @now - @need_since >= patience_minutes { @lose_patience(edit page) }
  events = house.events_between(from, @now)
  for event in events { @witness(event, edit page) }

  // She waits for a lull, and doesn't talk over a question of her own.
  if events.is_empty() and @stain() == clock.stain_at(from) and @awaited.is_empty() {
    @muse(edit page)
  }
}

fn Night.move_clock(edit self, minutes: Size, edit page: Page) {
  before = @stain()
  @now = clock.after(@now, minutes)
  if @stain() != before and not @is_over() { page.add(darkening(@stain())) }
}

fn darkening(stain: Stain) -> Str {
  if stain == :dark {
    """
      The hall clock strikes four. Under the cracked paste the henna is nearly black. “Nobody can lie
      at this hour,” she says. “It's too much work. Ask me any of them again, and you'll get all of
      it.”
      """
  } else {
    """
      The hall clock strikes two. A flake of paste drops off her wrist, and the line beneath has gone
      from orange to rust. She studies it. “Some of those stories,” she says, “I could tell a bit
      better now. If anyone asked again.”
      """
  }
}

fn Night.wait(edit self, edit page: Page) {
  page.add(@voice.pick([
    "You sit together and let the singing come up through the floor.",
    "Neither of you says anything. You've always been good at it.",
    "A moth tries the lamp, thinks better of it, and tries it again.",
  ]))
  @pass(20, edit page)
}

// Sleeps until the stain is darker, or else until breakfast, and misses all that happens.
fn Night.sleep(edit self, edit page: Page) {
  complaint = @voice.pick([
    "I've been talking to the moth. He's very attentive.",
    "You snore in a foreign accent now.",
    "I told the moth everything. He was shocked.",
  ])
  page.add(
    "You shut your eyes for a moment. Much later, a foot prods you in the ribs. “{complaint}”"
  )
  if @memory.break_promises(:stay_awake) is some(promise) {
    page.add_speech("{promise.recalled()} I only mention it.")
  }

  waking = match @stain() {
    :pale => Stain.rust.from
    :rust => Stain.dark.from
    :dark => breakfast_time
  }

  @move_clock(waking - @now, edit page)
  @need = none
  @goodwill -= 1
  @turn(:prickly)
}
