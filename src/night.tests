import ./secret as secrets
import ./tellings
import ./page as pages

fn new_night(seed: Int = 1) -> Night { Night(secrets.deal(seed)) }

fn Night.say(edit self, line: Str) -> Text {
  var page = Page()
  @hear(line, edit page)
  page.text()
}

fn Night.passage(self, motif: Motif, stain: Stain) -> Text {
  pages.one_line(tellings.passage(@puzzle.secret, motif, stain))
}

test "a story comes out a passage at a time, as the stain darkens" {
  motif = each(Motif.all)
  var night = new_night()
  for stain in Stain.all {
    reply = night.say(motif.name)
    expect Stain.all.filter(told => reply.contains(night.passage(motif, told))) == [stain]
    expect night.now == stain.from + 10
    _ = night.say("sleep")
  }

  expect night.is_over()
}

test "a story that's first asked for at four is told whole" {
  var night = new_night()
  for _ in 0..2 { _ = night.say("sleep") }
  reply = night.say("kite")
  expect Stain.all.all(stain => reply.contains(night.passage(:kite, stain)))
}

test "pressing her gets an aside, and costs nothing" {
  var night = new_night()
  _ = night.say("bicycle")
  reply = night.say("go on")
  expect reply.contains("ring the bell") and reply.contains("after two") and night.now == 10
}

test "when she can't follow she offers a new topic, and yes takes her up on it" {
  var night = new_night()
  _ = night.say("peacock")
  expect night.say(each("", "xyzzy", "???")).contains("Shall I tell you about the mango?")
  expect night.now == 10
  expect night.say("yes").contains(night.passage(:mango, :pale))
}
