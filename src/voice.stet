// Keeps her from saying the same thing twice running.

pub type Voice { next: Map<Text, Size> = Map() }  // by the first of each set of lines

pub fn Voice.new() -> Voice { Voice {} }

// Takes the lines in turn, each time that it's given the same ones.
pub fn Voice.pick(edit self, lines: [Str]) -> Text {
  require not lines.is_empty()

  edit next = @next.get_or_insert(lines[0], 0)
  at = next % lines.size
  next = at + 1
  lines[at]
}

test "each set of lines has its own turn" {
  var voice = Voice()
  picks = [
    voice.pick(["a", "b"]),
    voice.pick(["c"]),
    voice.pick(["a", "b"]),
    voice.pick(["a", "b"]),
  ]
  expect picks.join("") == "acba"
}
