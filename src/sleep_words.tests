table Slumber | text: Str = name {
  sleep
  nap
  doze
  lie_down    | "lie down"
  go_to_sleep | "go to sleep"
  take_a_nap  | "take a nap"
  i_sleep     | "I sleep"
}

test "I sleep only if the line says no more than that, and for how long" (slumber: Slumber) {
  for span in ["", "!", " now", " for a bit", " until four", " till 2", " till morning", " again"] {
    expect read(slumber.text + span) == :sleep
  }

  for rest in [
    "?", "? Me?", " is for the weak", " can wait", " badly on planes", " well", ", Meher",
  ] {
    expect read(slumber.text + rest) != :sleep
  }
}

expect read(each("sleep till 4am", "sleep until it's darker", "sleep a while longer")) == :sleep

test "talk of sleep doesn't send the player to sleep" {
  expect read(each("don't sleep", "you should sleep", "can you sleep like that?", "I got no sleep"))
    != :sleep
}
