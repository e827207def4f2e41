fn read(line: Str) -> Intent { understand(Sentence(line)) }

test "a story can be asked for by its picture, or by something in it" {
  line = each("bicycle", "Tell me about the odd little bike!", "the bycycle?", "and your sandal?")
  expect read(line) == :ask(:motif(:bicycle))
}

test "short replies and commands" {
  expect read("Yes please") == :yes and read("no, not that") == :no
  expect read("go on") == :ask_more and read("why did you do that?") == :ask_more
  expect read("who was he?") == :ask_who
  expect read("show me your hands") == :look and read("HELP") == :help and read("quit") == :quit
  expect read("wait") == :wait and read("take a nap") == :sleep
}

test "talk of sleep doesn't send the player to sleep" {
  expect read(each("don't sleep", "you should sleep", "can you sleep like that?")) != :sleep
}

expect read("") == :unclear and read("xyzzy plugh") == :unclear
