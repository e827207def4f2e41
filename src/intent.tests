// What a line means when she has asked for nothing.
pub fn read(line: Str) -> Intent { understand(Sentence(line)) }

test "a story can be asked for by its picture, or by something in it" {
  line = each("bicycle", "Tell me about the odd little bike!", "the bycycle?", "and your sandal?")
  expect read(line) == :ask(:motif(:bicycle))
}

test "short replies and commands" {
  expect read("Yes please") == :yes and read("no, not that") == :no
  expect read("go on") == :ask_more and read("why did you do that?") == :ask_more
  expect read("who was he?") == :ask_who
  expect read("show me your hands") == :look and read("HELP") == :help and read("quit") == :quit
  expect read("wait") == :wait and read("take a nap") == :sleep
}

expect read("") == :unclear and read("xyzzy plugh") == :unclear

test "an opinion of a picture or a man is a remark" {
  expect read("the peacock looks like a chicken") == :remark(:teasing)
  expect read(each("what a lovely kite", "Bunty sounds sweet")) == :remark(:praise)
  expect read("tell me about the silly fish") == :ask(:motif(:fish))
}

test "small talk" {
  expect read(each("are you nervous?", "how are you")) == :ask(:chat(:herself))
  expect read("the aunts are mad") == :ask(:chat(:aunts)) and read("listen to the aunts") == :wait
  expect read("your henna is lovely") == :remark(:praise) and read("hi Meher") == :greet
}

test "the player's own news isn't taken for an insult, nor a friendly no for a refusal" {
  expect read("I had a terrible flight") == :remark(:confiding)
  expect read("you should have told him") == :remark(:advice)
  expect read(each("no problem", "here you go")) == :yes
}

expect read("what's on your left thumb?") == :ask(:motif(:umbrella))
expect read(each("do you love him?", "do you love Bunty?")) == :ask(:chat(:love))
