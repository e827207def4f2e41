// Works out what the player means by a line.
import ./motifs { Motif }
import ./sentence { Sentence }
import ./vocabulary

pub type Topic = motif(Motif)

pub type Intent =
  | help
  | quit
  | look
  | ask(Topic)
  | ask_more  // about the story in hand
  | ask_who
  | yes
  | no
  | wait
  | sleep
  | unclear

// The first reading that fits wins.
pub fn understand(said: Sentence) -> Intent {
  command(said) else subject(said) else rest(said) else reply(said) else :unclear
}

pub fn command(said: Sentence) -> Intent? {
  if said.is_just("help, h, help me, commands, how do i play, what can i say, what do i do") {
    return :help
  }

  if said.is_just("quit, q, exit, quit game, bye, goodbye") { return :quit }
  if said.is_just("look, l, hands, hand, palms, letters, time, what time is it, what is the time") {
    return :look
  }

  none
}

fn subject(said: Sentence) -> Intent? {
  if vocabulary.motif_meant(said) is some(motif) { return :ask(:motif(motif)) }
  if said.has("your hands, her hands, the hands, your palms, pictures, designs") { return :look }
  none
}

fn rest(said: Sentence) -> Intent? {
  if said.is_negative() or said.has("you, your") { return none }
  if said.has("sleep, doze, nap, snooze, lie down") { return :sleep }
  if said.is_just("wait, z, listen, sit, sit quietly, keep quiet") { return :wait }
  if said.has("wait a, wait for, wait until, listen to the") { return :wait }
  none
}

fn reply(said: Sentence) -> Intent? {
  if said.starts("who, but who, so who") and not said.has("you") { return :ask_who }
  if said.has("more, go on, carry on, continue, what happened, then what, and then, the truth")
      or said.is_just("why, really, and, so, then, how, when, where, again, why not")
      or (said.is_question() and said.has("did you, did he, was he, were you")) {
    return :ask_more
  }

  if said.starts("no, nope, nah, not now, not yet, of course not, i can not, i would rather not") {
    return :no
  }

  if said.starts("yes, yeah, yep, yup, sure, ok, okay, of course, all right, alright, haan")
      or said.is_just("y, please, fine, do, tell me, tell, go ahead, always, deal, i will, i do") {
    return :yes
  }

  none
}
