// Tells when the player means to sleep or to wait.
part of intent

const going_to_sleep = """
  go to sleep, fall asleep, take a nap, have a nap, i sleep, i doze, i will sleep, i will nap,
  let me sleep, let us sleep, sleep, doze, nap, snooze, lie down
  """

const how_long = """
  {promise_words.resting}, a, an, the, some, few, more, again, off, now, then, please, hour, hours,
  longer, it is darker, morning, dawn, seven, 2, 4, 7, am, 2am, 4am, 7am, o'clock
  """

fn rest(said: Sentence) -> Intent? {
  if said.is_negative() or said.has("you, your") { return none }

  // Sleep costs hours, so a mere mention of it isn't enough.
  says_no_more = said.has_only("{going_to_sleep}, {how_long}")
  if said.starts(going_to_sleep) and says_no_more and not said.is_question() { return :sleep }
  if said.is_just("wait, z, listen, sit, sit quietly, keep quiet") { return :wait }
  if said.has("wait a, wait for, wait until, listen to the") { return :wait }
  none
}
