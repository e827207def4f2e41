// The questions that this line begins with a yes to. "Fallback" is for a line that means nothing
// else.
fn answered_by(line: Str) -> Text {
  said = Sentence(line)
  [
    ("fallback", is_yes(said)),
    ("topic", is_yes_to_topic(said, said.clauses()[0])),
    ("care", is_yes_to_care(said, has_just_asked: true)),
    ("late care", is_yes_to_care(said, has_just_asked: false)),
    ("promise", is_yes_to_promise(said)),
    ("him", is_yes_to_him(said)),
  ]
    .filter(((_, is_answer)) => is_answer)
    .map(((question, _)) => question)
    .join(", ")
}

test answered_by {
  "of course I will"  => "fallback, topic, care, promise, him"
  "of course not"     => ""
  "ok, but later"     => "fallback, care, promise, him"
  "no problem at all" => "fallback, promise"
  "deal"              => "fallback, topic, promise"
  "deal me in"        => "promise"
  "fine"              => "fallback, topic, promise, him"
  "fine by me"        => "promise, him"
  "go ahead"          => "fallback, topic"
  "go ahead, Meher"   => "topic"
  "here you go"       => "fallback, care, late care"
  "let me try"        => "fallback"
}
