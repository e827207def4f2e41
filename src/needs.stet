// The things that a bride with wet hands can't do for herself.

pub table Need | label: Str {
  tea          | "wants tea"
  nose         | "itchy nose"
  lemon        | "needs lemon"
  hair         | "hair in her eye"
  snack        | "hungry"
  shawl        | "cold"
}

pub fn Need.when_met(self) -> Str {
  match self {
    :tea => "You hold the cup and tip it by degrees. She drinks like a heron. “Oh, that's better.”"
    :nose => """
      “Left. My left. Up. There, there, there.” Her whole face goes slack with bliss. “I should be
      marrying you.”
      """
    :lemon => """
      You dab lemon and sugar along every line, and the paste shines again. She smells like a
      sherbet stall. “You've got good hands,” she says. “I remember hands.”
      """
    :hair => """
      You tuck it behind her ear and pin it, as you used to before school prayers. She leans her
      head on your wrist for a second.
      """
    :snack => """
      You post a laddoo into her in three instalments. “If anyone asks,” she says thickly, “I was
      too overcome to eat.”
      """
    :shawl => """
      You get the shawl round her without touching either arm, like someone defusing a bomb. It's
      her mother's, and it smells of the cupboard. She burrows her chin into it.
      """
  }
}

pub table Need.when_unasked(self) -> Str {
  :tea   => "She takes a polite sip. “Not too much. Think what you'd have to help me with next.”"
  :nose  => "You scratch her nose. “It wasn't itching,” she says. “But I like to see initiative.”"
  :lemon => "You dab on a little more lemon. “Enough. I'm a bride, not a salad.”"
  :hair  => "You smooth her hair. “It's got forty pins in it. It isn't going anywhere.”"
  :snack => "She accepts a crumb of laddoo. “No more. I've been sewn into tomorrow's blouse.”"
  :shawl => "You offer the shawl. “Later. I'm being kept warm by embarrassment.”"
}

pub table Need.when_neglected(self) -> Str {
  :tea   => "“My tea has grown a skin,” she remarks. “I've been watching it. Don't get up.”"
  :nose  => "She gives up on you, and scratches her nose on the bedpost, looking at you throughout."
  :lemon => "A dry petal cracks off her thumb. “That'll be a pale bit. I'll name it after you.”"
  :hair  => "She blows the hair away herself, at the ninth try. “Please, don't trouble yourself.”"
  :snack => "Her stomach growls. “That's the sound of a woman with no friends,” she says."
  :shawl => "She sneezes, hands out, like a diver. “They'll put it on my tomb. She Did Ask.”"
}
