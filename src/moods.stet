// How she feels, and how she takes what's said to her.

pub type Mood = easy | giddy | prickly | homesick

pub type Tone = praise | comfort | apology | teasing | laughter | advice | confiding

pub table Mood.after(self, tone: Tone) -> Mood {
  _         | :advice or :confiding => self
  :prickly  | :teasing or :laughter => :prickly
  :prickly  | _                     => :easy
  :homesick | :apology              => :homesick
  :homesick | _                     => :easy
  _         | :praise or :laughter  => :giddy
  :easy     | :teasing              => :prickly
  :easy     | _                     => :easy
  :giddy    | _                     => :giddy
}

// A kind word always mends a prickly mood, and never causes one.
claim every mood: Mood {
  mood.after(:praise) != :prickly
    and mood.after(:comfort) != :prickly
    and mood.after(:apology) != :prickly
}

pub fn Mood.answers(self, tone: Tone) -> List<Str> {
  match (self, tone) {
    (_, :advice) => [
      "“I've had advice from nine aunts today,” she says, “and yours is the first I might take.”",
      "“Probably,” she says. “But then what would I have put on my hands?”",
    ]
    (_, :confiding) => [
      "She turns her whole attention on you. “Go on. It's such a rest when it isn't about me.”",
      "“You never put that on a postcard,” she says, and files it away.",
      "She listens with her head on one side. “When it's your turn, I'll hold your tea.”",
    ]
    (:prickly, :teasing) => [
      "“I am keeping a list,” she says, “and I get my hands back at seven.”",
      "“Go on. Kick a woman who can't throw anything.”",
    ]
    (:prickly, :laughter) => ["“I'm so glad one of us is enjoying it.”"]
    (:prickly, _) => [
      "She holds out for nearly four seconds. “Oh, all right. I can't even fold my arms.”",
      "“Hm,” she says, and then her foot comes over and rests on yours.",
      "“I'm being a beast, aren't I? It's the not scratching. Come back.”",
    ]
    (:homesick, :teasing | :laughter) => [
      "She snorts, wetly. “Thank you. Everyone's been so gentle all week, I thought I was dying.”",
      "She laughs in spite of herself, and you have to see to her nose.",
    ]
    (:homesick, :apology) => ["“It's not you. It's just that I know where everything is, here.”"]
    (:homesick, _) => [
      "You catch a tear before it lands on the peacock. “It's only Pune,” she says. “There are trains.”",
      "She puts her forehead on your shoulder, arms out behind her, and stays until it passes.",
    ]
    (:giddy, :teasing) => [
      "She shrieks with laughter, and tries to hit you with an elbow.",
      "“Says the person who was sick on the school trip. In the headmistress's hat.”",
    ]
    (_, :teasing) => [
      "“On my wedding night,” she says. “Well, the night before. Noted.”",
      "Her eyebrows go up. They're all she has to fight with.",
    ]
    (_, :praise) => [
      "“Stop it,” she says, wriggling. “No, I didn't say stop stopping. Go on.”",
      "She beams. “Five years abroad, and they've finally taught you manners.”",
      "“Say that again tomorrow, when I'm under nine kilos of silk.”",
    ]
    (_, :laughter) => [
      "That sets her off too. Laughing with her arms out, she looks like a small plane in trouble.",
      "“Don't! Don't make me laugh, I'll crack.”",
    ]
    (_, :comfort) => [
      "“I know,” she says. “I do know. It's nice to hear it from outside my head, though.”",
      "She bumps your shoulder with hers. “I'm glad it's you they sent up.”",
    ]
    (_, :apology) => ["“What for? No, don't tell me. I'll save it for when you've done something.”"]
  }
}

// How she turns to a story. `$motif` stands for its name.
pub fn Mood.openings(self) -> [Str; 3] {
  match self {
    :easy => [
      "She tilts the $motif toward the lamp.",
      "She points at the $motif with her chin.",
      "She peers at the $motif as if it might have changed.",
    ]
    :giddy => [
      "“Ooh, the $motif!” She bounces, and you both check for damage.",
      "She starts giggling before she has even found the $motif.",
      "She makes the $motif do a little dance.",
    ]
    :prickly => [
      "“The $motif. Fine. Since I'm only here to entertain you.”",
      "She shows you the $motif like a ticket to an inspector.",
      "She sniffs, and addresses the $motif and not you.",
    ]
    :homesick => [
      "She looks at the $motif for a long time, and her voice comes out small.",
      "“Everything on my hands happened within three miles of this bed,” she says, finding the $motif.",
      "She holds the $motif close, as if it were going to be left behind too.",
    ]
  }
}
