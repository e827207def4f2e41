// The men who might be in a story, and the habits that give them away.

pub table Man | called: Str {
  groom       | "Bunty"
  brother     | "Golu"
  father      | "Papa"
  grandfather | "Nanaji"
}

// Every man has one habit of each kind.
pub type Kind = pocket | fluster | dress

pub table Habit | label: Str {
  cardamom      | "cardamom"
  tickets       | "old bus tickets"
  chalk         | "chalk"
  biscuits      | "dog biscuits"
  hiccups       | "hiccups"
  humming       | "hums"
  ear           | "tugs his ear"
  apologies     | "apologises to things"
  socks         | "odd socks"
  ink           | "inky cuff"
  buttons       | "wrong buttons"
  watches       | "two watches"
}

pub table Kind.habits(self) -> [Habit; 4] {
  :pocket  => [:cardamom, :tickets, :chalk, :biscuits]
  :fluster => [:hiccups, :humming, :ear, :apologies]
  :dress   => [:socks, :ink, :buttons, :watches]
}
