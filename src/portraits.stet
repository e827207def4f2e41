// How she describes the four men.
import ./cast { Habit, Man }

pub fn introduction(man: Man) -> Str {
  match man {
    :groom => """
      Bunty! Where do I start? He builds bridges for the railways, and he can't open a packet of
      biscuits.
      """
    :brother => """
      Golu's six feet tall now, you won't know him. He worships Bunty and copies him in nearly
      everything, so be careful.
      """
    :father => """
      Papa has counted the chairs four times tonight. It's how he shows emotion. He's grown some
      funny ways since you left.
      """
    :grandfather => """
      Nanaji has appointed himself inspector of sweets, and he's very thorough. He gets more like
      himself every year.
      """
  }
}

pub table description(habit: Habit) -> Str {
  :cardamom  => "He keeps cardamom loose in his pocket, for emergencies."
  :tickets   => "He has never thrown away a bus ticket. His pockets are an archive."
  :chalk     => "He carries chalk, in case something needs explaining on a wall."
  :biscuits  => "He goes about with a pocketful of dog biscuits. He hasn't got a dog."
  :hiccups   => "Any strong feeling gives him hiccups."
  :humming   => "When he's rattled he hums, and he thinks it's silent."
  :ear       => "He tugs his ear when he's flustered. It's getting longer than the other."
  :apologies => "He apologises to things. Doors, mostly, but he isn't fussy."
  :socks     => "He's never been seen in two socks of the same colour."
  :ink       => "There's always ink on his cuff. I think he buys them like that."
  :buttons   => "He can't button a shirt straight. He starts in the middle, that's why."
  :watches   => "He wears two watches, and he's late by both."
}
