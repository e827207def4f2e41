import ./secret as secrets

// A word that any mention of the habit has, and that no story has otherwise.
table marker(habit: Habit) -> Str {
  :cardamom  => "cardamom"
  :tickets   => "bus tickets"
  :chalk     => "chalk"
  :biscuits  => "dog biscuit"
  :hiccups   => "hiccup"
  :humming   => "humming"
  :ear       => " ear "
  :apologies => "apologise"
  :socks     => "socks"
  :ink       => " ink "
  :buttons   => " button"
  :watches   => "watch"
}

test "each way of slipping a habit names that habit and no other" {
  habit = each(Habit.all)
  for slip in slips(habit) {
    text = slip.replace(".", " ")
    expect Habit.all.filter(other => text.contains(marker(other))) == [habit]
  }
}

test "each passage has its clue, once, and never names the man" (seed: Int) {
  secret = secrets.deal(seed)
  for motif in Motif.all {
    for stain in Stain.all {
      text = passage(secret, motif, stain)
      expect slips(secret.clue(motif, stain)).sum(slip => text.count(slip)) == 1
      expect not ["$", "Bunty", "Golu", "Papa", "Nanaji"].any(word => text.contains(word))
    }
  }
}

test "a story's two endings are about the right men" {
  motif = each(Motif.all)
  story = stories.story(motif)
  expect story.if_relative.starts_with(motif.relative.called)
  expect not story.if_groom.contains(motif.relative.called)
}

test "at midnight a fool ran over her sandal, and by four she stepped in his way" {
  secret = secrets.deal(1)
  midnight = telling(secret, :bicycle, :pale).join(" ")
  expect midnight.contains("ran over my sandal") and not midnight.contains("stepped in his way")
  expect telling(secret, :bicycle, :dark).join(" ").contains("stepped in his way")
}
