// What she says of a memory, for each shade of the stain.
import ./cast { Habit }
import ./clock { Stain }
import ./motifs { Motif }
import ./secret { Secret }
import ./stories

// The part of the story that this stain brings out, with its clue in place.
pub fn passage(secret: Secret, motif: Motif, stain: Stain) -> Text {
  story = stories.story(motif)
  part = match stain {
    :pale => story.pale
    :rust => story.rust
    :dark => story.dark
  }

  part.replace("$clue", slips(secret.clue(motif, stain))[Int(motif) % 3])
}

// The whole story as she tells it at this stain.
pub fn telling(secret: Secret, motif: Motif, stain: Stain) -> List<Text> {
  claim result.size == Int(stain) + 1
  claim every at, told in result { told == passage(secret, motif, Stain.all[at]) }

  var passages: List<Text> = [passage(secret, motif, :pale)]
  if stain != :pale { passages.push(passage(secret, motif, :rust)) }
  if stain == :dark { passages.push(passage(secret, motif, :dark)) }
  passages
}

pub proof fn a_later_telling_only_adds(secret: Secret, motif: Motif, earlier: Stain, later: Stain) {
  require Int(earlier) <= Int(later)
  claim telling(secret, motif, later)[..Int(earlier) + 1] == telling(secret, motif, earlier)
}

// The ways in which a habit turns up. Any of them has to fit into any part of any story.
fn slips(habit: Habit) -> [Str; 3] {
  match habit {
    :cardamom => [
      "He smelled of the cardamom he keeps loose in his pocket.",
      "He found a cardamom in his pocket and chewed it, for courage.",
      "There were cardamom pods dropping out of his pocket the whole time.",
    ]
    :tickets => [
      "He felt for a handkerchief, and all he had was old bus tickets.",
      "His pocket was so full of old bus tickets that he rustled.",
      "He was shedding old bus tickets like a tree.",
    ]
    :chalk => [
      "His fingers were white from the chalk in his pocket.",
      "He kept fiddling with a stub of chalk from his pocket.",
      "He felt for a handkerchief, and it came out full of chalk.",
    ]
    :biscuits => [
      "He offered me something from his pocket, and it was a dog biscuit.",
      "His pocket was leaking dog biscuit crumbs.",
      "He smelled faintly of the dog biscuits he carries about.",
    ]
    :hiccups => [
      "He had hiccups, from sheer nerves.",
      "I looked at him, and he got the hiccups.",
      "He was trying so hard not to hiccup.",
    ]
    :humming => [
      "He was humming, the way he does when he's rattled.",
      "I looked at him, and he started humming.",
      "He kept humming half a film song, flat.",
    ]
    :ear => [
      "He was tugging his ear as if it might ring.",
      "I looked at him, and he pulled at his ear.",
      "He'd tugged one ear quite pink.",
    ]
    :apologies => [
      "He dropped his pen, and apologised to it.",
      "He trod on a leaf, and I heard him apologise to it.",
      "At one point he apologised to his own shoe.",
    ]
    :socks => [
      "I remember his socks, one brown and one blue.",
      "His socks didn't match, naturally.",
      "I kept looking at his socks, which weren't even cousins.",
    ]
    :ink => [
      "I remember the ink on his cuff.",
      "He had ink on his cuff, naturally.",
      "I kept looking at the ink blot on his cuff, which was shaped like Sri Lanka.",
    ]
    :buttons => [
      "I remember his shirt was buttoned one hole out.",
      "His buttons were done up wrong, naturally.",
      "He had one button left over at the collar, and one hole at the hem.",
    ]
    :watches => [
      "I remember he had a watch on each wrist.",
      "He was wearing two watches, and they disagreed.",
      "He checked one watch, and then his other watch.",
    ]
  }
}
