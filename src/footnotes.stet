// What she says about the things in her stories. Each story has three for each passage, in the
// order of the passages. An answer has to be true both of the groom and of the motif's relative,
// fit all three passages, give away no later one, and mention no habit.
import ./motifs { Motif }

pub data Footnote {
  title: Str,
  words: Str,  // the phrases that she knows it by, with commas between them
  answer: Str,
}

pub const per_story = 3

type Footnotes = [Footnote; per_story]

pub fn on(motif: Motif) -> Footnotes {
  match motif {
    :peacock => peacock
    :mango => mango
    :bicycle => bicycle
    :kite => kite
    :umbrella => umbrella
    :train => train
    :key => key
    :radio => radio
    :moon => moon
    :fish => fish
  }
}

const peacock: Footnotes = [
  Footnote {
    title: "the samosa",
    words: "samosa, samosas",
    answer: """
      Potato and pea, and far too hot. That bird swallowed it whole, and I had the satisfaction of
      seeing it go all the way down his neck.
      """,
  },
  Footnote {
    title: "the newspaper",
    words: "newspaper, newspapers, paper, rolled up newspaper, sports page",
    answer: """
      The Pioneer. He'd rolled it so tight that it never lay flat again. He had to read about the
      hockey in a spiral.
      """,
  },
  Footnote {
    title: "the crying",
    words: "cry, cries, cried, crying, tears, weep, wept, weeping, sob, sobbed, sobbing",
    answer: """
      Never mind why. Ask how. Like a pressure cooker, for twenty minutes. A school party had to be
      led away.
      """,
  },
]

const mango: Footnotes = [
  Footnote {
    title: "the Dussehri",
    words: "dussehri, dussehris, dasheri, dusheri",
    answer: """
      Thin skin, no threads, and it smells like the first day of the holidays. People from Bombay
      will tell you about Alphonsos. Let them finish. It's kinder.
      """,
  },
  Footnote {
    title: "the ballpoint",
    words: """
      ballpoint, ball point, biro, your name on, write your name, wrote your name, was your name
      """,
    answer: """
      It's harder than you'd think. A mango gives. I got through three pens, and the R went round
      the corner.
      """,
  },
  Footnote {
    title: "the stone",
    words: "stone, sink, kitchen",
    answer: """
      Sucked white, and combed into a parting. He tried putting it behind his back, but it dripped
      on his heels.
      """,
  },
]

const bicycle: Footnotes = [
  Footnote {
    title: "the post office",
    words: "post office, big post office, postoffice, stamps",
    answer: """
      Buying stamps. It's the only place in Lucknow where a person can stand about for an hour and
      nobody asks why.
      """,
  },
  Footnote {
    title: "the sandal",
    words: "sandal, sandals, strap, sandal strap, slipper, chappal, cobbler, tassel",
    answer: """
      It was red, with a little gold tassel, and I'd had it four days. The cobbler took off his cap.
      """,
  },
  Footnote {
    title: "the guava man",
    words: "guava, guavas, guava man, guava seller, man selling guavas, fruit seller, your side",
    answer: """
      He said that he'd seen the whole thing, and would say so in court. Then he charged me double
      for a guava.
      """,
  },
]

const kite: Footnotes = [
  Footnote {
    title: "the string",
    words: "string, strings, thread",
    answer: """
      Bareilly thread, with ground glass on it. You could slice a cake. It makes a very small noise
      when it goes, like somebody tutting.
      """,
  },
  Footnote {
    title: "the dance",
    words: "dance, dances, danced, dancing, bhangra",
    answer: """
      A sort of bhangra, by a man who had only read about it. Somebody's grandmother took her
      washing in.
      """,
  },
  Footnote {
    title: "the nine years",
    words: "nine years, 9 years, unbeaten, your record, champion",
    answer: """
      Two hundred and six kites, I'd cut. I kept the score up the wall of the stairs. Small boys
      used to be brought round to look at me.
      """,
  },
]

const umbrella: Footnotes = [
  Footnote {
    title: "the monsoon",
    words: "monsoon, rain, rained, raining, flood, flooded, shins",
    answer: """
      Nine inches in an afternoon. A man went down Hazratganj on a plank, quite calmly, with his
      briefcase on his lap.
      """,
  },
  Footnote {
    title: "the office",
    words: "the office, your office, my office, what office, which office, rescue, rescued",
    answer: """
      The Water Board. We were the first to flood. They made him sign the visitors' book, and under
      Purpose Of Visit he put Rescue.
      """,
  },
  Footnote {
    title: "the hole",
    words: "hole, holes, roti, leak, leaked, leaking, ventilation",
    answer: """
      Moths, I think, or a mouse with a plan. It gathered up the rain from the whole of the rest of
      the umbrella, and delivered it to one address.
      """,
  },
]

const train: Footnotes = [
  Footnote {
    title: "the suitcase",
    words: "suitcase, suitcases, luggage, wheels",
    answer: """
      Thirty-one kilos, and nine of those were food. Ma had sat on it to get it shut, and given it a
      talking-to.
      """,
  },
  Footnote {
    title: "the footbridge",
    words: "footbridge, bridge, steps, every step, charbagh, station",
    answer: """
      Forty-four steps up, and forty-four down. We were overtaken by a wedding party, a man with a
      wardrobe on his head, and a cow.
      """,
  },
  Footnote {
    title: "the job",
    words: "job, delhi job, in delhi, to delhi",
    answer: """
      Assistant Something, at an institute. It came with a desk, a badge and a third of a window. I
      told everyone about the window.
      """,
  },
]

const key: Footnotes = [
  Footnote {
    title: "the lime pickle",
    words: "pickle, pickles, lime pickle, pickle jars, lime, limes, jar, jars",
    answer: """
      Ma's, and it needed another fortnight in the sun. We ate it off our fingers. By midnight I
      couldn't feel my lips, and I could see slightly further.
      """,
  },
  Footnote {
    title: "the door",
    words: "door, bang, banged, lock, locks, locked",
    answer: """
      Burma teak, with a spring like a mousetrap. There's a brick that you prop it with. He'd picked
      up the brick, so that nobody would trip on it.
      """,
  },
  Footnote {
    title: "the milkman",
    words: "milkman, milk man, milk, doodhwala",
    answer: """
      He looked up, and we looked down, and he said, One litre or two? Twenty years he's been
      coming, and he's never asked a question that wasn't about milk.
      """,
  },
]

const radio: Footnotes = [
  Footnote {
    title: "Grandmother",
    words: "grandmother, grandma, granny, nani",
    answer: """
      Nani had it on from morning to night, and argued with it. If she didn't care for the news she
      put a cloth over it, like a parrot.
      """,
  },
  Footnote {
    title: "the screws",
    words: "screw, screws, three screws",
    answer: """
      Two little ones and a long one. He said the makers always put in extra, to impress people.
      Then he shook it, and listened, and asked me not to shake it.
      """,
  },
  Footnote {
    title: "the cricket",
    words: "cricket",
    answer: """
      On every station, at any hour. Once we got a match that I'm sure was played in 1983. We won,
      so nobody liked to complain.
      """,
  },
]

const moon: Footnotes = [
  Footnote {
    title: "the eclipse",
    words: "eclipse, eclipses",
    answer: """
      He'd promised me it would go the colour of a brick. Every ten minutes he said, There, it's
      starting, on the left. Once it was a cloud, and once it was a bat.
      """,
  },
  Footnote {
    title: "the river",
    words: "river, riverbank, gomti",
    answer: """
      The Gomti, by the washermen's steps. Nothing but mist, and somebody's sheets. It's very
      beautiful at that hour, if you breathe through your mouth.
      """,
  },
  Footnote {
    title: "January",
    words: "january, three in the morning, 3 in the morning, 3am, out of bed, freezing",
    answer: """
      Four degrees. I had on two cardigans and the tea cosy. He said the cold made the sky clearer,
      and I said it was making several things clearer.
      """,
  },
]

const fish: Footnotes = [
  Footnote {
    title: "Collector Sahib",
    words: "collector, collector sahib, sahib",
    answer: """
      It was the way he did his rounds. Twice about the bowl, a long look at the castle, and no
      action taken.
      """,
  },
  Footnote {
    title: "the cousin's wedding",
    words: "cousin, cousin is wedding, cousins wedding, whose wedding",
    answer: """
      Bhopal. Seven days, and a different outfit for each. I was put in charge of a deaf uncle and
      the spare turban, and I only lost one of them.
      """,
  },
  Footnote {
    title: "the spot",
    words: "spot, spots, inch, change of air",
    answer: """
      Black, just behind the left fin, like a full stop. I asked where it had gone, and he said that
      it might turn up.
      """,
  },
]
