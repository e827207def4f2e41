// The title, the words and the answer for each of the things in her stories. A story has three
// things for each passage, in the order of the passages. An answer has to be true both of the groom
// and of the motif's relative, fit all three passages, give away no later one, and mention no
// habit.
import ./motifs { Motif }

pub data ThingText {
  title: Str,
  words: Str,  // the phrases that she knows it by, with commas between them
  answer: Str,
}

pub const per_story = 9

type StoryTexts = [ThingText; per_story]

pub fn on(motif: Motif) -> StoryTexts {
  match motif {
    :peacock => peacock
    :mango => mango
    :bicycle => bicycle
    :kite => kite
    :umbrella => umbrella
    :train => train
    :key => key
    :radio => radio
    :moon => moon
    :fish => fish
  }
}

const peacock: StoryTexts = [
  ThingText {
    title: "the samosa",
    words: "samosa, samosas",
    answer: """
      Potato and pea, and far too hot. That bird swallowed it whole, and I had the satisfaction of
      seeing it go all the way down his neck.
      """,
  },
  ThingText {
    title: "the newspaper",
    words: "newspaper, newspapers, paper, rolled up newspaper, sports page",
    answer: """
      The Pioneer. He'd rolled it so tight that it never lay flat again. He had to read about the
      hockey in a spiral.
      """,
  },
  ThingText {
    title: "the crying",
    words: "cry, cries, cried, crying, tears, weep, wept, weeping, sob, sobbed, sobbing",
    answer: """
      Never mind why. Ask how. Like a pressure cooker, for twenty minutes. A school party had to be
      led away.
      """,
  },
  ThingText {
    title: "the pigeons",
    words: "pigeon, pigeons, birds, terrified, cross the road, crosses the road",
    answer: """
      One got inside his mosquito net when he was six. He says it isn't fear. He says he just knows
      what they're capable of.
      """,
  },
  ThingText {
    title: "the chutney",
    words: "chutney",
    answer: """
      Tamarind, in a little leaf bowl. Any sensible person would have handed it over. We carried it
      home, undefeated and leaking.
      """,
  },
  ThingText {
    title: "the stand-off",
    words: """
      stand off, standoff, stand in front, stood in front, shake, shaking, shook, he move,
      he not move, protect, protected
      """,
    answer: """
      A full minute, eye to eye. Then the peacock put up his whole tail, like a man producing his
      lawyer, and the hero said Shoo. It came out as a question.
      """,
  },
  ThingText {
    title: "the interview",
    words: """
      interview, interviews, interviewers, scholarship interview, professors, fail, failed,
      failing
      """,
    answer: """
      Three professors and a jug of water. They asked me what I hoped to achieve, and I knocked over
      the jug.
      """,
  },
  ThingText {
    title: "the scholarship",
    words: "scholarship, scholarships, study, studying",
    answer: """
      Two years in Edinburgh, to study drains. I'd already bought the mittens. It went to a boy from
      Kanpur, and I hope his hands were cold.
      """,
  },
  ThingText {
    title: "the gates",
    words: "gate, gates, locked, sit by you, sat by you, sit with you, sat with you",
    answer: """
      The chowkidar blew his whistle at us three times. Then he came and had a look at my face, and
      went off to lock all the other gates first.
      """,
  },
]

const mango: StoryTexts = [
  ThingText {
    title: "the Dussehri",
    words: "dussehri, dussehris, dasheri, dusheri",
    answer: """
      Thin skin, no threads, and it smells like the first day of the holidays. People from Bombay
      will tell you about Alphonsos. Let them finish. It's kinder.
      """,
  },
  ThingText {
    title: "the ballpoint",
    words: """
      ballpoint, ball point, biro, your name on, write your name, wrote your name, was your name
      """,
    answer: """
      It's harder than you'd think. A mango gives. I got through three pens, and the R went round
      the corner.
      """,
  },
  ThingText {
    title: "the stone",
    words: "stone, sink, kitchen",
    answer: """
      Sucked white, and combed into a parting. He tried putting it behind his back, but it dripped
      on his heels.
      """,
  },
  ThingText {
    title: "Malihabad",
    words: "malihabad, orchard, orchards, season",
    answer: """
      Nothing but orchards, and every one picked bare. He went from tree to tree like a man looking
      for a goat, and the growers brought their children out to see him.
      """,
  },
  ThingText {
    title: "the buses",
    words: "bus, buses, busses, two buses, his knee",
    answer: """
      One had no seats left, and one had no floor to speak of. Somebody tried to put the mango up on
      the rack, and he said it was a nervous traveller.
      """,
  },
  ThingText {
    title: "the sour mango",
    words: """
      sour, sourest, sour mango, sour one, green mango, green one, cricket ball, taste, tasted
      """,
    answer: """
      My whole face went in, like a drawstring bag. He asked how it was. I said Interesting, and
      didn't get my mouth back until evening.
      """,
  },
  ThingText {
    title: "the fever",
    words: "fever, ill, illness, sick, temperature",
    answer: """
      A hundred and three, and he went so polite. That's what frightened me. He kept thanking
      people.
      """,
  },
  ThingText {
    title: "the five days",
    words: "five days, 5 days, offer, offered, eaten nothing, he not eat, not he eat",
    answer: """
      I tried khichdi, I tried soup, I tried a jelly in the shape of a rabbit. He looked at the
      rabbit for a long time, and turned to the wall.
      """,
  },
  ThingText {
    title: "the ambush",
    words: """
      ambush, behind the door, what door, which door, hid behind, hide behind, hiding behind,
      long did you hide, why did you hide, robbed
      """,
    answer: """
      Forty minutes, with the broom, and one eye to the hinge. He read my name, and glanced left and
      right, and for the first time that week he looked like himself.
      """,
  },
]

const bicycle: StoryTexts = [
  ThingText {
    title: "the post office",
    words: "post office, big post office, postoffice, stamps",
    answer: """
      Buying stamps. It's the only place in Lucknow where a person can stand about for an hour and
      nobody asks why.
      """,
  },
  ThingText {
    title: "the sandal",
    words: "sandal, sandals, strap, sandal strap, slipper, chappal, cobbler, tassel",
    answer: """
      It was red, with a little gold tassel, and I'd had it four days. The cobbler took off his cap.
      """,
  },
  ThingText {
    title: "the guava man",
    words: "guava, guavas, guava man, guava seller, man selling guavas, fruit seller, your side",
    answer: """
      He said that he'd seen the whole thing, and would say so in court. Then he charged me double
      for a guava.
      """,
  },
  ThingText {
    title: "the carrier",
    words: "carrier, basket, wheeled, wheel you, ride home",
    answer: """
      It was built for a tiffin box. I sat sideways, like a queen on her way to the block, and I had
      the pattern on me until Friday.
      """,
  },
  ThingText {
    title: "the two miles",
    words: "two miles, 2 miles, mile, miles",
    answer: """
      Uphill, most of it, and he wouldn't stop for breath. We hardly said ten words. It was the best
      talk I'd had all year.
      """,
  },
  ThingText {
    title: "the foot",
    words: "foot, toe, toes, limp, limped, limping, hurt, hurting",
    answer: """
      One toe went the colour of a brinjal. I kept up the limp for a week, only I could never
      remember which side.
      """,
  },
  ThingText {
    title: "the top of the road",
    words: "top of the road, the road, what road, which road, him coming",
    answer: """
      You can see a quarter of a mile from there. I had time to put my stamps away, straighten my
      plait, and think better of it twice.
      """,
  },
  ThingText {
    title: "stepping out",
    words: """
      stepping out, stepping, stepped, step in, step out, you step, in his way, on purpose,
      deliberately
      """,
    answer: """
      I'd meant to do it gracefully, with one hand raised, like a policewoman in a film. In the
      event I shut my eyes and stuck out a leg.
      """,
  },
  ThingText {
    title: "stopping him",
    words: """
      stopping him, stop him, stopped him, call out, call to him, wave, ride past, riding past,
      straight past
      """,
    answer: """
      People say, why not just call out? I did try. I opened my mouth, and my whole character was in
      the way.
      """,
  },
]

const kite: StoryTexts = [
  ThingText {
    title: "the string",
    words: "string, strings, thread",
    answer: """
      Bareilly thread, with ground glass on it. You could slice a cake. It makes a very small noise
      when it goes, like somebody tutting.
      """,
  },
  ThingText {
    title: "the dance",
    words: "dance, dances, danced, dancing, bhangra",
    answer: """
      A sort of bhangra, by a man who had only read about it. Somebody's grandmother took her
      washing in.
      """,
  },
  ThingText {
    title: "the nine years",
    words: "nine years, 9 years, unbeaten, your record, champion",
    answer: """
      Two hundred and six kites, I'd cut. I kept the score up the wall of the stairs. Small boys
      used to be brought round to look at me.
      """,
  },
  ThingText {
    title: "the neem tree",
    words: "neem, neem tree, tree, climb, climbed, climbing",
    answer: """
      Forty feet, with red ants. Going up took him five minutes. Coming down took a ladder, two
      neighbours and a great deal of advice.
      """,
  },
  ThingText {
    title: "the trousers",
    words: "trousers, good trousers, pants",
    answer: """
      Cream. I mean, they had been. The tailor turned them over for a while, and asked if he'd ever
      thought of shorts.
      """,
  },
  ThingText {
    title: "the electricity bill",
    words: "bill, electricity, electricity bill, patch, patched, torn, crooked",
    answer: """
      Eleven hundred and forty rupees, unpaid, right across the middle. He says it's the only time
      he's enjoyed seeing it go up.
      """,
  },
  ThingText {
    title: "the slack",
    words: """
      slack, open your fingers, opened your fingers, let go, let it go, letting go, let him win,
      on purpose
      """,
    answer: """
      It's much harder to lose well than to win. I had to give it an inch at a time, and swear
      convincingly. I've never flown better.
      """,
  },
  ThingText {
    title: "the rotten year",
    words: """
      rotten year, bad year, his year, we regret, what letters, those letters, rejection,
      rejections
      """,
    answer: """
      Seven of those letters. He could tell by the thinness. He'd taken to meeting the postman at
      the corner, so as to have his face ready by the time he got home.
      """,
  },
  ThingText {
    title: "the laughing",
    words: "laughing, laughed, he laugh, his laugh, the laugh, spring",
    answer: """
      Like a tap that's been off all summer. It coughed a bit, and then it all came at once. And I
      had to stand there and look furious.
      """,
  },
]

const umbrella: StoryTexts = [
  ThingText {
    title: "the monsoon",
    words: "monsoon, rain, rained, raining, flood, flooded, shins",
    answer: """
      Nine inches in an afternoon. A man went down Hazratganj on a plank, quite calmly, with his
      briefcase on his lap.
      """,
  },
  ThingText {
    title: "the office",
    words: "the office, your office, my office, what office, which office, rescue, rescued",
    answer: """
      The Water Board. We were the first to flood. They made him sign the visitors' book, and under
      Purpose Of Visit he put Rescue.
      """,
  },
  ThingText {
    title: "the hole",
    words: "hole, holes, roti, leak, leaked, leaking, ventilation",
    answer: """
      Moths, I think, or a mouse with a plan. It gathered up the rain from the whole of the rest of
      the umbrella, and delivered it to one address.
      """,
  },
  ThingText {
    title: "the handle",
    words: "handle, umbrella handle, turning, turn it",
    answer: """
      Cane, with a squeak in it. That's how I caught him. Every time it squeaked, he took a great
      interest in something across the street.
      """,
  },
  ThingText {
    title: "his cold",
    words: "his cold, a cold, what cold, that cold, catch cold, three weeks, 3 weeks",
    answer: """
      He sounded like a harmonium with a mouse in it. I sent in ginger and honey every evening, and
      neither of us mentioned the weather.
      """,
  },
  ThingText {
    title: "the ceiling fan",
    words: "fan, ceiling fan",
    answer: """
      He had a man in to look at it. The man found nothing wrong, so he got a second opinion. It's
      been kept on speed one ever since, in disgrace.
      """,
  },
  ThingText {
    title: "the folding umbrella",
    words: """
      folding umbrella, own umbrella, other umbrella, good umbrella, second umbrella, folds,
      your bag, the bag, what bag
      """,
    answer: """
      It opens by itself if you knock it. I walked the whole way with my elbow clamped on that bag,
      like a woman smuggling a hen.
      """,
  },
  ThingText {
    title: "the lunch box",
    words: "lunch box, lunchbox, lunch, tiffin",
    answer: """
      Steel, three tiers, with a padlock against Accounts. It sat on that umbrella like an aunt on a
      secret.
      """,
  },
  ThingText {
    title: "the long way home",
    words: "long way, long way home, way home, detour",
    answer: """
      Round by the zoo. I said the short way would be under water. So was the long way, but there
      was more of it.
      """,
  },
]

const train: StoryTexts = [
  ThingText {
    title: "the suitcase",
    words: "suitcase, suitcases, luggage, wheels",
    answer: """
      Thirty-one kilos, and nine of those were food. Ma had sat on it to get it shut, and given it a
      talking-to.
      """,
  },
  ThingText {
    title: "the footbridge",
    words: "footbridge, bridge, steps, every step, charbagh, station",
    answer: """
      Forty-four steps up, and forty-four down. We were overtaken by a wedding party, a man with a
      wardrobe on his head, and a cow.
      """,
  },
  ThingText {
    title: "the job",
    words: "job, delhi job, in delhi, to delhi",
    answer: """
      Assistant Something, at an institute. It came with a desk, a badge and a third of a window. I
      told everyone about the window.
      """,
  },
  ThingText {
    title: "platform four",
    words: "platform, platform four, platform 4, three hours, 3 hours",
    answer: """
      It has one bench, and a family had been living on that since Holi. By the third hour people
      were asking us about connections, and we were telling them.
      """,
  },
  ThingText {
    title: "the parathas",
    words: "paratha, parathas, parantha, paranthas",
    answer: """
      Twelve, for a seven-hour journey. Potato, radish, and one that he wouldn't explain. They were
      all different shapes, like states.
      """,
  },
  ThingText {
    title: "the other trains",
    words: "other trains, next train, later trains, more trains, two trains, two more",
    answer: """
      The 9:40 and the 11:15. Each time he got to his feet and looked at me, and each time I
      happened to have my mouth full.
      """,
  },
  ThingText {
    title: "the minute in hand",
    words: "minute in hand, the minute, that minute, what minute, last minute",
    answer: """
      It's a long time, a minute. I read the whole reservation chart. There I was, between a Mr
      Saxena and a Mrs Saxena, and I thought, I mustn't come between them.
      """,
  },
  ThingText {
    title: "the carriage step",
    words: """
      carriage step, the step, what step, one foot, foot down, change your mind,
      changed your mind
      """,
    answer: """
      It was very high, and somebody had spilt tea on it. The guard said, Madam, in or out? Nobody
      had ever put it so clearly.
      """,
  },
  ThingText {
    title: "taking the blame",
    words: """
      taking the blame, blame him, blamed him, blaming him, blame, blamed, blaming, correct you,
      corrected
      """,
    answer: """
      About once a month I say, I could have been in Delhi. He says, It was a heavy case. Then he
      passes me something nice. It's our way of saying grace.
      """,
  },
]

const key: StoryTexts = [
  ThingText {
    title: "the lime pickle",
    words: "pickle, pickles, lime pickle, pickle jars, lime, limes, jar, jars",
    answer: """
      Ma's, and it needed another fortnight in the sun. We ate it off our fingers. By midnight I
      couldn't feel my lips, and I could see slightly further.
      """,
  },
  ThingText {
    title: "the door",
    words: "door, bang, banged, lock, locks, locked",
    answer: """
      Burma teak, with a spring like a mousetrap. There's a brick that you prop it with. He'd picked
      up the brick, so that nobody would trip on it.
      """,
  },
  ThingText {
    title: "the milkman",
    words: "milkman, milk man, milk, doodhwala",
    answer: """
      He looked up, and we looked down, and he said, One litre or two? Twenty years he's been
      coming, and he's never asked a question that wasn't about milk.
      """,
  },
  ThingText {
    title: "the shouting",
    words: "shout, shouts, shouted, shouting, yell, yelled, call for help",
    answer: """
      The first was Help. The second was more of an Excuse Me. A donkey answered from Aminabad, and
      we felt we'd done what we could.
      """,
  },
  ThingText {
    title: "the water tank",
    words: "tank, water tank",
    answer: """
      It keeps the sun in it until about two, like a big warm buffalo. Whenever anyone downstairs
      ran a tap, it cleared its throat.
      """,
  },
  ThingText {
    title: "the fears",
    words: """
      fear, fears, afraid of, he afraid, he scared of, he frightened of, you scared of,
      you frightened of
      """,
    answer: """
      Never mind his. Mine is that people only keep me because I'm entertaining. He said I'd been
      dull for hours, and he was still there. I pointed out that he was locked in.
      """,
  },
  ThingText {
    title: "the dupatta",
    words: "dupatta, scarf, knot, knotted",
    answer: """
      The yellow one. I knot everything into it, and forget. I was feeling for somewhere to wipe my
      fingers, and there it was, like a stone in the rice.
      """,
  },
  ThingText {
    title: "the sentence",
    words: "sentence, never told anyone",
    answer: """
      It took him until half past eleven to get to the end of it. There were a lot of commas. I've
      never been so careful not to sneeze.
      """,
  },
  ThingText {
    title: "the mark",
    words: "mark, bruise, nine hours, 9 hours, sit on it, sat on it",
    answer: """
      You could have had a spare cut from it. It lasted four days, and I shan't be saying where.
      """,
  },
]

const radio: StoryTexts = [
  ThingText {
    title: "Grandmother",
    words: "grandmother, grandma, granny, nani",
    answer: """
      Nani had it on from morning to night, and argued with it. If she didn't care for the news she
      put a cloth over it, like a parrot.
      """,
  },
  ThingText {
    title: "the screws",
    words: "screw, screws, three screws",
    answer: """
      Two little ones and a long one. He said the makers always put in extra, to impress people.
      Then he shook it, and listened, and asked me not to shake it.
      """,
  },
  ThingText {
    title: "the cricket",
    words: "cricket",
    answer: """
      On every station, at any hour. Once we got a match that I'm sure was played in 1983. We won,
      so nobody liked to complain.
      """,
  },
  ThingText {
    title: "the Rafi song",
    words: "rafi, rafi song, song, old song",
    answer: """
      The one where he begs her not to go just yet, because his heart isn't full. It's four minutes
      long. I'd always thought that was plenty.
      """,
  },
  ThingText {
    title: "the waltz",
    words: "waltz, waltzed, dance, danced, dancing, kitchen",
    answer: """
      There's room for three steps and a turn, if somebody shuts the fridge. He counted under his
      breath, and brought me round the gas cylinder like a ship.
      """,
  },
  ThingText {
    title: "the dal",
    words: "dal, daal, dhal, lentils, burn, burned, burnt",
    answer: """
      Welded to the pan. Ma still holds it up to the light sometimes, and asks how two people could
      be in the same room and not notice.
      """,
  },
  ThingText {
    title: "the Saturday nights",
    words: """
      saturday, saturdays, saturday night, saturday nights, sunday, sundays, back off, sabotage
      """,
    answer: """
      With a nail file, when the house was asleep. By the fourth week I could have the back off in
      eleven seconds. I'm the only one of us who learned anything about radios.
      """,
  },
  ThingText {
    title: "the blue wire",
    words: "wire, wires, blue wire, blue one",
    answer: """
      I've no idea what it does. I chose it because it looked as if it wouldn't mind. It came out
      like a milk tooth.
      """,
  },
  ThingText {
    title: "the note",
    words: "note, his writing, red one",
    answer: """
      It's in my jewellery box, under the jewellery. Neither of us has ever mentioned it. I did try
      the red one, just to see, and he was quite right.
      """,
  },
]

const moon: StoryTexts = [
  ThingText {
    title: "the eclipse",
    words: "eclipse, eclipses",
    answer: """
      He'd promised me it would go the colour of a brick. Every ten minutes he said, There, it's
      starting, on the left. Once it was a cloud, and once it was a bat.
      """,
  },
  ThingText {
    title: "the river",
    words: "river, riverbank, gomti",
    answer: """
      The Gomti, by the washermen's steps. Nothing but mist, and somebody's sheets. It's very
      beautiful at that hour, if you breathe through your mouth.
      """,
  },
  ThingText {
    title: "January",
    words: "january, three in the morning, 3 in the morning, 3am, out of bed, freezing",
    answer: """
      Four degrees. I had on two cardigans and the tea cosy. He said the cold made the sky clearer,
      and I said it was making several things clearer.
      """,
  },
  ThingText {
    title: "the coat",
    words: "coat, jacket",
    answer: """
      It came down to my shins, and it was still warm. He said he'd been meaning to take it off
      anyway. You could hear his teeth from the other bank.
      """,
  },
  ThingText {
    title: "the torch",
    words: "torch, flashlight, flask, lid, thermos",
    answer: """
      The torch was the sun, the lid was the earth, and I was the moon, and had to keep still. There
      was some tea left in the earth, so we had tides.
      """,
  },
  ThingText {
    title: "the commentary",
    words: "commentary",
    answer: """
      In English and Hindi, like the Republic Day parade. He thanked the sun for coming. There was
      an interval.
      """,
  },
  ThingText {
    title: "the wrong night",
    words: "wrong night, right night, paper, you knew",
    answer: """
      It was on page five, with a diagram. I took out page five, lined the vegetable drawer with it,
      and put the cauliflower on top.
      """,
  },
  ThingText {
    title: "the rugs",
    words: "rug, rugs, whole family",
    answer: """
      Nineteen of us, the next night, and a stove. Pinky Masi had her back to it the whole time, and
      Bua-ji said that they were darker in her day.
      """,
  },
  ThingText {
    title: "the alarm",
    words: "alarm, alarm clock, surprised, wake you, woke you",
    answer: """
      Half past two, under the pillow. I did my hair, and then I undid it, so as to look asleep. I
      said, What? Who's there? It's the best acting I've ever done.
      """,
  },
]

const fish: StoryTexts = [
  ThingText {
    title: "Collector Sahib",
    words: "collector, collector sahib, sahib",
    answer: """
      It was the way he did his rounds. Twice about the bowl, a long look at the castle, and no
      action taken.
      """,
  },
  ThingText {
    title: "the cousin's wedding",
    words: "cousin, cousin is wedding, cousins wedding, whose wedding",
    answer: """
      Bhopal. Seven days, and a different outfit for each. I was put in charge of a deaf uncle and
      the spare turban, and I only lost one of them.
      """,
  },
  ThingText {
    title: "the spot",
    words: "spot, spots, inch, change of air",
    answer: """
      Black, just behind the left fin, like a full stop. I asked where it had gone, and he said that
      it might turn up.
      """,
  },
  ThingText {
    title: "the confession",
    words: "confession, confess, confessed, confessing, stairs",
    answer: """
      I'd only said good morning. He sat down on the fourth stair as if I'd shown him a warrant, and
      told me everything, including something about a vase.
      """,
  },
  ThingText {
    title: "the eleven shops",
    words: "shop, shops, eleven shops, 11 shops, photograph, photo",
    answer: """
      He made them hold each fish up beside the photograph, in profile. One man asked if it was a
      police matter.
      """,
  },
  ThingText {
    title: "the hibiscus",
    words: "hibiscus, bury, buried, burial, funeral, grave, few words",
    answer: """
      In a sweet box, with full honours. He said that the Collector had served the district without
      fear or favour. It's flowered like mad ever since.
      """,
  },
  ThingText {
    title: "the twelve years",
    words: "twelve, twelve years, 12 years, old was he, old was the fish",
    answer: """
      I won him at a fair, with a hoop, and they said he'd last until Monday. He saw me through
      school, college and a fringe.
      """,
  },
  ThingText {
    title: "swimming sideways",
    words: "sideways, swimming sideways, swim, swimming, dying, last the week",
    answer: """
      He did it with great dignity, as if it were the room that was wrong. I used to tilt my head
      when I said good night, so that he wouldn't feel it.
      """,
  },
  ThingText {
    title: "owning up",
    words: "owning up, own up, owned up, did you tell him, you told him, he guess, guessed",
    answer: """
      It took me a month, and I waited for a power cut. He let me get right to the end. Then he
      asked if I'd like to see the hibiscus, and we went and stood there.
      """,
  },
]
