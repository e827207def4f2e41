// The memory behind each motif. Its three parts and its aside have to be true both of the groom and
// of the motif's relative, and a later part may only add to an earlier one. `$clue` marks where she
// lets slip one of the man's habits.
import ./motifs { Motif }

pub data Story {
  recap: Str,  // how she picks up a story that she has begun
  pale: Str,
  rust: Str,
  dark: Str,
  aside: Str,  // for a listener who presses her
  if_groom: Str,
  if_relative: Str,
  letter_spot: Str,
}

pub fn story(motif: Motif) -> Story {
  match motif {
    :peacock => peacock
    :mango => mango
    :bicycle => bicycle
    :kite => kite
    :umbrella => umbrella
    :train => train
    :key => key
    :radio => radio
    :moon => moon
    :fish => fish
  }
}

const peacock = Story {
  recap: "The peacock, the samosa and the hero with the newspaper.",
  pale: """
    Everyone thinks the peacock is for beauty. That peacock is a thief. He took a samosa out of my
    hand in the Residency gardens, and a certain hero went after him with a rolled-up newspaper.
    $clue The peacock won. I cried, over a samosa, in public.
    """,
  rust: """
    I made the hero sound silly. He's terrified of birds. He crosses the road for pigeons. $clue
    But when that thing came back for the chutney he stood in front of me, with the newspaper
    shaking, and he didn't move.
    """,
  dark: """
    It wasn't the samosa I was crying about. I'd failed the scholarship interview that morning and
    told nobody. I held the samosa out. I practically gift-wrapped it, so as to have something
    smaller to cry about. He sat by me until they locked the gates. $clue
    """,
  aside: "It was the sports page. I've always felt the editorials would have done more damage.",
  if_groom: """
    He'd seen the interview letter sticking out of my bag. He never said a word. He just bought
    two more samosas, one for me and one for the peacock, so there'd be no hard feelings.
    """,
  if_relative: """
    Papa, who hadn't taken a day off in thirty-one years, and who just happened to be passing the
    gardens on the one morning I needed him. He still says he was passing.
    """,
  letter_spot: "curled in the third eye of the peacock's tail",
}

const mango = Story {
  recap: "The last mango of the summer, and the bandit who ate it.",
  pale: """
    That is the last Dussehri of the summer before last. It had my name on it, in ballpoint. I came
    into the kitchen and found some bandit standing over the sink with the stone in his hand. $clue
    He asked whether I was sure it was my name.
    """,
  rust: """
    The bandit went to Malihabad next day, two buses each way, to get me another. The season was
    over. He found one, like a green cricket ball, and brought it home on his knee. $clue It was
    the sourest thing I've ever eaten, and I ate all of it.
    """,
  dark: """
    I left it out for him. He'd had a fever and eaten nothing for five days, and he said no to
    everything I offered. But he never could resist a thing that was somebody else's, so I wrote
    my name on it and hid behind the door. $clue I've never been so happy to be robbed.
    """,
  aside: "Both sides. I wrote it on both sides, and underlined it. There was no room for doubt.",
  if_groom: """
    The aunts think they introduced us in March. He'd been in and out of our kitchen for a year by
    then, by the back door. He still steals off my plate, and I still put things where he'll see.
    """,
  if_relative: """
    Nanaji. Eighty-four years old, forty years a magistrate, and he's never enjoyed a mango that he
    came by honestly. He's put the weight back on. I write my name on a lot of things now.
    """,
  letter_spot: "folded into the curl at the mango's tip",
}

const bicycle = Story {
  recap: "The fool on the bicycle, and my poor sandal.",
  pale: """
    Outside the big post office, some fool on a bicycle ran over my sandal. With my foot in it. The
    strap snapped, and I told him what I thought of him until a crowd gathered. $clue A man selling
    guavas took my side.
    """,
  rust: """
    I let everyone think I limped home. Actually the fool put me on the carrier and wheeled me the
    whole two miles, with the sandal in the basket. $clue My foot had stopped hurting by the first
    corner. I didn't mention it.
    """,
  dark: """
    I saw him coming. I saw him from the top of the road, I had all the time in the world, and I
    stepped in his way. He was going to ride straight past, and I couldn't think how else to stop
    him. $clue I'd do it again, in cheaper sandals.
    """,
  aside: "He did ring the bell. Afterwards. While I was hopping. What use is a bell afterwards?",
  if_groom: """
    Six Tuesdays he'd ridden past that post office without looking up, and I was running out of
    people to write to. The aunts think they found him in March. I found him, with my foot.
    """,
  if_relative: """
    Golu. My own brother. We hadn't spoken for nineteen days, over something I said about his
    exams. I couldn't say sorry, so I got run over. In our family it's quicker.
    """,
  letter_spot: "threaded through the spokes of the back wheel",
}

const kite = Story {
  recap: "My green kite, and the show-off who cut it.",
  pale: """
    The day after Diwali I had a green kite up so high you had to take my word for it, and some
    show-off on the next roof cut my string. He did a dance. $clue Nine years unbeaten, and I lost
    to a man who does a dance.
    """,
  rust: """
    After the dance the show-off went off and climbed a neem tree, in his good trousers, to get my
    kite back. It was torn, so he patched it with his electricity bill. $clue It flies crooked
    now. It's packed in my trunk, under the silks.
    """,
  dark: """
    I let the string go slack. He'd had a rotten year, nothing but letters beginning We Regret, and
    I looked across and saw how hard he was trying. $clue So I opened my fingers. That dance was
    the first time he'd laughed since the spring. He must never know.
    """,
  aside: "It was mostly elbows, the dance. I'd show you, but I'm not allowed to move.",
  if_groom: """
    He'd told the neighbours he was there to look at their water tank. He thinks that it's how he
    won me, and I shall have to hear it at dinner for fifty years. I can't wait.
    """,
  if_relative: """
    Golu. He'd gone next door on purpose, so that he could fight me. He passed everything the next
    term, and he puts it all down to that kite. So do I.
    """,
  letter_spot: "knotted into the kite's tail",
}

const umbrella = Story {
  recap: "The genius and his leaking umbrella.",
  pale: """
    In the worst rain of the monsoon before last, some genius turned up at my office to rescue me,
    with an umbrella that had a hole in it the size of a roti. $clue We walked home under it,
    through water up to the shins. I've been drier in the bath.
    """,
  rust: """
    I did get soaked, but only from the shoulders down. It took me half the way to see why. The
    genius kept turning the handle, a little at a time, so that the hole was always over him. $clue
    He had a cold for three weeks, and blamed the ceiling fan.
    """,
  dark: """
    I had my own umbrella in my bag. A good one, that folds up. But he'd come all that way, and he
    looked so pleased to be needed, and I'm so bad at needing people. $clue So I pushed it down
    under my lunch box, and took the long way home.
    """,
  aside: "He said the hole was for ventilation. He said they were all like that in Japan.",
  if_groom: """
    Somewhere near the flooded roundabout I thought, well, that's that, it'll have to be this one.
    It took me until March to steer the aunts into thinking of him.
    """,
  if_relative: """
    Papa. It's the umbrella he used to take me to school under. I think he knew there weren't going
    to be many more walks home, and I think I did too.
    """,
  letter_spot: "hooked under the umbrella's handle",
}

const train = Story {
  recap: "The Delhi train, and the slowcoach with my suitcase.",
  pale: """
    That's the Delhi train, seen from behind, which is how I saw it. Some slowcoach insisted on
    carrying my suitcase over the footbridge at Charbagh, and rested it on every step. $clue There
    was a job waiting in Delhi, too. I was magnificent about it.
    """,
  rust: """
    When it had gone, the slowcoach and I sat on the suitcase on platform four for three hours. He'd
    packed me parathas for the journey, and we ate the lot. $clue He said that if I wanted the next
    train he'd run. There were two more that night. We watched them go.
    """,
  dark: """
    Slow as he was, we had a minute in hand. I had one foot on the step. $clue And I knew I didn't
    want that job, I only wanted to be someone who would. So I took my foot down, and I've blamed
    him ever since. He's never once corrected me.
    """,
  aside: "The suitcase had wheels. I pointed this out. He said he didn't trust them.",
  if_groom: """
    He was so determined not to ask me to stay that he could hardly lift his feet. He'd have let me
    go, you know, with parathas. That's why I didn't.
    """,
  if_relative: """
    Nanaji, who won't let a porter near a granddaughter's luggage. He told the whole family it was
    his knees. There's nothing wrong with his knees. He does yoga.
    """,
  letter_spot: "drifting in the engine's smoke",
}

const key = Story {
  recap: "The night on the roof, and the idiot who let the door bang.",
  pale: """
    That's the key to our roof. I went up one evening to bring in the pickle jars, some idiot came
    to help, and he let the door bang. It locks itself. $clue We were up there until the milkman
    came, with nothing to eat but lime pickle.
    """,
  rust: """
    I'd like to say we shouted for help all night. We shouted twice. Then we lay against the
    water tank, and the idiot told me what he's afraid of, and I told him what I am. $clue I hadn't
    known that he thought about anything.
    """,
  dark: """
    The key was knotted in the end of my dupatta. I found it after ten minutes. But he'd just begun
    a sentence with I've Never Told Anyone This, and you can't unlock a door in the middle of that.
    $clue So I sat on it for nine hours. It left a mark.
    """,
  aside: "Half a jar, we ate. I still can't look a lime in the face.",
  if_groom: """
    He'd come to return a book, and had to leave by the drainpipe before Ma woke. By sunrise there
    was nothing left to find out about each other, and I still wanted to go on talking.
    """,
  if_relative: """
    Golu. What he was afraid of was the house without me in it. Twenty-two years of stealing my
    charger, and he comes out with that. I'm leaving him the charger.
    """,
  letter_spot: "cut into the teeth of the key",
}

const radio = Story {
  recap: "My old radio, and the expert who mended it.",
  pale: """
    That's my grandmother's radio. It went dumb one winter, and a self-styled expert said he'd have
    it going in ten minutes. $clue He had three screws left over, and afterwards it would only get
    the cricket.
    """,
  rust: """
    It kept breaking down, so the expert came back six Sundays running. On the last one it coughed
    and played an old Rafi song right through, and he put down the pliers and danced me round the
    kitchen. $clue The dal burned. We let it.
    """,
  dark: """
    It kept breaking down because every Saturday night I took the back off and pulled out the blue
    wire. I wanted him to have somewhere to be on Sundays. $clue On the sixth Sunday there was a
    note inside, in his writing. It said, Try The Red One, It's Easier To Reach.
    """,
  aside: "I've still got the three screws. It seems to be happier without them.",
  if_groom: """
    He knows nothing about radios. He'd got a book out of the library. Ma thought he was from the
    shop, and when the aunts produced him in March she asked if they'd met. He said he had that sort
    of face.
    """,
  if_relative: """
    Nanaji. It was the first winter without Nani, and he'd stopped leaving his flat. That was their
    song. He comes every Sunday now, and nothing has to be broken.
    """,
  letter_spot: "woven into the radio's speaker cloth",
}

const moon = Story {
  recap: "The astronomer, and the eclipse that wasn't.",
  pale: """
    Some great astronomer got me out of bed at three in the morning, in January, and marched me to
    the river to see an eclipse of the moon. $clue We stared at it for an hour. It was the fullest,
    smuggest moon I ever saw. He had the wrong night.
    """,
  rust: """
    When the astronomer realised, he put his coat round me and did the eclipse himself, with a
    torch and the lid of the flask. With commentary. $clue I saw the real one the next night, and
    honestly it wasn't as good.
    """,
  dark: """
    I knew it was the wrong night. I'd read it in the paper. But on the right night the whole family
    would have come, with rugs, and I wanted one hour of him to myself. $clue So I set my alarm,
    and let him wake me anyway, and acted surprised.
    """,
  aside: "A boatman stopped to watch us watching. He asked if we were from the government.",
  if_groom: """
    He woke me with gravel on the window, and hit Bua-ji's first. At totality, which was the flask
    lid, he asked me something, and I said yes. The aunts introduced us two months later.
    """,
  if_relative: """
    Papa. He used to carry me down there on his shoulders, and tell me he'd arranged the moon
    specially. I believed it until I was nine. I haven't entirely stopped.
    """,
  letter_spot: "lying in the hollow of the moon",
}

const fish = Story {
  recap: "My goldfish, and the nincompoop who minded him.",
  pale: """
    That's Collector Sahib, my goldfish. I went to a cousin's wedding for a week and left him with
    a certain nincompoop, and when I came back he was an inch longer and had lost a spot. The
    nincompoop said it was the change of air. $clue
    """,
  rust: """
    It was a different fish, of course. The nincompoop lasted two days, and then confessed on the
    stairs. $clue He'd been to eleven shops with a photograph. He'd buried the real Collector Sahib
    under the hibiscus, and said a few words.
    """,
  dark: """
    Collector Sahib was twelve, and swimming sideways. I knew he wouldn't last the week. I didn't
    even like that cousin. I went because I couldn't bear to be the one who found him, and I let
    that poor man take it for me. I told him, in the end. $clue He said he'd guessed.
    """,
  aside: "The new one is called Deputy Collector. He's very ambitious.",
  if_groom: """
    He'd known me five weeks. He saw a sideways fish and a girl who couldn't look at it, and he
    said he'd be delighted. I thought, I could leave anything with this man.
    """,
  if_relative: """
    Golu, who can't be trusted to mind a pan of milk. He spent his cricket bat money on that fish.
    He's keeping the Deputy when I go, and he's made a chart.
    """,
  letter_spot: "tucked among the fish's scales",
}
