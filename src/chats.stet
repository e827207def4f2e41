// What she'll talk about besides her hands. Like the stories, it gets franker as the stain darkens.

pub table Chat | title: Str {
  aunts        | "the aunts"
  mother       | "Ma"
  courtship    | "how we met"
  love         | "being in love"
  henna        | "the henna"
  wedding      | "the wedding"
  leaving      | "Pune"
  friendship   | "the two of us"
  herself      | "how I am"
}

// One for each stain.
pub fn Chat.speeches(self) -> [Str; 3] {
  match self {
    :aunts => [
      """
        Pinky Masi has the drum, Guddi Chachi has the tune, and Bua-ji has the corrections. They've
        been singing since Tuesday. They sleep in shifts, like sharks.
        """,
      """
        They saw forty-one boys for me. Bua-ji kept a register. One was struck off for the way he ate
        a banana.
        """,
      """
        Bua-ji sold two bangles to pay for my college, and thinks I don't know. So she can say what
        she likes about my hands. I mean, I'll sulk. But she can.
        """,
    ]
    :mother => [
      "Ma's fine. Ma has a list, and a list of her lists. She's called me by the caterer's name twice.",
      "She's packed me eleven kinds of pickle, as if Pune were the moon. She won't look straight at me.",
      """
        She's written out all her recipes, with no quantities. It just says Ring Me And Ask. On every
        page.
        """,
    ]
    :courtship => [
      "The aunts introduced us in March, over tea. I looked at the carpet. It was all very proper.",
      "The aunts did introduce us in March. I never said that it was the first time I'd seen him.",
      """
        We'd rehearsed that tea twice. He said How Do You Do to me, in front of everyone, and I had to
        pretend I was choking on a cashew.
        """,
    ]
    :love => [
      "What a question. He has a very steady job, and his mother is a nice woman.",
      "I save things up all day to tell him. Stupid things. A goat I saw. Is that it, do you think?",
      "Yes. So much that it's like carrying a full cup across a room. Don't you dare tell him.",
    ]
    :henna => [
      "Five hours, it took. Shabnam-bi did Ma's too, thirty years ago. She's never drawn a bicycle before.",
      """
        Shabnam-bi says henna draws the heat out of a bride, and the truth comes up with it. I thought
        it was sales talk.
        """,
      """
        It'll be gone in three weeks, that's what I can't get over. I thought if I told somebody all
        of it, it would be kept somewhere. That's you.
        """,
    ]
    :wedding => [
      "Six hundred guests, and I know ninety. He's coming on a horse. Nobody has told the horse.",
      "My skirt weighs nine kilos. If I fall over, the plan is to carry on and marry me where I lie.",
      """
        There's a bit where they tie his scarf to mine. That's the only bit I want. The rest is for
        the aunts, and they've earned it.
        """,
    ]
    :leaving => [
      "We've got a flat in Pune, with a balcony. I'm very modern about it. People move all the time.",
      "I've looked it up, and it's twenty-six hours by train. They put sugar in the dal there.",
      """
        I went round the house on Sunday, touching all the light switches. I want to go, you know. I
        just want to stay as well.
        """,
    ]
    :friendship => [
      "Class Two. You ate my eraser, and said you'd do it again. I knew then it was for life.",
      "Five years, and you sent eleven postcards. Not that I've counted, or kept them in a tin.",
      """
        I moved the date so that you could come. I told Bua-ji it was the astrologer, and I told the
        astrologer it was Bua-ji.
        """,
    ]
    :herself => [
      "Me? Perfectly calm. I'm a lake. Why, do I look as if I'm not? Who said something?",
      "I'm a bit frightened. Not of him. It's like the top of the slide, when you do want to go down.",
      """
        Happy. It's embarrassing. I've never in my life been able to ask for a thing straight out, and
        I've gone and got it anyway.
        """,
    ]
  }
}
