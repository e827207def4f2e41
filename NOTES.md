# Notes

## Rules that must always hold
1. The name and its hiding places never change once the night has begun.
2. She shows me a letter only when I've rightly said that its story stars the groom, and it's the
   letter that was hidden there.
3. A later telling never takes back anything from an earlier one.
4. The puzzle is fair: every clue is true of the man in the story, and by four the clues tell the
   groom's stories from the others.
5. She remembers every promise that I make, in my words. That includes a yes when she asks for one,
   but "let me", "here" and "hold it" never agree to a promise for me.
6. When she quotes me, it's something that I really said. When she says that she asked me something at
   a certain time, she did.
7. I'm never stuck: when she can't follow me she offers a topic or a thing, and it costs me none of the
   night.
8. When I give her what she has asked for, she doesn't blame me for neglect.
9. A guess that she refuses gets the same reply, whether it's right or wrong. Until three letters are
   found, nothing in a reply tells his name from another that fits the letters, at night or at breakfast.
10. A hint breaks only a promise not to help him, and a false hint never breaks one.
11. Asking about things spoils nothing. She never answers, lists or offers a thing before she has told
    its passage. An answer is the same whoever the man is, and never gives away a later passage,
    uncovers a letter or adds a clue.
12. Once a line has been taken back, the game goes on word for word as if I had never typed it, except
    that `oops` can't then reach the line before it. `oops` never gets me a free guess.

## Other rules that a player would notice
These are the ones that neither SPEC.md nor README.md gives.

### The night
- Each night deals its own name and hiding places, so the bicycle needn't be his story. The name is
  his formal one, which nobody uses.
- Breakfast is at seven. A story or a man's habits take ten minutes, `wait` takes twenty, and a guess,
  a kindness, a promise or small talk takes five. Anything that tells you nothing new is free.
- `sleep` skips to two, to four or to breakfast, and annoys her. The line may say for how long, but any
  other word or a question mark makes it only talk.
- Straight after she offers a topic, a line that begins with a yes and only adds praise works as "yes"
  does, whatever it praises. "Ok, what about the kite?" and "ok, lovely, but later" add more than that.
- She quotes remarks of 3 to 20 words, at least a quarter of an hour later. A question about a thing
  is one.
- `oops` may have capitals or punctuation, and reaches past a glance however that's worded. It takes
  back even a blank line or one that she couldn't follow, and a guess that names no story, names several
  or only says who it wasn't. Taking back `sleep` mends the promise that it broke. At breakfast, `oops`
  is only a line that she can't follow.
- The end of input ends the game, as `quit` does. Nothing is saved.

### Things
- A question about a thing comes before a picture, a man or small talk, but not before a promise, a
  guess, care, a yes to her request or a remark that isn't a question, such as "what a lovely dance!" or
  "don't cry, ok?" If it names a picture, only that story's things count. Of several that fit, she
  prefers the story in hand, then one that she hasn't answered, then the order of `things`.
- She begins a repeated answer with "I told you." After any answer, "was it Bunty?" and "go on" mean its
  story, but if she refuses a thing, the story in hand stays as it was.
- `things` only works at night, and goes in the order of `hands`, earlier passages first. When she can't
  follow a question, and isn't prickly, she offers the first on that list from the story in hand, or a
  topic if it has none.

### Guesses
- Every man has three habits, and each passage of a story lets one slip. The groom shares two of his
  with relatives, and the third with nobody.
- She takes a guess only at a story that she has begun. After a wrong one she takes no more for 20
  minutes, after a second for 40, and so on. Naming the right relative gets his side of the story.
- A guess is the same whichever of a man's titles it uses, with or without "the", "your" or "her".
  "The" and whatever she calls the man stand for his story, as in "the fool was Bunty", unless the line
  names a picture or says which fool. "Bunty is a genius" isn't a guess.
- "I doubt …" and "no way …" deny a guess or a hint. "Don't worry", "why not" and "isn't it?" deny nothing.
- A try at his name is any word of five letters that's put forward as his, as in "is his name Sunil?",
  apart from a list of ordinary ones such as "short". "Is his name on your hands?" only asks what it is.
  She reacts to a try once three letters are found, but it uncovers none.
- Until three letters are found, a name that he could have is a word like any other. So at breakfast
  "Rajat" then gets her suggestions, as "Rajan" does, and not his "I know what my name is". Once two are
  found, at night she asks if a stray word that fits them was a name, and then offers a topic or a thing.

### Looking after her
- When she's prickly she won't discuss the groom, and when she's giddy she tells all his habits at
  once. A mood passes in 35 minutes, or sooner with a kind word. A promise or an unasked cup of tea eases
  her homesickness too, though only a remark earns goodwill for it.
- She waits half an hour for something that she needs, and then turns prickly.
- A line that would meet her need still does if it also makes a remark, or mentions her hands, a
  picture, a man or another need. It doesn't if it's a guess, a promise or a question, and "tell me about
  Nanaji's laddoos" and "ok, let me see your hands" count as questions.
- "Let me", "here", "there you go", "hold it" and "hold still" are a yes to what she needs, and not to a
  request for a promise. "No tea", "I can't hold it" and "get your own tea" are a no, if the line says
  nothing more.

### Promises
- A promise is "I promise …", "I swear …", "I'll …" or "I won't …", at night or at breakfast, whatever
  sentences are beside it. Its own clause says what it's about. If a line makes several, she holds you to
  the first that's about hints, sleep or visiting. "Can't promise" and the like are refusals, even with
  "but I'll try".
- The first letter comes with a request not to give him hints, unless it ends the night.
- While her request awaits an answer, these lines make that promise:
  - One that begins with a yes, such as "absolutely", "definitely", "certainly" or "of course, not a
    problem", whatever follows, even "yes, I won't come". The exceptions are a line that states its own
    promise about hints, sleep or visiting, and one that says "I can't promise". If the line also gives
    her what she needs, she has both.
  - "I promise, …", "I won't, …" or an echo of the request, such as "I won't tell" or "I'll come".
  - "Of course not", "absolutely not", "definitely not" or "certainly not", which work as "I won't" does.
    They agree not to sleep or give hints, and refuse to visit. A general promise after one that agrees
    makes no second promise. "I promise I won't" is no promise to visit either.
  - "No hints", "no hints, ok?", "not a word" or "my lips are sealed", if the request is about hints.
    "Let me help him" is a no to that request, and so is "no hints?", even if "fine" follows.
- If one reply asks for two things, a yes answers both, as "yes, here you go" does, and a bare "I promise"
  makes both promises. "Here you go" alone gives her only what she needs. A no answers only the last, but
  "I can't promise", "let me help him" and "no hints?" always refuse the promise. So if she asks for the
  promise and then for her tea, "let me help him" leaves her wanting her tea, and a bare "no" refuses it.
- The 30 minutes in which a bare "I promise" answers her latest request count from the status line that
  followed the request, and include the thirtieth. At breakfast a bare "I promise" is always general.
- "Let me think" and "let me see" only play for time. At night they're no yes to a request for a promise,
  though what follows may be. At breakfast they alone get her suggestions, and otherwise the rest of the
  line counts.

### Breakfast
- He begs three times. "Let me help him" asks her leave.
- "I won't tell you" and "I'll help you" are promises about him, unless the line names her. A promise
  that names a picture, such as "I'll visit by train", is a hint too.
- "No mango" and "no letter in the mango" rule it out, but "no, mango" points at it. "Good luck" and
  "keep looking" refuse him only if the line names no picture.
- A word that brings a story to mind is a sly hint, even in "can I have the pickle?", unless the line is
  about telling him. So is any thing that she has answered, in a line that would otherwise only get her
  suggestions. Of several it's the one answered last, and a repeat doesn't count.
- A verdict counts help that was given before the promise. After an open hint, "I'll help him" is kept,
  and "I won't help him" is kept technically.
