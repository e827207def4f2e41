# Notes

## Open questions about the spec
- Does rule 19 cover breakfast? Here it does. With fewer than three letters found, "Rajat" gets her
  suggestions, as "Rajan" does, and not his "I know what my name is".
- If one reply asks for the promise about hints and for her tea, which does "let me help him" refuse?
  Here it's the promise, and she still wants her tea. A bare "no" would refuse the tea.

## Rules that must always hold
1. The name and its hiding places never change once the night has begun.
2. She shows me a letter only when I've rightly said that its story stars the groom, and it's the
   letter that was hidden there.
3. A later telling never takes back anything from an earlier one.
4. The puzzle is fair: every clue is true of the man in the story, and by four the clues tell the
   groom's stories from the others.
5. She remembers every promise that I make, in my words. That includes a yes when she asks for one.
6. When she quotes me, it's something that I really said.
7. I'm never stuck: when she can't follow me she offers a topic or a thing, and it costs me none of the
   night.
8. When I give her what she has asked for, she doesn't blame me for neglect.
9. A guess that she refuses gets the same reply, whether it's right or wrong.
10. A hint breaks only a promise not to help him.
11. When she says that she asked me something at a certain time, she did.
12. Asking about things spoils nothing. She never answers, lists or offers a thing before she has told
    its passage, and no answer gives away a later one.
13. What she says about a thing is the same whoever the man is.
14. An answer about a thing never uncovers a letter or adds a clue.
15. Once a line has been taken back, the game goes on word for word as if I had never typed it, except
    that `oops` can't then reach the line before it.
16. `oops` never gets me a free guess.
17. A false hint never breaks a promise not to help him.
18. "Let me", "here" and "hold it" never agree to a promise for me.
19. Until three letters are found, nothing in her reply tells his name from another that fits the letters.

## Other rules that a player would notice
- Everyone calls the groom Bunty. The name on her hands is his formal one, which nobody uses.
- Each night deals its own name and hiding places, so the bicycle needn't be his story.
- Breakfast is at seven. A story or a man's habits take ten minutes, `wait` takes twenty, and a
  guess, a kindness, a promise, small talk or a new answer about a thing takes five. Anything that
  tells you nothing new is free.
- Every man has three habits, and each part of a story lets one slip. The groom shares two of his
  with relatives, and the third with nobody.
- Each passage has three things to ask about. An answer fits all three passages, mentions no habit and
  earns no standing. Asked again, she repeats it after "I told you." Either way its story is then in
  hand, for "was it Bunty?" and "go on". She may quote the question later.
- While she's prickly she refuses a new thing, for free, and the story in hand stays as it was.
- Once its passage is told, a thing is asked about by a question that mentions it, by "tell me about …"
  or by its name alone. It comes before a picture, a man or small talk, but not before a promise, a
  guess, care, a yes to her request or a remark that isn't a question. "What a lovely dance!" and
  "don't cry, ok?" are remarks.
- If the line names a picture, only that story's things count. Of several that fit, she prefers the
  story in hand, then one that she hasn't answered, then the order of `things`.
- `things` lists those that you could ask about and haven't had answered, in the order of `hands`,
  earlier passages first. It's free, and only works at night.
- When she can't follow a question, and isn't prickly, she offers the first of those from the story in
  hand, or a topic if it has none.
- She takes a guess only at a story that she has begun. After a wrong one she takes no more for 20
  minutes, after a second for 40, and so on. Naming the right relative gets his side of the story.
- In a guess, "the" and whatever she calls the man stand for his story, as in "the fool was Bunty",
  unless the line names a picture or says which fool. "Bunty is a genius" isn't a guess.
- "I doubt …" and "no way …" deny a guess or a hint. "Don't worry", "why not" and "isn't it?" deny nothing.
- A statement with both a picture and a man in it is a guess, even "dab lemon on the peacock before
  Bunty comes".
- A guess is the same whichever of a man's titles it uses, with or without "the", "your" or "her".
- She'll react to a guess at the whole name once three letters are found, but it uncovers none. Until
  then a name that he could have is a word like any other, at breakfast too.
  Once two are found, she asks if a stray word that fits them was a name, and then offers a topic or a
  thing, as for any line that she can't follow.
- "Is his name Sunil?" is a try, as is any word of five letters that's put forward as his name, apart
  from a list of ordinary ones such as "short". "Is his name on your hands?" only asks what it is.
- When she's prickly she won't discuss the groom, and when she's giddy she tells all his habits at
  once. A mood passes in 35 minutes, or sooner with a kind word.
- She waits half an hour for something that she needs, and then turns prickly.
- While she needs something, a line that would meet the need still does if it also makes a remark, or
  mentions her hands, a picture, a man or another need. Questions, guesses and promises don't, and
  "tell me about Nanaji's laddoos" or "ok, let me see your hands" counts as a question.
- Straight after she offers a topic, a line that begins with a yes and only adds praise works as "yes"
  does, whatever it praises. "Ok, what about the kite?" gets the kite, and "ok, lovely, but later" is
  a compliment.
- "No tea", "I can't hold it" and "get your own tea" are a no, if the line says nothing more.
- `sleep` skips to two, to four or to breakfast. It annoys her, and breaks a promise to stay awake.
  The line may say for how long, but any other word or a question mark makes it only talk.
- At night, `oops` or `undo` takes back my last line, even one that she couldn't follow or a blank one.
  The word has to stand alone, apart from capitals and punctuation. It reaches past `help` and a glance
  at her hands, the notes, the things or the promises, however that's worded.
- `oops` changes nothing if there's no line yet, if the last one has been taken back already, or if it
  was a guess that she answered or made a promise, as a yes to her request does. A guess that names no
  story, names several or only says who it wasn't counts as refused, and can be taken back. So can a
  stray word that gets "Was that meant to be a name?"
- Taking back `sleep` mends the promise that it broke. The line that ends the night can't be taken back,
  since at breakfast `oops` is only a line that she can't follow.
- A promise is "I promise …", "I swear …", a yes when she asks for one, or "I'll …" or "I won't …".
  README.md says when "I'll …" isn't one. That holds at breakfast too. Such a line is a promise or
  care, and never both.
- A promise counts whatever sentences are beside it, and its own clause says what it's about. If a line
  makes several, she holds you to the first that's about hints, sleep or visiting. "Can't promise" and
  the like are refusals, even with "but I'll try".
- "I promise, …" or "I won't, …" answers her request, as does an echo of it such as "I won't tell" or
  "I'll come". "I promise I won't" is no promise to visit.
- While her request awaits an answer, a line that begins with a yes makes that promise, whatever
  follows, unless it states its own promise about hints, sleep or visiting, or says "I can't promise".
  A general promise after the yes, or after an "of course not" that agrees, makes no second one. If
  the line also gives her what she needs, she has both. A glance at her hands, the notes, the things or
  the promises leaves the request open. "Yes, I won't come" is a yes to visiting.
- If one reply asks for two things, a yes answers both, and a bare "I promise" makes both promises. A
  no answers only the last, but "I can't promise", "let me help him" and "no hints?" always answer the
  promise. "Here you go" gives her only what she needs, and "yes, here you go" answers both.
- "Let me", "here", "there you go", "hold it" and "hold still" are a yes to what she needs, and not to a
  request for a promise. "Let me help him" is a no to the request about hints. So is "no hints?" with its
  question mark, even if "fine" follows. "No hints, ok?" still agrees.
- A bare "I promise" answers her latest request for 30 minutes, up to and including the thirtieth.
  After that it's a general promise. The minutes count from the status line that followed the request,
  and that's the time in "At … I asked you". At breakfast it's always general.
- The first letter comes with a request not to give him hints, unless it ends the night.
- "Absolutely", "definitely" and "certainly" are yeses. "I won't" and "of course not" agree not to
  sleep or give hints, and refuse to visit. "No hints", "not a word" and "my lips are sealed" agree
  to the request about hints. "Absolutely not", "definitely not" and "certainly not" work as "of course
  not" does, but "of course, not a problem" is a yes.
- She quotes remarks of 3 to 20 words, at least a quarter of an hour later.
- He begs three times. A sly hint doesn't break a promise not to help him.
- At breakfast, "I won't tell you" and "I'll help you" are promises about him, unless the line names
  her. A thing from a story is a sly hint even in "can I have the pickle?", unless the line is about
  telling him. Naming a picture whose letter he already has isn't open help.
- At breakfast, a line that would only get her suggestions is a sly hint if it mentions a thing that
  she has answered. If it mentions several, it's the one answered last. A repeat doesn't count.
- At breakfast, "let me think" and "let me see" ask nothing. Alone they get her suggestions, and
  otherwise the rest of the line counts. "Let me help him" asks her leave. At night they're no yes to
  a request for a promise, though what follows may be.
- A promise that names a picture at breakfast, such as "I'll visit by train", is a hint too.
- A verdict counts help that was given before the promise. After an open hint, "I'll help him" is kept,
  and "I won't help him" is kept technically.
- "No mango" and "no letter in the mango" rule it out, but "no, mango" points at it. "Good luck"
  and "keep looking" refuse him only if the line names no picture.
- You were good company if you met her needs or talked her out of homesickness at least three more
  times than you let her down. Then she gives you leave to help him, if you ask. If you also broke no
  promise, she shows you an eleventh picture. A promise to help him is broken if he had no true hint.
- If she has answered ten things or more, her farewell thanks you for asking about the little things.
- Only a remark earns credit for easing her homesickness. A promise or an unasked cup of tea eases it
  for none.
- The end of input ends the game, as `quit` does. Nothing is saved.
