# Reviews

## 2027-01-07, at 267d021
I read all of the game's code and played the built program. No code was changed.

### What I tried
- The 23 examples and the ticket's 8 cases print exactly.
- 800 random games with an `oops`. In the 654 where it took a line back, the rest printed as if that
  line had never been typed. In the 55 where it was refused, nothing changed. The others didn't try it
  on a line at night.
- Each of the 90 things by its name, by "tell me about" and by "what about". All got their own answer.
- A word of a megabyte, 20,000 promises, 20,000 lines that she can't follow, bad UTF-8, control
  characters, CRLF, no input, odd seeds, and the game's output as its input. None panicked or took
  over two seconds.
- About 200 lines in a player's own words: guesses, tries at his name, promises, care and hints. All
  the bugs came from these.

### Bugs, worst first
Each is with `--seed 7`, where he's Rajat, the mango hides a letter and the key doesn't. A `/` comes
between lines. `sleep / sleep / sleep` reaches breakfast. Where a verdict is "Broken", I also played the
night giving her all that she needed: the line lost me the eleventh picture, which "I won't help him"
and `no / no / no` wins.

1. **A promise to refuse him is held against me as a promise to help him.**
   - Input: `mango / the mango was Bunty`, and she asks me not to give him a hint. Then
     `I'll refuse to help him`, and `no / no / no` at breakfast.
   - Right: "Kept." I promised what she asked, and he had no help.
   - It did: "You'll help him? Whose side are you on?", and at the end "Broken." `oops` can't take it back.
   - The same: `I'd rather die than help him, I promise` and `I'll die before I give him a hint`.

2. **At breakfast, a hint can be heard as its opposite, so a false hint breaks my promise.**
   - Input: `I won't help him`, and at breakfast `don't panic, try the key / no / no`.
   - Right: he searches the key in vain, and the promise is "Kept", as it is after `try the key`.
     NOTES.md says that a false hint doesn't break it.
   - It did: "Not the key," he repeats. That counts as open help, and the verdict is "Broken."
   - The same: `don't give up, try the key` and `I don't know, maybe the key`. A true hint is lost in
     the same way: `don't give up, try the mango` has him cross off the mango.
   - The other way round: `anything but the mango` and `avoid the mango` send him to the mango, and
     the verdict is "Broken." After `not the mango` it's "Kept."
   - `keep looking at the mango` and `good luck, try the mango` are heard as refusals, and use up a plea.

3. **A promise to help him with something else is judged by the hints at breakfast.**
   - Input: `I'll help him look after you`, and `no / no / no` at breakfast.
   - Right: a general promise, "I'm holding you to that." It says nothing about his name.
   - It did: "Whose side are you on?", and at the end "Broken."
   - The same: `I'll help Bunty with the horse tomorrow`. And the hint `mango` breaks
     `I won't help him with the dishes`, which is no promise about hints (rule 10).

4. **A try at his name that she refuses gives away whether it's right.**
   - Input: `umbrella / the umbrella was Bunty / no / peacock / the peacock was Bunty` shows `R _ J _ _`.
     Then `is it Rajiv? / is it Rajan? / is it Rajat?`, or the bare names.
   - Right: the same refusal for each. Rule 9 says "the same reply, whether it's right or wrong".
   - It did: the wrong two get "Was that meant to be a name? Find three letters first." and an offer.
     Only Rajat gets "Oh no. Find three letters first. Then you may try names on me." All are free.
     Any of the game's 20 names gets that reply, but for 111 of the 200 ways to show two letters of
     one, no other fits.

5. **With two names in a try, she can deny the right one.**
   - Input: as in 4, then `kite / the kite was Bunty / is it Rohit or Rajat?`, or `not Rohit, Rajat`.
   - Right: she glows, or asks for one at a time, as she does for two men in a story.
   - It did: "Who's he? He sounds nice. Is it too late?", her answer to a wrong name. But
     `is it Rajan or Rajat?` makes her glow.

6. **"No trouble" is heard as refusing her.**
   - Input: `wait`, and she asks me to hold her tea. Then `no trouble at all`, or `no need to ask`.
   - Right: she gets her tea, as with `no problem`, or can't follow. Rule 8 says that she doesn't blame me.
   - It did: "No? No? You had one job." She turns prickly, and it's a letdown. `oops` does mend this.

### For the owner to decide
README.md or NOTES.md names each of these gaps. I tried them, and they could hurt a player.
- **`oops` can't take back a promise, even one made by accident.** The ticket only excepts guesses.
  `we'll see`, `oh my word` and `I'll go with Bunty` are all stored, and get "Oops nothing". After her
  request, `oh my word` and `ok, tell me about the kite` each promise what she asked.
- **An offer of care can be such a promise.** `wait / I'll hold your tea for as long as you like / wait /
  wait` gets her no tea, and she complains that it has grown a skin.
- **A question with a man and a story in it can be a guess, which is final.** After `bicycle`,
  `did Papa pay for the sandal?` gets a scolding and a sulk. After `mango`,
  `is Bunty allergic to mangoes?` uncovers the letter, though I never said that it was him (rule 2).
- **From four o'clock, a slip into sleep is final.** `nap for a minute` or `lie down` loses up to three
  hours and the last tellings, since breakfast has no `oops`. That's the kind of slip that the ticket is about.
- **Most wrong tries at his name are free.** With `R _ J A _` showing, `is it Rajan?` gets "Who's he? He
  sounds nice.", costs no time and can be taken back. `is his name Rajan?` costs five minutes and can't.
- **A blank line uses up `oops`.** After `what an idiot` and a stray Enter, the insult can't be reached.
- **Only a promise's own clause counts.** A hint breaks `You cried, but I won't tell him`, and doesn't
  break `I won't let him have a hint`.

## 2027-01-07, a second review, at 4adbe66
I read all of the game's code and prose, and played the built program where the review above hadn't.
No code was changed, so its six bugs still stand, and aren't repeated here.

### What I tried
- Seeds 0 to 499, solved from the printed prose alone. Every story showed three habits, `notes` agreed
  with them, just five stories fitted Bunty, and their letters spelled the name in the ending.
- A whole game in a terminal, at ten widths from 1 to 200. Each reply came before the next line was
  typed, and from 40 columns up the replies fitted.
- The stories, asides, answers and both endings of each, read against one another. I found no contradiction.
- About 120 lines in a player's own words: compliments, comfort, answers to her requests, guesses with
  a reason, talk about the family, and promises with a time limit.

### Bugs, worst first
Each is with `--seed 7`, where the peacock and the mango are Bunty, and the key is Golu. A `/` comes
between lines. For 1 and 2 I also played the night giving her all that she needed. The line lost me the
eleventh picture, which the same night wins without it.

1. **"Let me help him" is stored as a promise not to help him.**
   - Input: `mango / the mango was Bunty`, and she asks me not to give him a hint. Then
     `let me help him`, and `try the mango / no / no` at breakfast.
   - Right: no promise, as after `no`. I asked for the opposite, and at breakfast these words ask her leave.
   - It did: "Good. He'll do the eyes." `oops` gets "Oops nothing", and the ending says "At 12:15 I asked
     you not to help him, and you said ‘let me help him’. Broken."
   - Also taken for a yes: `let me decide at breakfast`, `let me guess another one`, `no hints? that's
     unfair`, `here's the thing, I want to help him` and `hold it, I never agreed to that`.

2. **A promise to stay awake is called broken when I kept it.**
   - Input: `I'll stay awake until two`, `wait` seven times, and `sleep`, which is at 2:25.
   - Right: not broken. I was awake until after two.
   - It did: she quotes it back with "I only mention it", and `promises` and the ending say "Broken."
   - The same: `I won't fall asleep at the wedding / sleep`, which is no promise about tonight.

3. **Talk that has no story in it is taken for a guess, which is final.**
   - Input: `peacock / is that Papa downstairs?`
   - Right: no guess. NOTES.md says that "is it Papa's birthday?" isn't one.
   - It did: "Papa? In the peacock? No!" She turns prickly, takes no guess until 12:35, and refuses `oops`.
   - The same: `is it Nanaji snoring?`, and after `key`, `I'm so glad it's Bunty you're marrying` and
     `are you sure it's him you want?`. And `peacock / is that Bunty downstairs?` uncovers the J, though
     I never said that the story was his (rule 2).

4. **"Was it him?" is a guess at Bunty, even straight after she has described another man.**
   - Input: `key / what's Golu like? / was it him?`
   - Right: "Yes. Golu.", as for `was it Golu?`, or a free question about which man I mean.
   - It did: "Bunty? In the key? No! Were you listening at all?", with a sulk that `oops` can't undo.
   - The other way round: `peacock / Papa / was it him?` is a wrong guess, and wins the J.

5. **I give her what she asked for, and she blames me for neglect** (rule 8).
   - Input: `wait`, and she asks me to hold her tea. Then `yes, mind your hair / wait / wait`.
   - Right: she gets her tea. NOTES.md says that a line that would meet her need still does if it
     mentions another need.
   - It did: "You smooth her hair", and later "My tea has grown a skin", and she turns prickly.
   - No tea either: `sure, don't smudge your henna` gets small talk, and `here's the tea I promised` gets
     "You haven't promised me a thing."
   - The other way round: `no, I don't want to hold your tea` and `I'm not holding your tea` give it to her.

6. **A compliment offends her, and an insult delights her.**
   - Input: `I can't believe how beautiful you look`.
   - Right: she's pleased, as by `you look lovely`.
   - It did: "On my wedding night. Well, the night before. Noted." She turns prickly. `oops` can take it back.
   - The same: `you couldn't look more beautiful`, `I can't thank you enough`, `you look lovely, don't
     move`, `you look like a goddess` and `Bunty is crazy about you`.
   - The other way round: `I don't care, you're an idiot` makes her giddy, and her farewell quotes it
     fondly, with "I'm keeping that too."

7. **A right guess gets no letter if I add a few words to it.**
   - Input: `peacock / the peacock was Bunty, not Papa`.
   - Right: the J. I said who it was, and NOTES.md only refuses a guess that "only says who it wasn't".
   - It did: "I'm not telling you who it wasn't. Tell me who it was."
   - The same: `the peacock was Bunty, his socks didn't match`. With `, I can tell` or `, how sweet` she
     doesn't answer the guess at all, and nothing says that it wasn't heard.

8. **Some plain lines get the answer to a different one.** These cost little.
   - `moon / eclipse / what had he promised?` gets "You haven't promised me a thing", just after she has
     said "He'd promised me". Right: an answer about the story, or an offer.
   - `fish / what's the fish's name?` gets "I can't say it! It's on my hands." Right: Collector Sahib.
   - `your hands are beautiful` gets the table of pictures. Right: a compliment. It counts as a glance,
     so `mango / your hands are beautiful / oops` takes back the mango.

9. **Confiding in her, or giving advice, makes a bad mood last longer.**
   - Input: `sleep / wait / I had a long flight / aunts / Ma`. She turned prickly at 2:00.
   - Right: it's over at 2:35, as with `henna` for the third line. NOTES.md says that a mood passes in
     35 minutes.
   - It did: she's still prickly at 2:35. `you should rest` does the same.

### For the owner to decide
- **A false hint can be a broken promise.** At breakfast, `I'll give you a hint: try the key` is stored
  as a promise to help him, and is "Broken", which loses the eleventh picture. `try the key` wins it.
  NOTES.md has both rules, but a player who is teasing him won't expect this.
- **At breakfast, `notes` still says "(ask her)".** Doing so, with `Meher, tell me about the mango`, is
  open help, and breaks `I won't help him`. So does `I'm over the moon for you both`.
- **She can give away a later passage outside her answers about things,** so rule 12 doesn't cover it.
  `fish / go on` gets "The new one is called Deputy Collector" at 12:10, though it's only at two that she
  admits to a different fish. `bicycle / the bicycle was Golu` gets her four o'clock confession at 12:15.
- **Comfort that names a man or a picture may be no comfort.** While she's homesick, `don't cry, Bunty
  loves you` gets his habits, takes ten minutes and leaves her homesick. `don't cry` mends it.
- **Any broken promise makes me "a shocking nurse",** even if I met every need, and she has just said
  "You did look after me."
