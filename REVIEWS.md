# Reviews

## 2027-01-07, at 267d021
I read all of the game's code and played the built program. No code was changed.

### What I tried
- The 23 examples and the ticket's 8 cases print exactly.
- 800 random games with an `oops`. In the 654 where it took a line back, the rest printed as if that
  line had never been typed. In the 55 where it was refused, nothing changed. The others didn't try it
  on a line at night.
- Each of the 90 things by its name, by "tell me about" and by "what about". All got their own answer.
- A word of a megabyte, 20,000 promises, 20,000 lines that she can't follow, bad UTF-8, control
  characters, CRLF, no input, odd seeds, and the game's output as its input. None panicked or took
  over two seconds.
- About 200 lines in a player's own words: guesses, tries at his name, promises, care and hints. All
  the bugs came from these.

### Bugs, worst first
Each is with `--seed 7`, where he's Rajat, the mango hides a letter and the key doesn't. A `/` comes
between lines. `sleep / sleep / sleep` reaches breakfast. Where a verdict is "Broken", I also played the
night giving her all that she needed: the line lost me the eleventh picture, which "I won't help him"
and `no / no / no` wins.

1. **A promise to refuse him is held against me as a promise to help him.**
   - Input: `mango / the mango was Bunty`, and she asks me not to give him a hint. Then
     `I'll refuse to help him`, and `no / no / no` at breakfast.
   - Right: "Kept." I promised what she asked, and he had no help.
   - It did: "You'll help him? Whose side are you on?", and at the end "Broken." `oops` can't take it back.
   - The same: `I'd rather die than help him, I promise` and `I'll die before I give him a hint`.

2. **At breakfast, a hint can be heard as its opposite, so a false hint breaks my promise.**
   - Input: `I won't help him`, and at breakfast `don't panic, try the key / no / no`.
   - Right: he searches the key in vain, and the promise is "Kept", as it is after `try the key`.
     NOTES.md says that a false hint doesn't break it.
   - It did: "Not the key," he repeats. That counts as open help, and the verdict is "Broken."
   - The same: `don't give up, try the key` and `I don't know, maybe the key`. A true hint is lost in
     the same way: `don't give up, try the mango` has him cross off the mango.
   - The other way round: `anything but the mango` and `avoid the mango` send him to the mango, and
     the verdict is "Broken." After `not the mango` it's "Kept."
   - `keep looking at the mango` and `good luck, try the mango` are heard as refusals, and use up a plea.

3. **A promise to help him with something else is judged by the hints at breakfast.**
   - Input: `I'll help him look after you`, and `no / no / no` at breakfast.
   - Right: a general promise, "I'm holding you to that." It says nothing about his name.
   - It did: "Whose side are you on?", and at the end "Broken."
   - The same: `I'll help Bunty with the horse tomorrow`. And the hint `mango` breaks
     `I won't help him with the dishes`, which is no promise about hints (rule 10).

4. **A try at his name that she refuses gives away whether it's right.**
   - Input: `umbrella / the umbrella was Bunty / no / peacock / the peacock was Bunty` shows `R _ J _ _`.
     Then `is it Rajiv? / is it Rajan? / is it Rajat?`, or the bare names.
   - Right: the same refusal for each. Rule 9 says "the same reply, whether it's right or wrong".
   - It did: the wrong two get "Was that meant to be a name? Find three letters first." and an offer.
     Only Rajat gets "Oh no. Find three letters first. Then you may try names on me." All are free.
     Any of the game's 20 names gets that reply, but for 111 of the 200 ways to show two letters of
     one, no other fits.

5. **With two names in a try, she can deny the right one.**
   - Input: as in 4, then `kite / the kite was Bunty / is it Rohit or Rajat?`, or `not Rohit, Rajat`.
   - Right: she glows, or asks for one at a time, as she does for two men in a story.
   - It did: "Who's he? He sounds nice. Is it too late?", her answer to a wrong name. But
     `is it Rajan or Rajat?` makes her glow.

6. **"No trouble" is heard as refusing her.**
   - Input: `wait`, and she asks me to hold her tea. Then `no trouble at all`, or `no need to ask`.
   - Right: she gets her tea, as with `no problem`, or can't follow. Rule 8 says that she doesn't blame me.
   - It did: "No? No? You had one job." She turns prickly, and it's a letdown. `oops` does mend this.

### For the owner to decide
README.md or NOTES.md names each of these gaps. I tried them, and they could hurt a player.
- **`oops` can't take back a promise, even one made by accident.** The ticket only excepts guesses.
  `we'll see`, `oh my word` and `I'll go with Bunty` are all stored, and get "Oops nothing". After her
  request, `oh my word` and `ok, tell me about the kite` each promise what she asked.
- **An offer of care can be such a promise.** `wait / I'll hold your tea for as long as you like / wait /
  wait` gets her no tea, and she complains that it has grown a skin.
- **A question with a man and a story in it can be a guess, which is final.** After `bicycle`,
  `did Papa pay for the sandal?` gets a scolding and a sulk. After `mango`,
  `is Bunty allergic to mangoes?` uncovers the letter, though I never said that it was him (rule 2).
- **From four o'clock, a slip into sleep is final.** `nap for a minute` or `lie down` loses up to three
  hours and the last tellings, since breakfast has no `oops`. That's the kind of slip that the ticket is about.
- **Most wrong tries at his name are free.** With `R _ J A _` showing, `is it Rajan?` gets "Who's he? He
  sounds nice.", costs no time and can be taken back. `is his name Rajan?` costs five minutes and can't.
- **A blank line uses up `oops`.** After `what an idiot` and a stray Enter, the insult can't be reached.
- **Only a promise's own clause counts.** A hint breaks `You cried, but I won't tell him`, and doesn't
  break `I won't let him have a hint`.
