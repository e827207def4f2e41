# Notes

## Open questions about the spec
- Why wouldn't her companion know the groom's name? Here everyone calls him Bunty, and the name on
  her hands is his formal one, which nobody uses.
- Is the bicycle always the groom's story? Here it isn't. Each night deals its own name and hiding
  places, so that the game can be played again, and she steps in the cyclist's way whoever he is.

## Rules that must always hold
1. The name and its hiding places never change once the night has begun.
2. She shows me a letter only when I've rightly said that its story stars the groom, and it's the
   letter that was hidden there.
3. A later telling never takes back anything from an earlier one.
4. The puzzle is fair: every clue is true of the man in the story, and by four the clues tell the
   groom's stories from the others.
5. She remembers every promise that I make.
6. When she quotes me, it's something that I really said.
7. I'm never stuck: when she can't follow me she offers a topic, and it costs me none of the night.
