# Reviews
## 2027-01-09, at 8b694cb
Two small bugs were found, both in the page. Nothing broke the brief's rules, lost a best time or panicked.

### Bugs
**1. Letting go of a steering button steers again, and undoes whatever was done meanwhile.**
- Input: on a wide screen, hold the mouse down on Left (↑), press W, and then let go of the mouse. A finger on the button does the same, at 390 × 800.
- Right answer: the heading goes to Left, then to Ahead, and stays there. README.md says that "a heading stays until it's changed", and W was the last change.
- What it did: it went back to Left when the button was let go. With R in place of W, the new round turned Left. With A, the autopilot came on, and went off again at the release.

**2. On a phone held sideways, the arrival card covers the district list.**
- Input: finish Night Market, with the window at 667 × 375. It's also so at 740 × 360, 844 × 340, 640 × 360 and 568 × 320.
- Right answer: the card stays clear of the controls, as it does on a tall screen. After arrival is just when a player wants the list, and the card can't be closed.
- What it did: the card lay over the header, so that the middle of the list, and at 667 of the Siren button, couldn't be tapped. If the header has wrapped to two rows, as it does at 667 with a best time of 11:10, the card hides the whole list. "On to …" and Start over stay clear.

### For the owner to decide
- **Should the horn be let off the limit?** README.md asks this, and it comes up often. In moments sampled from 15 of the autopilot's crossings, a tile on a lamp that had a gap straight out stayed put 34–37% of the time under a limit of 6, and 54% under 5. The ticket has such a tile step, and the brief forbids it.
- **Should the siren work during a haul, as the horn and steering do?** With one finger on the crowd, a second finger on Siren does nothing, though it works on Horn beside it. During a space-bar haul, a click on Siren drops the haul.
- **Should the advice say to steer in Three Bridges' nooks?** On columns 45–53, rows 28–31, heading ahead, the ambulance seals eight cells between two parapets, and no gap can be brought to its lamps. After a minute of hauling, horn and siren it hadn't moved, in four layouts, and the advice still said "Haul them round again". Columns 74–82, heading back, are sealed likewise. The dashed line does lead away.
- **Is the autopilot fast enough in The Colonnade?** README.md says that it's slow from a far corner. It took over four minutes from 7 of 105 random places there, all within ten rows of the top or bottom edge, and 5:46 at worst.

### What was tried, and held
- The built page in Chromium, with a software GPU, by mouse, keys and simulated touch: A, Z, R, S and N in the help; capital letters; keys in the district list and after the siren's button is disabled; a haul let go in the help; both mouse buttons; two fingers; and windows from 10 × 10 to 1300 × 840.
- Four crossings of Night Market by scripted mouse, with H pressed throughout. The census didn't change in the three where it was read back. A slower time, another tab's time and a reload left the best times right, and a record that was cut short was set aside.
- The autopilot from the start of 100 layouts of each district, where it never took over four minutes, and from 641 random places, from all of which it arrived.
- Every place and heading in every district, for a lamp whose tile could never get away. The dashed line never asks for such a move, and only the two nooks above lack the advice to steer.
