# Reviews
## 2027-01-09, at 2a57688
A second review of the same code, which looked where the one below didn't. It found three small bugs, all in the page. Nothing broke the brief's rules, lost a saved time or panicked. The earlier review's two bugs haven't been fixed.

### Bugs
**1. On a phone with a touch screen, the district's name can't be read.**
- Input: open the page upright, with Chromium emulating a touch screen, at 390 × 664, 360 × 640 and 320 × 568. A narrow window with a mouse doesn't show it.
- Right answer: the list says which district this is, since nothing else on the page does, and the best time beside it is that district's. Every button is in view, as the tests ask at 320.
- What it did: Night Market read "Nig…" at 390, which is the ticket's phone, and "N." at 360, where Three Bridges and The Colonnade both read "T.". At 320 the list was blank, and 12 of the help button's 44 pixels were off the screen.

**2. A press that moves at once doesn't grab where it landed.**
- Input: at 1000 × 640, press the mouse at (300, 300), and drag to (400, 300) before the next frame.
- Right answer: the hand closes on column 37, and trails after the pointer. README.md says, among what's proved, that "a new press grabs where it lands", and it does if a frame comes between the two.
- What it did: it closed on column 50, so the pocket that was pressed was outside its reach of 8. The miss is one frame's travel, so it takes a flick or a slow device to matter.

**3. On a small tablet, the end of the advice is cut off.**
- Input: with a touch screen, at 601 × 900, sound the siren and wait seven seconds, by when the ambulance has moved.
- Right answer: all of "The gaps that it drives into come out on the far side. Haul them round again."
- What it did: it ended at "Haul them". The third line was below the window, which doesn't scroll. That text needs three lines at widths from 601 to about 620.

### For the owner to decide
- **Should Start over switch off an autopilot that started by itself?** Wait 11 seconds, press R, and press on the crowd a tenth of a second later, at 101 to go and 0:00. A whole crossing by hand then ended "With the autopilot’s help", and set no best time. Nothing says so until arrival.
- **Should the arrival card keep clear of the ambulance on an upright phone?** At 390 × 664 it covers the ambulance, its bay and the hospital. The earlier review's bug 2 also happens upright: at 375 × 553 the card covers the bottom of the controls, and at 320 × 454 the middles of all but the help button.
- **Should a finger beside the field count as a press?** At 390 × 664 there's a dark margin of 66 pixels on each side. A thumb that rests there holds the hand off the field, and a finger on the crowd does nothing. Once the thumb lifts, that finger only points.
- **Should the keyboard's hand keep its place through the help?** Point with the arrows, press ? and Escape, and then the space bar. It grabs the middle of the field.
- **Should the letter keys work in other alphabets?** Sent as a Russian layout sends them, Q and E didn't steer.

### What was tried, and held
- The proved rules, in the built page in Chromium, against a separate model that read back what was sent to the GPU. That was 192,000 steps over all five districts, 12,000 of them in the release build, with 2,180 moves in all four headings and 1,464 horns. At each step the census, the lamps, To go and the tiles' ages were right, and nothing overlapped. Each horn matched the model cell for cell, under the limit, and none came early. Other hops can't be seen one by one, so it only checked that each patch of movement had a lawful hop to begin with.
- An hour of game time left alone, in The Colonnade and in Cooling Glass. Both kept their living channels and their ice, and the page's heap didn't grow.
- A real crash of the GPU's process, which the round outlasted. After a second one the page said that it needs WebGPU, and hadn't come back when the trial ended, some 20 seconds later.
- Full storage, where the page says that the time wasn't saved. Leaving the page and going back. Windows up to 7680 wide, pixel ratios of 1.25 and 2, and forced colors.
- A haul dragged off the field and back, or let go outside it. Double and triple clicks, and a drag with all the text selected. Alt, Ctrl and Meta with a letter. Enter held on Horn. The district list left open while the autopilot drove. Turning the phone during a haul, a long press and a cancelled touch.

Touch was emulated, the GPU was software, and only Chromium was tried.

## 2027-01-09, at 8b694cb
Two small bugs were found, both in the page. Nothing broke the brief's rules, lost a best time or panicked.

### Bugs
**1. Letting go of a steering button steers again, and undoes whatever was done meanwhile.**
- Input: on a wide screen, hold the mouse down on Left (↑), press W, and then let go of the mouse. A finger on the button does the same, at 390 × 800.
- Right answer: the heading goes to Left, then to Ahead, and stays there. README.md says that "a heading stays until it's changed", and W was the last change.
- What it did: it went back to Left when the button was let go. With R in place of W, the new round turned Left. With A, the autopilot came on, and went off again at the release.

**2. On a phone held sideways, the arrival card covers the district list.**
- Input: finish Night Market, with the window at 667 × 375. It's also so at 740 × 360, 844 × 340, 640 × 360 and 568 × 320.
- Right answer: the card stays clear of the controls, as it does on a tall screen. After arrival is just when a player wants the list, and the card can't be closed.
- What it did: the card lay over the header, so that the middle of the list, and at 667 of the Siren button, couldn't be tapped. If the header has wrapped to two rows, as it does at 667 with a best time of 11:10, the card hides the whole list. "On to …" and Start over stay clear.

### For the owner to decide
- **Should the horn be let off the limit?** README.md asks this, and it comes up often. In moments sampled from 15 of the autopilot's crossings, a tile on a lamp that had a gap straight out stayed put 34–37% of the time under a limit of 6, and 54% under 5. The ticket has such a tile step, and the brief forbids it.
- **Should the siren work during a haul, as the horn and steering do?** With one finger on the crowd, a second finger on Siren does nothing, though it works on Horn beside it. During a space-bar haul, a click on Siren drops the haul.
- **Should the advice say to steer in Three Bridges' nooks?** On columns 45–53, rows 28–31, heading ahead, the ambulance seals eight cells between two parapets, and no gap can be brought to its lamps. After a minute of hauling, horn and siren it hadn't moved, in four layouts, and the advice still said "Haul them round again". Columns 74–82, heading back, are sealed likewise. The dashed line does lead away.
- **Is the autopilot fast enough in The Colonnade?** README.md says that it's slow from a far corner. It took over four minutes from 7 of 105 random places there, all within ten rows of the top or bottom edge, and 5:46 at worst.

### What was tried, and held
- The built page in Chromium, with a software GPU, by mouse, keys and simulated touch: A, Z, R, S and N in the help; capital letters; keys in the district list and after the siren's button is disabled; a haul let go in the help; both mouse buttons; two fingers; and windows from 10 × 10 to 1300 × 840.
- Four crossings of Night Market by scripted mouse, with H pressed throughout. The census didn't change in the three where it was read back. A slower time, another tab's time and a reload left the best times right, and a record that was cut short was set aside.
- The autopilot from the start of 100 layouts of each district, where it never took over four minutes, and from 641 random places, from all of which it arrived.
- Every place and heading in every district, for a lamp whose tile could never get away. The dashed line never asks for such a move, and only the two nooks above lack the advice to steer.
