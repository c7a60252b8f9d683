# Reviews

## 2027-01-09, after "Pull out one case"

I found three small bugs, and none in the rules. No slope, fall, count or star came out wrong.

### What I tried

All of it was in Chromium, on the page as it's committed.

- About 8,000 random steps across the jobs: drags, turns, flips, arrow keys, Take off, Pull out,
  hints, Undo, Redo, rides, going back and starting over. After each, a model written for this
  review checked the pile, what's drawn and saved, the safe slopes and the count. It also agreed on
  the falls and stars of 376 rides, and on 841 presses of Pull out, of which 16 were refused.
- The ticket's seven cases, double clicks, P with Caps Lock or Ctrl, keys while the slider or a
  job's tab has the focus, How to play during a ride, two tabs on one job, and damaged saves.
- Hints in the biggest job, which take under 40 ms, and a phone with a touch screen.

### Bugs, worst first

1. **On a phone, a tap on a tall pile's top case can clear the cart.**
   - Input: at 390 by 800 with a touch screen, open The Boat Train and load the head porter's pile.
     Tap the parrot cage at (130, 165) in the window, 15 px below its top.
   - Right answer: the cage is selected, as it is by a tap at (130, 170). The finger is on a part of
     the cage that shows.
   - What it did: all nine cases went back to the shelf. "Clear the cart" is drawn over the cage's
     top 10 px, and takes taps just below that too. Undo is the only way back.
2. **On a phone with a touch screen, the shelf's last row is partly hidden.**
   - Input: at 390 by 800 with a touch screen, open The Professor, with an empty cart.
   - Right answer: the whole shelf is in view. README.md says that it is at this size, in every job.
   - What it did: the footer covers 32 px of the grandfather clock's 79 px tile, where its name is.
     It covers 5 to 32 px of the last row in jobs 3 to 8 and 10. Without a touch screen, The
     Professor fits. It was the same before Pull out was added.
3. **Undo forgets all but a job's last 1,000 changes.**
   - Input: in First Day, pull out the rose hatbox. Select the steamer trunk, and hold F down for
     1,000 flips. Then undo until Undo is disabled.
   - Right answer: the first pile, with the hatbox. README.md says that "every change can be undone
     until the page is reloaded".
   - What it did: Undo stopped after 1,000 steps, with the hatbox still on the shelf.

### For the owner to decide

README.md allows each of these, but a player could be put out by them.

- **Should Pull out ever refuse?** The ticket doesn't say what happens when a case can't come
  straight down. In the head porter's piles for The Milliner and The Band, the cabin trunk can't be
  pulled out, though the button is enabled. Nothing changes, and a notice says why.
- **Should a tap that slips count as a drag?** In First Day, touch the tan suitcase's tile on the
  shelf, slide 6 px and lift. That's a drop away from the cart, so all three cases come off, with no
  notice. Undo brings them back. The same slip on a waiting tile loads nothing, while "Pull out"
  still takes a slip of 9 px as a tap.
- **Should a hint leave cases for later when there's no trip left?** In Closing for the Winter, use
  three trips on the six cases of the head porter's first. On trip 4 of 4, load his second pile and
  two more cases. A hint takes both off, as he leaves them for a trip that the player doesn't have.
- **Should Start over ask first?** It drops the settled trips and the pile that's being built, and
  after a reload there's no Undo.
