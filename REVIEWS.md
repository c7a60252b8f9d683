# Reviews

## 2027-01-09, after "Pull out one case"

I found three small bugs, and none in the rules. No slope, fall, count or star came out wrong.

### What I tried

All of it was in Chromium, on the page as it's committed.

- About 8,000 random steps across the jobs: drags, turns, flips, arrow keys, Take off, Pull out,
  hints, Undo, Redo, rides, going back and starting over. After each, a model written for this
  review checked the pile, what's drawn and saved, the safe slopes and the count. It also agreed on
  the falls and stars of 376 rides, and on 841 presses of Pull out, of which 16 were refused.
- The ticket's seven cases, double clicks, P with Caps Lock or Ctrl, keys while the slider or a
  job's tab has the focus, How to play during a ride, two tabs on one job, and damaged saves.
- Hints in the biggest job, which take under 40 ms, and a phone with a touch screen.

### Bugs, worst first

1. **On a phone, a tap on a tall pile's top case can clear the cart.**
   - Input: at 390 by 800 with a touch screen, open The Boat Train and load the head porter's pile.
     Tap the parrot cage at (130, 165) in the window, 15 px below its top.
   - Right answer: the cage is selected, as it is by a tap at (130, 170). The finger is on a part of
     the cage that shows.
   - What it did: all nine cases went back to the shelf. "Clear the cart" is drawn over the cage's
     top 10 px, and takes taps just below that too. Undo is the only way back.
2. **On a phone with a touch screen, the shelf's last row is partly hidden.**
   - Input: at 390 by 800 with a touch screen, open The Professor, with an empty cart.
   - Right answer: the whole shelf is in view. README.md says that it is at this size, in every job.
   - What it did: the footer covers 32 px of the grandfather clock's 79 px tile, where its name is.
     It covers 5 to 32 px of the last row in jobs 3 to 8 and 10. Without a touch screen, The
     Professor fits. It was the same before Pull out was added.
3. **Undo forgets all but a job's last 1,000 changes.**
   - Input: in First Day, pull out the rose hatbox. Select the steamer trunk, and hold F down for
     1,000 flips. Then undo until Undo is disabled.
   - Right answer: the first pile, with the hatbox. README.md says that "every change can be undone
     until the page is reloaded".
   - What it did: Undo stopped after 1,000 steps, with the hatbox still on the shelf.

### For the owner to decide

README.md allows each of these, but a player could be put out by them.

- **Should Pull out ever refuse?** The ticket doesn't say what happens when a case can't come
  straight down. In the head porter's piles for The Milliner and The Band, the cabin trunk can't be
  pulled out, though the button is enabled. Nothing changes, and a notice says why.
- **Should a tap that slips count as a drag?** In First Day, touch the tan suitcase's tile on the
  shelf, slide 6 px and lift. That's a drop away from the cart, so all three cases come off, with no
  notice. Undo brings them back. The same slip on a waiting tile loads nothing, while "Pull out"
  still takes a slip of 9 px as a tap.
- **Should a hint leave cases for later when there's no trip left?** In Closing for the Winter, use
  three trips on the six cases of the head porter's first. On trip 4 of 4, load his second pile and
  two more cases. A hint takes both off, as he leaves them for a trip that the player doesn't have.
- **Should Start over ask first?** It drops the settled trips and the pile that's being built, and
  after a reload there's no Undo.

## 2027-01-09, a second look

I found two more bugs, both in the page and neither in the rules. The code hasn't changed since the
review above, so its three bugs still stand.

### What I tried

All of it was in Chromium, on a release build of the page as it's committed. Touch was emulated.

- Eighteen window sizes besides the usual two, with phones on their sides, tablets and short laptop
  windows. Also dark mode, forced colors, a report of six falls, and the steepest trial slopes.
- Each of the head porter's 81 cases dragged off the cart, with and without a turn on the way. Each
  was also turned where it stands, as were 446 cases that carry others in 220 random piles.
- A resize and a scroll in the middle of a drag, the right and middle buttons, the Tab order, and
  double clicks and taps on Stop, Skip, Start over and Go back for the rest.
- Storage that's full or blocked, and the biggest job's third trip on a processor slowed sixfold.

### Bugs, worst first

1. **On a large phone on its side, the last job's pile can't be seen.**
   - Input: at 932 by 430 with a touch screen, open Closing for the Winter, and take six hints to
     load the head porter's first pile.
   - Right answer: the pile is in view, or can be scrolled to. It's what the player has to stack.
   - What it did: the picture is 73 px high, and the forecast's caption hides all six cases, however
     the page is scrolled. It hides most of Undo, Redo, "Clear the cart" and the slider too, which
     still take taps: a tap on the caption at (134, 157) cleared the cart.
   - It's the same at 915 by 412 and 896 by 414. At all three sizes, the caption also hides the
     bottom case of his first pile in The Boat Train and The Opera Company. With a mouse, it does
     that in Closing for the Winter at 960 by 540 and 900 by 600.
2. **Turning a case while it's dragged can put part of its load back on the cart.**
   - Input: in The Professor, take six hints. Drag the grandfather clock, which carries the other
     five, well away from the cart. The cart is shown empty. Press R, and let go there.
   - Right answer: an empty cart. README.md says that a drag "brings along what it carries, and
     dropping it away from the cart puts them all back on the shelf".
   - What it did: at the press of R, three cases jumped back aboard, in a tower that the player
     never built: the red suitcase at (-20, 0), the picnic hamper at (-20, 35) and the parrot cage
     at (-15, 65). Letting go saved that pile, with "3 aboard + 3 waiting" and no notice. Undo
     brings back the first pile. It happens with 9 of the 44 cases that carry others in his piles.

### For the owner to decide

Places are given as in TICKET.md, and "on its side" means turned once.

- **Should a turned case keep its load wherever there's room on it?** README.md says both that the
  load "stays on top of it where there's room" and that it may go "to the nearest place that fits".
  In First Day, put the mint hatbox on its side at (30, 0), the rose hatbox on its side at (85, 0),
  the tan suitcase at (40, 40) and the trunk at (25, 80). Turn the rose hatbox. The suitcase moves
  to the mint hatbox, though it would fit on the rose one at (55, 30). This came up 9 times in the
  446 turns.
- **Should Turn look further before it says that there's no room?** In The Boat Train, put the
  steamer trunk on its side at (5, 0), the wardrobe trunk at (60, 0), the valise at (15, 90), the
  tan suitcase at (5, 120) and the trombone case at (10, 160). Turning the suitcase gives "There's
  no room for a quarter turn". Yet it fits on its side at (-25, 90), with the trombone case on it,
  though that pile can't stand. Three of the 17 half turns had such a place.
- **Should the last trip's report say when only starting over can help?** In Closing for the Winter,
  deliver just the mint hatbox, strongbox, black hatbox and picnic hamper in three trips, and five
  more cases on the fourth. The report says "Deliver all of it for a second star", and offers only
  Restack. The 13 cases that were left for that trip have more area than the cart has room for.
- **Should the half-turn notice be said just once?** At 390 by 800, load the head porter's Boat
  Train pile, and turn the trombone case three times. Three copies of the notice cover Undo, Redo,
  the slider and the top of the pile until they fade. The hint's and Pull out's are said once.
