# The Runaway Luggage Cart

This page is a stacking puzzle that shows which part of a pile will topple first, and at what slope.
A porter has one cart, too much luggage and a ramp ahead. You stack the cases, and the cart then
rolls through the lobby and delivers whatever stays aboard. There are ten jobs, and the last two are
too big for one cart.

## Start it and play a job

The page is HTML and SVG, written in Stet. Stet's pages are experimental, and this one has only been
tried in Chromium. Run this with Node 22.15 or later, and open http://127.0.0.1:8080.

    stet run --watch

Drag a case from the shelf onto the cart, or click its tile. **R** turns the selected case, **F**
flips it, the arrow keys move it, **Backspace** takes it off and **P** pulls it out. Each of those
has a button too. **Try a slope** tilts the cart where it stands, and **Roll the cart** is the real
thing.

The first job, First Day, opens with a pile that's safe to 46% uphill but only 17% downhill, where
the route needs 30%. Here's one way to mend it:

1. Click the steamer trunk, and press the left arrow. The safe slopes become 41% and 28%.
2. Press it again, and they're 36% and 38%.
3. Click the mint hatbox's tile. It goes on top, for 36% and 32%, and the caption says that the pile
   "will make it, with 2% to spare".
4. Press **Roll the cart**. The report says "4 delivered + 0 spilled = 4 loaded", for two stars.

## The rules

A *group* is one case together with everything that it carries. A slope is in whole percent.

### What must always hold

1. A case rests on the deck or on exactly one other case, and no two overlap.
2. Each group is tested, and the weakest one on each side sets the safe slope for that side.
3. Only that group is shown falling first, and it's drawn in front of every case that stays.
4. The cases delivered and the cases spilled add up to the cases loaded.
5. Each of a job's cases is in exactly one place: delivered, spilled, aboard or waiting.
6. A tap on a case or its tile never takes anything off the cart.
7. A case that's taken off, or dropped away from the cart, goes back to the shelf with all that it
   carried when it was picked up, however it was turned or flipped on the way. Every other case
   stays exactly where it was.
8. Pulling a case out takes just that case off the cart. It turns or flips none, and moves none that
   it wasn't carrying.
9. No case leaves the cart by a hint without being named. When a hint adds a case without following
   the head porter, the pile arrives whole.

### Stacking

- The deck is 100 cm long. The load may overhang each end by 25 cm, and be 190 cm high.
- A press that never gets more than 10 px from where it began is a tap, by finger or mouse, and it
  selects the case. On a tile it also loads the case if it's waiting, and in the picture a slip that
  small can shift it.
- A case that's moved brings along what it carries. The left and right keys keep to a level while it
  has room, and up and down go to the next level.
- A turned case goes to the nearest place that fits. Each case that it carries keeps its distance
  from the middle of the one under it if there's room there, or else goes to the nearest place that
  fits. Either may end up on something else.
- When a case is pulled out, each group that rested on it comes straight down onto the case or the
  deck below, which may leave the pile weaker or unable to stand. But rule 1 comes first: if a case
  would land across two others, miss the deck or meet another on the way down, the pile stays as it
  is, the case stays selected, and a notice says so.
- You may build a pile that can't stand on the level, so that a counterweight can go on afterward.
  If you roll it like that, it falls at once.

### Falling

- Cases only tip. Nothing slides or jolts, and the cart itself never tips. Neighbors don't hold each
  other up, so a group tips through any that's in its way.
- A group tips when the plumb line from its combined weight passes the corner of its foot. One whose
  weight is exactly over the corner still stands.
- Of two groups that are exactly as weak, the one that was set down first goes first. A case that's
  moved, turned or flipped counts as set down again, with all that it carries. So do the cases that
  a pulled one carried, in the order that they had.
- After a fall, what's left is tested again on the spot, since it may have lost a counterweight. If
  it would come apart both ways, the group that's further past its limit goes first, and in an exact
  tie, the one that tips backward.
- A spilled case lands on the side that it tipped toward, and stays there. It flies over any that
  are in its way, from any fall, so no two overlap. The picture widens for a moment if that's what
  it takes to show the landing.

### Trips, stars and hints

- A job's *par* is the head porter's number of trips, and you may take one more, all by the same
  route. If cases are waiting and a trip is left, the report offers **Go back for the rest**. That
  settles the trip and brings an empty cart, and nothing else settles a trip. Its cases stay on the
  shelf, marked delivered or spilled, and can't be loaded again.
- Once a trip is settled, **Start over** returns to trip 1, with its pile as it was rolled. **Clear
  the cart** touches only this trip.
- Stars count the settled trips with the ride that just ended. Delivering half of a job's luggage
  earns one, and all of it two. The third is for doing that within par, with 10% of slope to spare
  each way on every trip. The best are kept, and hints cost nothing.
- **Hint** follows the head porter if the cases still to go are just those that he has at the start
  of one of his trips. It places one case as he would, and takes off any that can't stay. Once all
  of his are in place, a last hint takes off any that he leaves for later.
- Otherwise a hint moves nothing. It adds the largest waiting case that rule 9 allows, by area and
  then in shelf order, in a pose and a place that leave the most slope to spare. If there's no such
  case, or none is waiting, a notice says so.

### Undo and saving

- A job's last 1,000 changes can be undone until the page is reloaded. Going back and starting over
  are each one step.
- A pull that's refused is no step. Nor is a drag that ends with every case as it was, which keeps
  what could be redone and leaves ties as they were.
- Piles, settled trips and stars are kept in the browser, and every tab shows the same ones. When
  one tab changes a job, the others forget their steps to undo for it and stop any ride of it. A
  drag ends if the change alters what its case carries.
- A tab that hasn't heard of a change can't save over it, settle a trip or start over, and says so.
  But a browser can't lock its storage, so if two tabs save within a few milliseconds, one change
  may be lost.

### What the page shows

- A black and white mark shows where a case's weight sits, and the weakest group is outlined in
  yellow, with its plumb line. Pointing at a row of the chart, or reaching it with **Tab**, shows
  that group instead. The row of a group that can't stand on the level says how far its weight is
  past which corner.
- The notice of what a hint took off has a button to undo the hint, and stays until the pile changes
  or another job opens. The notices of a refused pull and of no case to add go then too, or after
  ten seconds.
- The picture is at least 240 px high. If the window is too short for that and the shelf, the page
  scrolls, and the bar with **Roll the cart** stays in view.
- The picture's buttons, slider and caption lie over no place where a case can stand on the level
  cart. In a window under 1280 px wide they have rows of their own, and notices go over the header.
- At 390 by 800 and at 1366 by 768, both safe slopes are in view with the cart, the whole shelf and
  one row of tools. On a phone, the two biggest jobs have smaller tiles, with long names cut short.

## What's proved and what's only tested

The arithmetic of the game is proved for every pile and every route: what may be stacked, the safe
slopes, which group falls and when, the forecast, the counts and the stars. It's also proved that no
move takes off a case that it shouldn't.

The page around it is only tested: that a key, a tap or a drag makes the right move on the right
case, that the result is saved and read back unchanged, and that it's drawn and worded correctly.
Finding the place where a moved case lands is only tested too.

    stet prove    # proves the claims
    stet test     # runs the tests, some of them in Chromium

### The proofs

The claims are about calls that return, and don't rule out a panic. "Tips" means what physics.stet
says: the turning effects of a group's cases, about a corner of its foot, add up the wrong way.

- **Stacking** (pile.stet). Every pile keeps rule 1, is within the overhang and the headroom, and
  has no piece twice. A place is accepted just when it keeps those rules. A case's foot is the part
  that touches what it rests on, and a group is its base and whatever rests on a member.
- **Moving** (moves.stet, luggage.stet). Rules 7 and 8 hold of the moves. Adding a case moves no
  other, and a drop over the cart takes none off. Moving a group keeps the same cases aboard, each
  turned as it was, and a turn or a flip changes the pose of no other case. A turned case keeps its
  size and weight, and its weight goes round with it. A drag that leaves every case as it was gives
  the same pile, and after any other the group counts as set down last. What a pulled case carried
  keeps its place along the deck and its order, and pulling out a case that carries nothing is the
  same as taking it off.
- **Hints** (hint.stet). A hint lists just the cases that it takes off. One that doesn't follow the
  head porter adds one waiting case and moves no other, and the forecast has that pile arriving
  whole.
- **The safe slope** (balance.stet). The pile stands at every slope between the two safe slopes, and
  at none outside them. The group that's named for a side is the weakest by exact comparison, and
  tips at one percent more. The totals behind its yellow mark are of just its own cases.
- **The forecast** (forecast.stet). It says that a pile will make it just when nothing will fall,
  and the slope to spare is exact. Otherwise it has the first fall's group, way, slope and ramp. The
  chart has one row for each case, with its group's size, weight and safe slopes. Just when the
  group can't stand on the level, it has the distance past the corner, rounded up to a centimeter.
- **The route** (route.stet). It starts and ends level, and changes by at most one percent a pace.
  Each ramp has its own stretch, in order, which gets just as steep as the ramp says.
- **What falls** (trip.stet). Every fall comes at the first pace that's too steep for what was left,
  and takes just the weakest group, with ties broken as the rules say. Earlier falls stay as they
  were recorded, and rule 4 holds at every step. Every trip ends, and a load arrives whole just when
  it can take every slope on the way.
- **The ride** (ride.stet, tumble.stet). In every frame each loaded case is on the cart or off it,
  just once. At most one group is tipping, which is the trip's latest fall, and the outline and the
  caption are made from it. A ride keeps its load and its route, even if it's skipped. Each spilled
  case is given a stretch of floor that's longer than it is, and no two stretches overlap.
- **Several trips** (attempt.stet). Rule 5 holds whatever is saved or undone, and the count's four
  figures are those cases. No case is on two trips, no other job's luggage is on any, and every
  settled trip took the whole route. Going back and starting over are allowed just when the rules
  say, and do what they say. The report's figures for the whole job add up.
- **Stars** (score.stet). The trips earn just the stars that the rules say. That they have ended is
  checked on every call.

### The tests

- **Moves.** It's only tested that a move finds a place, that it's the right one, and that the rest
  of the pile stays put. On generated piles, the arrow keys reach every place where a case can rest,
  and a pull gives the same heights, or the same refusal, as a slow model.
- **Hints.** When a hint follows the head porter, and which case and place it finds, are only
  tested. On generated piles, hints end with his pile, and without him do as well as trying
  everything. His trips earn three stars in every job, and loading in shelf order never does.
- **Presses.** Page tests tell a tap from a drag, and over the cart from away, by mouse and by
  emulated touch. On a tilted cart, Chromium can give a touch near a case's edge to its neighbor.
- **After every event,** the page tests check four `tested claim`s. A tap takes nothing off, and a
  drag keeps its case selected and the cart level (hand.stet). A ride is of the forecast's pile and
  route, and ends as the trip that's scored does (rolling.stet). Pointing at a row can't change
  which group is shown going over (focus.stet).
- **Drawing and wording.** The marks, the chart, the map, the falls, the landings, the notices and
  the report's figures are compared with answers worked out by hand, and some with separate
  calculations on generated piles. A ride's timing is only tested too.
- **Saving.** The page draws what's saved, so generated piles and trips are tested to come back
  unchanged. Page tests cover Undo, scoring the right trips, keeping the best stars, and two tabs
  that take turns at one job.
- **What's in view** is tested in windows of many sizes, and so is the camera. A steep trial slope
  can crop the top corner of a tall pile, and from 1280 px wide a notice can reach the back of one.

No test listens to the sounds, or looks at the scenery or the porter.

## The code

It's all in site/src, and `stet release` writes the site to site/dist.

- **The rules** have no vars or views. They're in luggage, pile, physics, balance, route, trip,
  moves, forecast, jobs, attempt, score, hint and layout, and the longer proofs are in proofs/.
- **Motion and wording** are plain functions too, in floor, frame, ride, tumble and words.
- **The state** starts at loading, which has the open job. Changes to it go through steps, which
  undoes them, and progress, which saves them. The player acts through commands, hand, selection,
  tools, hinting and rolling. The group that's picked out is in focus, and notices keeps a notice up
  for as long as it's true.
- **The views** start at app, and are all the other files.
- **Tests and styles** are beside the file that they're about. The hand's tests are in taps, drags
  and drops, and those of what fits in a window are in in_view. What they share is in helpers and
  page_helpers, and jobs.tests gives each job a name.

The page uses Stet's look, icons, dialogs, tabs, toasts, tooltips, shortcuts, undo, and the drag
helper from extra/sortable. It leaves two parts that might seem to fit. extra/sortable's lists put
rows in order, where a case needs a place in two dimensions. extra/data_table is for rows to sort
and filter, where the list of groups is a bar chart that keeps the order of the pile.
