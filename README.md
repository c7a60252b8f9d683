# The Runaway Luggage Cart

A stacking puzzle in a web page. A porter has one cart, too much luggage and a ramp ahead. You stack
the cases, the page works out which part of the pile will topple first and at what slope, and then
the cart rolls through the lobby and delivers whatever stays aboard. There are ten jobs, and the
last two are too big for one cart.

It's HTML and SVG, written in Stet. Stet's pages are experimental, and this one has only been tried
in Chromium.

    stet run --watch    # serves it at http://127.0.0.1:8080, with Node 22.15 or later
    stet test           # runs the tests, some of them in Chromium
    stet prove          # proves the claims
    stet release        # writes the site to site/dist

## How to play

- Drag a case onto the cart, or click it on the shelf. Dragging a case that's aboard brings along
  what it carries, and dropping it away from the cart puts them all back on the shelf. That
  leaves just what **Take off** would, however the case was turned or flipped on the way.
- A press on a tile that never gets more than 10 px from where it began is a tap, by finger or
  mouse. It selects the case, and loads it if it's waiting. In the picture, a slip that small can
  shift a case. Neither ever takes anything off the cart.
- **R** turns the selected case, **F** flips it, the arrow keys move it and **Backspace** takes it
  off. Each has a button too, and a job's last 1,000 changes can be undone until the page is
  reloaded. Left and right keep to a level while it has room, and up and down go to the next level.
- **Take off** removes a case with all that it carries. **Pull out**, or **P**, sends just that case
  back to the shelf. Each case that rested on it comes straight down, with all that it carries, onto
  the case or the deck below. The pile may be left weaker, or unable to stand.
- A black and white mark shows where a case's weight sits. The weakest group is outlined in yellow,
  with a plumb line from its combined weight. It tips when that line passes the corner of its foot.
  Point at a row of the chart, or reach it with **Tab**, to see that group in its place. The row of
  a group that can't stand on the level says how far its weight is past which corner.
- **Try a slope** tilts the cart where it stands. **Roll the cart** is the real thing.
- A job's *par* is the head porter's number of trips, and you may take one more, all by the same
  route. If cases are waiting and a trip is left, the report offers **Go back for the rest**. That
  settles the trip, and brings an empty cart. The trip's cases stay on the shelf, marked delivered
  or spilled, and can't be loaded again. Nothing else settles a trip.
- Once a trip is settled, **Start over** returns to trip 1, with its pile as it was rolled. Going
  back and starting over are each one step to undo. **Clear the cart** touches only this trip.
- **Hint** follows the head porter if the cases still to go are just those that he has at the start
  of one of his trips. It places one case as he would, and takes off any that can't stay. Once all
  of his are in place, a last hint takes off any that he leaves for later. A notice names what came
  off, with a button to undo the hint, until the pile next changes or another job opens.
- Otherwise a hint moves nothing. It adds the largest waiting case, by area and then in shelf order,
  with which the pile arrives whole, in a pose and a place that leave the most slope to spare. If
  there's no such case, or none is waiting, it says so, until the pile changes or ten seconds pass.
- Stars count the settled trips with the ride that just ended. Delivering half of a job's luggage
  earns one, and all of it two. The third is for doing that within par, with 10% of slope to spare
  each way on every trip. The best are kept, and hints cost nothing.
- Piles, settled trips and stars are kept in the browser, and every tab shows the same ones. When
  one tab changes a job, the others forget their steps to undo for it, and stop any ride of it. A
  drag ends if the change alters what its case carries. A tab that hasn't heard of a change can't
  save over it, settle a trip or start over, and says so.

## The rules

A *group* is one case together with everything that it carries. A slope is in whole percent.

1. A case rests on the deck or on exactly one other case, and no two overlap.
2. Each group is tested, and the weakest one on each side sets the safe slope for that side.
3. Only that group is shown falling first, and it's drawn in front of every case that stays.
4. The cases delivered and the cases spilled add up to the cases loaded.
5. Each of a job's cases is in exactly one place: delivered, spilled, aboard or waiting.

These go beyond the brief:

- Cases only tip. Nothing slides or jolts, and the cart itself never tips. Neighbors don't hold each
  other up, so a group tips through any that's in its way.
- A turned case goes to the nearest place that fits, even if that's on something else. What it
  carries follows it: each case keeps its distance from the middle of the one under it if there's
  room there, or else goes to the nearest place that fits, which may be on something else too.
- The deck is 100 cm long. The load may overhang each end by 25 cm, and be 190 cm high.
- A group whose weight is exactly over its corner still stands. Of two that are exactly as weak, the
  one that was set down first goes first.
- A case that's moved, turned or flipped counts as set down again, with all that it carries. A drag
  that ends with every case as it was changes nothing: it's no step to undo, it keeps what could be
  redone, and ties go as before.
- Pulling a case out takes no other off the cart, turns or flips none, and moves none that it wasn't
  carrying. Those that it carried count as set down again, in the order that they had.
- Rule 1 outranks pulling out. If a case would land across two others or miss the deck, or one that
  it carries would meet another case on the way down, the pile stays as it is and the case stays
  selected. That's no step to undo, and a notice says so until the pile changes or ten seconds pass.
- You may build a pile that can't stand on the level, so that a counterweight can go on afterward.
  If you roll it like that, it falls at once.
- After a fall, what's left is tested again on the spot, since it may have lost a counterweight. If
  it would come apart both ways, the group that's further past its limit goes first, and in an
  exact tie between the two ways, the one that tips backward.
- A spilled case lands on the side that it tipped toward, and stays there. It flies over any that
  are in its way, whichever fall they came from, so no two overlap. The picture widens for a
  moment if that's what it takes to show the landing.

These are about the page:

- A case that's dropped away from the cart leaves with all that it carried when it was picked up,
  and every other case stays exactly where it was.
- A tap on a case or its tile never takes anything off the cart.
- The picture is at least 240 px high. If the window is too short for that and the shelf, the page
  scrolls, and the bar with **Roll the cart** stays in view.
- The picture's buttons, slider and caption lie over no place where a case can stand on the level
  cart. In a window under 1280 px wide they have rows of their own, and notices go over the header.

## What's proved

These hold for every pile and every list of ramps. They're claims about calls that return, and don't
rule out a panic. "Tips" means what site/src/physics.stet says: the turning effects of the group's
cases, about a corner of its foot, add up the wrong way.

The proofs are about the rules, and three things around them are only tested: that a key or a button
makes the right move on the right case, that the result is saved and read back unchanged, and that
it's drawn and worded correctly. Every change is saved and read back before you see it.

- **Stacking** (pile.stet). In any pile, each case rests on the deck or on one other case, none
  overlap or lie across two, all are within the overhang and the headroom, and no piece is aboard
  twice. A place is accepted just when it keeps those rules. A case's foot is the part that touches
  what it rests on, and a group is its base and whatever rests on a member.
- **Moving** (moves.stet, luggage.stet). Moving a case about the cart, by a drag or an arrow key,
  keeps the same cases aboard, each turned as it was. A drag that leaves every case as it was
  changes nothing, and after any other the dragged group counts as set down last. Turning or
  flipping a case keeps every other aboard, turned as it was. A turned case keeps its size and
  weight, and its weight goes round with it. Where the cases end up is only tested: that a move
  finds a place, that it's the right one, and that the rest of the pile stays put.
- **Dropping and tapping** (moves.stet). A case that's dropped away from the cart, in any pose,
  leaves with all that it carries, and every other case stays exactly where it was. A drop over the
  cart takes no case off. Loading a waiting case, as a tap on its tile does, leaves every other
  where it was. Telling a tap from a drag, and over the cart from away, is only tested.
- **Pulling out** (moves.stet). If a case is pulled out, only that one leaves the cart, none is
  turned or flipped, and each that it wasn't carrying stays exactly where it was. Those that it
  carried keep their places along the deck, and are set down last in their old order. For a case
  that carries nothing, it's the same as taking it off. The heights at which they land, and just
  when it's refused, are only tested.
- **Hints** (hint.stet). A hint lists every case that it takes off the cart, and no other. Putting
  that list into a notice is only tested. A hint that doesn't follow the head porter adds one
  waiting case and moves no other, and the forecast has that pile arriving whole. That it finds a
  case when there is one, and the right case and place, is only tested, and so is when it follows
  him.
- **The safe slope** (balance.stet). The pile stands at every slope between the two safe slopes, and
  at none outside them. The group that's named for a side is the weakest by exact comparison, and it
  tips at one percent more. Its yellow mark is worked out from the weights and places of just its
  own cases. The last step, which turns those totals into a point, is only tested.
- **The chart** (forecast.stet). There's one row for each case, with its group's number of cases,
  weight and safe slopes. If the group can't stand on the level, and only then, the row says which
  corner its weight is past, and how far, rounded up to a whole centimeter.
- **The route** (route.stet). It starts and ends level, and changes by at most one percent a pace.
  Each ramp has its own stretch, in order, which gets as steep as the ramp says and no steeper.
- **What falls** (trip.stet). Every fall, and not just the first, comes at the first pace that's too
  steep for what was left. It takes the weakest group, with all that it carries and nothing else.
  Of two that are as weak, the one set down first goes. If the pile would come apart both ways, the
  group that's further past its limit goes, or in a tie the one that tips backward. Earlier falls
  stay as they were recorded. Every trip ends, and a load arrives whole just when it can take every
  slope on the way.
- **The count** (trip.stet). At every step each loaded case is either aboard or spilled, and never
  both, so the three figures add up.
- **The forecast** (forecast.stet, proofs/forecast.stet). It says that a pile will make it just when
  nothing will fall, and the slope to spare is exact. Otherwise it's right about the first fall:
  which group, which way, at what slope, and on which ramp or before the cart moves.
- **The ride** (ride.stet). In every frame each loaded case is either on the cart or off it, just
  once. At most one group is tipping: the trip's latest fall, which is also the group that's
  outlined and the fall that the caption is made from. A ride, skipped or not, keeps its load and
  its route. Its timing is only tested: that it ends, and that one group lands before the next goes.
- **The landing** (ride.stet, tumble.stet). Each spilled case is given a stretch of floor that's
  longer than it is, and no two stretches overlap. That the cases are drawn apart, on the side that
  they tipped toward, and stay put, is only tested, on generated piles.
- **Several trips** (attempt.stet, proofs/attempt.stet). Whatever is saved or undone, each of a
  job's cases is delivered, spilled, aboard or waiting, and only one of those. No case is on two
  trips, and no other luggage is on any. The count's four figures are those cases, and add up to the
  job's. Every settled trip took the job's route to its end. Going back is allowed just when the
  cart is loaded, a case is waiting and a trip is left. It settles that pile, keeps the earlier
  trips and empties the cart. Starting over gives the first trip's pile, with nothing settled. The
  report's figures for the whole job add up too, but that each is the right one is only tested.
- **Stars** (score.stet). Delivering at least half of a job's cases earns one star, and all of them
  two. The third is for all of them within par, with 10% to spare each way on every trip. Nothing
  less earns them. That the trips have ended is checked on every call. That the page scores the
  right trips, and keeps the best stars, is only tested.

## What's only tested

- All that's drawn: the marks, the diagram, the chart, the map, the floor, the flight of a spilled
  case, and that only the falling group is drawn going over, in front of the rest. Page tests
  compare these with answers worked out by hand. Each group's limits and mark are also compared with
  a separate calculation on generated piles.
- All that's worded. One ride with three falls is read back as it goes. In every job, the report is
  checked to open with the forecast's fall, and its sentences to account for every spilled case.
- That a ride is of the pile and the route that the forecast was about, and ends as the trip that's
  scored and settled does, that pointing at a row can't change which group is shown going over, that
  a drag keeps its case selected and the cart level, and that a tap takes nothing off. These are
  `tested claim`s, in rolling.stet, focus.stet and hand.stet, which the page tests check after every
  event.
- Taps that slip, by finger and mouse, on every tile of three jobs and on every case of a full cart.
  On a tilted cart, Chromium can give a touch near a case's edge to its neighbor.
- That a hint's notice names just the cases that left, in every job, and when the notice goes.
- That hints end with just the head porter's pile on each of his trips, and that without him a hint
  does as well as trying every case, pose and place. Both are tested on generated piles.
- Snapping, dragging by mouse and finger, undo and hints. On generated piles, the arrow keys are
  checked to reach every place where a case can rest, and a turn to leave each carried case at its
  old place on the one under it, if there's room there.
- That pulling out a case gives the same pile, or the same refusal, as lowering each group a
  centimeter at a time. It's tested on generated piles, and on all of the head porter's.
- Saving, and two tabs that take turns at one job. The page draws each pile from what's saved, and
  works out each settled trip again from its pile. That both come back unchanged is tested on
  generated piles. A browser can't lock its storage, so if two tabs save within a few milliseconds,
  one change may be lost.
- That the cart is in view in windows of five shapes, and that the camera keeps the load's marks in
  view on trial slopes and on one ride, and each spilled case as it lands. A steep trial slope can
  crop the top corner of a tall pile.
- That the picture is 240 px high, with no control or caption where a case can stand, in every job
  and in thirteen windows. That a long notice is clear of the load is tested at 390 by 800 and in
  five short, wide windows. From 1280 px wide, a notice can reach the back of a tall pile.
- That at 390 by 800 and at 1366 by 768, with a touch screen or without, both safe slopes are in
  view with the cart, the tools and the whole shelf, on two piles in every job. At 390 by 800 it's
  also tested through the first trip's hints in five jobs. There, the two biggest jobs have smaller
  tiles, with long names cut short. That the tools are on one row, and keep their height, is tested
  at four widths, from 340 to 1366.
- That the head porter's trips earn three stars in every job, and that none is done within par by
  loading its cases in order.

No test listens to the sounds, or looks at the scenery or the porter. Touch is only emulated.

## The code

It's all in site/src, with each file's tests and styles beside it. The longer proofs are in
site/src/proofs.

- **Rules,** with no vars or views: luggage, pile, physics, balance, route, trip, moves, forecast,
  jobs, attempt, score, hint and layout.
- **Motion and wording,** also plain functions: floor, frame, ride, tumble and words.
- **State:** loading, hand, hinting, focus, rolling, progress and commands.
- **Views:** app, and the rest.

The page uses Stet's look, icons, dialogs, tabs, toasts, tooltips, shortcuts, undo, and the drag
helper from extra/sortable. It leaves two parts that might seem to fit. extra/sortable's lists put
rows in order, where a case needs a place in two dimensions. extra/data_table is for rows to sort and
filter, where the list of groups is a bar chart that keeps the order of the pile.
