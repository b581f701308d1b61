# Optical Table Beam Paths

This page plans an optical bench on which two light paths have to differ by a precise length. You place
mirrors, splitters, glass and detectors on a table of screw holes. It traces every branch of the laser,
solves for a sliding stage, and prints a bolting plan. It runs in the browser, with no server.

## From an example to a printed plan

Run `stet run --watch` in this folder, and open the address that it prints.

1. Click **Start from**, and choose **Unbalanced Michelson**. Its two arms are paths A and B. The page
   gives their difference, B − A, as 279.081 mm, ± 4.106 mm.
2. Under **Solve for the stage**, the target is 300.000 mm. Set **Division**, which is the step between the
   micrometer's marks, to 10 µm. The page says "The stage can reach it".
3. Click **Slide to 35.460 mm**. The page says "On target", with the difference 6.6 µm over.
4. Below that, it says "Search 33.400 to 37.510 mm", and that this range is covered. Real mounts stand a
   little off, so the true answer may be at any of those readings. **Placing** and **Glass** say how far
   off yours may be.
5. Click **Bolting plan**. It lists 6 mounts and 14 M6 screws, gives the difference as 300.007 mm, and has
   no warnings. Click **Print**.

To try a target that's out of reach, go back to **Bench** and enter 400. The page says "The stage runs out
of travel". Click **Bolt it 2 holes east, and solve**, and it's on target at 35.440 mm.

To build your own bench, start from **Empty table** and drag parts from the shelf into the beam. Click a
part to turn it or change it. Bring two branches to a detector, and put the stage in one of them. **Fire a
pulse** races the two paths in slow motion, and **Help** lists the keys.

## The rules

### The table and the light

- The table has 30 × 18 holes, 25 mm apart, and takes one laser and one stage. No two mounts use the same
  screw hole. A part is refused if it would hang over the edge, overlap another, or be a second laser or
  stage, and so is a saved plan that has such a part.
- Beams run parallel to the rows and columns, so mirrors turn in steps of 45°, and every length is a whole
  number of micrometres. Lengths run from the laser's nose hole.
- Every branch ends at a detector, an obstacle, the table's edge or a marked bounce limit. That limit is 60
  optics or 8 splits along one branch.
- A beam has one diameter all the way. If any of it misses an optic's opening, it's clipped and ends.
- The laser, the mounts and the glass stand in a beam's way. Each optic's mount is 24 mm square, also on a
  stage. A glass block is 24 mm wide, and may be longer than its mount. The laser is 24 × 99 mm, from 12 mm
  ahead of its nose hole to 12 mm behind its rear screw hole. Feet, screws, and the bases of blocks and
  stages are below the beam, and stop nothing.
- If any of a beam's width meets something solid, other than at an opening, the branch ends at that face.
  It's stopped if all of it lands on a side that has no opening. Otherwise it's clipped, which is marked
  and warned of. A beam whose edge only just touches goes past.
- A splitter is a 50:50 cube of N-BK7, 20 mm on a side, and its glass is counted.
- You choose the group index, for pulses, or the phase index. Indexes have six places, and are against a
  vacuum. Air's is from Ciddor's formula, for dry air at 20 °C and sea level. A glass's is from Sellmeier's
  formula, with Schott's or Malitson's figures. Those are taken to be against air and are multiplied by its
  index, which adds 0.4 µm for each millimetre of glass.

### Paths A and B

The first two branches to reach a detector become A and B. You can pick others in the list of branches,
whose buttons are in sight at any width. Until you do, A and B stay on their paths, through a reload, Save
and Open, and a stay under Start from.

- A path is known by its splitters: which ones it meets, in order, and whether it goes through or reflects
  off each. If it goes through one and comes back to reflect off it, as one arm of a Michelson does, it has
  to do both, in that order.
- A path goes straight through a splitter that's put in its way, and carries on without one that it only
  goes through, even while it's cut off. If it has made all of its reflections, the page shows where it
  ends, and compares it if that's at any detector.
- While a path doesn't meet a splitter that it should reflect off, it's **lost**, and says "No light goes
  this way now". No other branch takes its letter, and there's no difference. It comes back when the light
  meets its splitters again.
- A splitter that's moved or turned is the same one. One that's added is new, even with the name or the
  hole of one that was removed. So only Undo brings back a path whose splitter was removed.

### The stage's marks

A stage's **division** is 1, 2, 5, 10, 20, 50 or 100 µm, and its **marks** are the whole divisions from 0.
Every reading that the page shows, proposes, advises or prints is on a mark, and a file whose reading isn't
on one is refused.

- A new stage and the examples have 1 µm. The division is undone and saved, and stays when the stage is
  moved, turned, rebolted or given another travel or load. It changes no ± figure.
- The slider goes by marks. A typed reading goes to the nearest mark, and a half goes up, but one that's
  outside the travel is refused. A new division rounds the reading in the same way, in the same step of
  Undo.

### The solver

The solver proposes the mark that's nearest the target, and gives the error there. A proposal is within the
travel, and keeps both paths and every mirror that's lit now.

- A mark is **on target** if it's no more than half a division from the exact answer.
- At 1 µm, it also has to be the solver's own choice, which matters in two cases. If two readings tie and
  the solver's choice loses a beam, it proposes the other, but only calls that on target once the stage is
  there. And while a mirror is dark that the solver would light, the stage's own reading isn't on target.
- The solver also tries the readings that are *lined up*, which are every 12.5 mm from mid-travel. If one
  lights more and loses nothing, it keeps that too. So it brings back a path that the stage has lost, and a
  beam that the stage has walked off a mirror or cut off from one.
- If two marks are as near the target, it takes the one that's nearer the stage's own. If the stage has
  lost a path or a mirror there, it goes by the lined-up reading that brings that back.
- A proposal may be on the far side of a beam that crosses the stage, which is cut off on the way.
- If the stage can't reach the target, the page looks for other holes along the stage's own line. That
  advice changes only the stage's holes and reading, and keeps the routes and mirrors that are lit now.

### Tolerances and the ± figure

There are two tolerances, each from 0 to 5 mm. They change no trace, difference or proposal, nor the advice
for a target that's out of reach.

- **Placing** is how far each part may stand east or west of where it's drawn, and also north or south.
  The stage moves as one piece, with what it carries. The examples have 0.5 mm.
- **Glass** is how much thicker or thinner each block and each splitter's cube may be. All of it is
  counted, even for a block that's thinner than that. The examples have 0.1 mm.
- A mirror, splitter, detector or stage may have its **own placing**, and clearing that goes back to the
  plan's. It stays with a part that's moved, turned or rebolted. A new part has none, whatever its name.

The **± figure** is the most by which B − A could be out, in optical length, with every error at once. It
takes it that the beams are aligned through the same optics.

- A part is in one place, however often it's met. So what it does to both paths alike cancels, and what it
  does at several meetings is taken together.
- The parts that count are listed with their shares, largest first and then by name, with MR2 before MR10.
  Figures are only rounded for display, to the nearest, so the shares may not seem to add up.

### The search range

A proposal that's on target comes with a **search range**. It's the exact answer, to the nearest micrometre,
less and plus the travel that makes up the ± figure, rounded up to a micrometre. Each end then moves outward
to a mark. The range is given whole, even beyond the travel, and is marked on the slider.

- It goes by the routes at the proposal, so there may be a range while the stage has lost a path and
  there's no ± figure.
- If the exact answer is halfway between two micrometres, the range goes by the one that's nearer the
  proposal. So sliding to the proposal doesn't change it.
- It's **covered** if every micrometre of it, on a mark or not, is within the travel, keeps A and B on their
  routes, and keeps every mirror that's lit at the proposal. Otherwise the page warns, and gives the
  unbroken part around the proposal that's clear, from mark to mark. It says whether the travel or the beam
  cuts that short, and names both if each cuts off one end.
- If bolting the stage further along its own line would put it on target and cover the range, the page
  offers that. It takes the holes that leave the reading nearest mid-travel, and then the fewest.
- The page warns of a beam that leaves the table at any micrometre of the range that's within the travel,
  whether the range is covered or not. It names each edge and row or column once. That changes no range,
  coverage, proposal or advice.

### The bolting plan

- It lists every mount with its screw holes, and gives the division with the stage's setting. It also
  prints both tolerances, any part's own placing, the ± figure and the search range.
- It warns if the two paths don't both reach a detector. It also warns if the stage's own reading isn't on
  target, unless B − A is out by less than 0.5 µm.
- It warns of a range that isn't covered, and of a beam that's clipped or reaches the bounce limit. It warns
  of each place where a beam leaves the table, as drawn or during the search, and names none twice.

### Typing, pointing and saving

- A target is a number from −99999 to 99999, in millimetres or picoseconds. It and each length take three
  decimal places at most. If an entry is refused, a warning says what's allowed, and the value stays.
- In every language and every field, a point in a number that has no comma is the decimal mark. Other
  entries go by the browser's language, so `58,95` is 58.950 in German. One that could be two numbers, such
  as `58,952`, is refused, with one message that says to write it with a point.
- A press on a part only selects it, until the pointer has been more than 8 px from where it began. The part
  then moves by as much of the table as the pointer has, to the nearest hole each way, wherever it was
  gripped and at any zoom. If it's dropped off the table, or where it can't go, it goes back to its holes.
- Two fingers on the table zoom it, wherever they land and in either order. They never move or add a part,
  and nor does the one that's left until it has lifted too. A part that the first finger was dragging goes
  back to its holes, and a new one stays in hand, even if it was dragged from the shelf.
- The plan is kept in the browser, and **Save** and **Open** pass it round as a file. **Start from** also
  offers the last 20 plans that an example or a file has replaced.

### Older plans and pages

- Every plan that an earlier page saved still opens. If it has no tolerances or no division, it gets those
  of the examples.
- A plan from before paths were known by their splitters opens with the same two branches. If one of them
  was lost when it was saved, it stays lost until you pick another, even if only the stage had cut it off.
- A page from before tolerances or divisions can open a newer plan, but drops them. A page from before paths
  were known by their splitters can't read one.

## Known limits

- **The glass's figures haven't been checked against the data sheets,** and nor has taking them to be
  against air.
- The page leaves out divergence, polarization, losses, ghost reflections and interference.
- **The ± figure leaves out tilt and sideways clipping,** so a part that stands a little off could clip a
  beam even in a covered range. The printed plan doesn't say so.
- An odd width in micrometres is rounded to the safe side, so a 3.175 mm iris clips a 3.175 mm beam.
- Only the stage is taken to move during a search, and only within the range. Nothing warns of a beam that
  escapes on the way to the range, or of one that's only clipped during the search.
- **A bolting plan with no warning doesn't show that a range is covered,** unless it prints one. If the
  solver gives up the target to light a dark mirror, there's no range, even where the stage's own reading
  meets the target.
- Advice to rebolt may be withheld where the solver would light another mirror, though other holes would
  meet the target and keep all that's lit now.
- The solver never takes a beam off a lit mirror, even a spare one, to bring back a lost path. It asks you
  to bring both paths to a detector, and doesn't say that sliding back would do it.
- The solver doesn't search for a path that only works with the beam off the holes, though it keeps one
  that's lit.
- On an exact tie at 1 µm, the page may advise bolting the stage 0 holes along, or a needless 1.
- "45° mirror, to the left" means the beam's left. On a stage that faces west, that mirror faces northwest,
  which only the drawing shows.
- An older plan's lost path may have to be picked again though its light is back, as the section above says.
  **Compare two that do** picks a pair for you.
- With the browser's storage full, a replaced plan can be lost. The page says that it couldn't save, and
  goes ahead.
- At 320 px, the target's field cuts off a long number.
- Stet's pages are experimental. This one has only been tried in Chromium, and not on a real touch screen.

## What is proved, and what is only tested

To check it all, run `stet prove --thorough`, and then `stet test --thorough --scripts`, which needs
Chromium.

The proofs hold for every bench, as it's drawn, and for every width of beam. They're about the answers that
the page is given. All that it then shows, prints or does is only tested, including its rounding, and that
its buttons apply the proposal or the advice. The proofs don't rule out an error in place of an answer,
except in tracing and in upgrading an old plan, given room on the stack for 60 optics.

The page tests read back figures that were worked out separately. Many other tests hold generated benches
against the *plain tracer*, which is a second tracer that uses nothing in optics.stet or tracing.stet.

### Tracing

- It's proved that tracing comes to an end, and that each branch is one unbroken line on the table, from the
  laser to the detector, mount or edge that it names. The branches' shares of the light add up to the whole.
  A branch at the bounce limit has reached it, and one that's called stopped has all its width on the mount.
- It's proved that a route lists each optic that the beam got past, in order, and says truly which are
  mirrors. All of the beam was inside each opening, and it went straight on or by the law of reflection.
- It's proved that every part has its mounts, where its holes and the stage's reading put them. Any mount or
  laser that a beam is heading into is found, no further off than its face. From the laser and from each
  optic, a branch goes to the nearest of those, and it only escapes if there's none.
- It's only tested that a beam touches no neighbor while it's inside a mount, and so that no trace, proposal
  or advice goes through anything solid. It's also only tested that a beam is stopped or clipped no sooner
  than it has to be, that a splitter halves it, and that no two branches take the same way through the
  splitters.

### Lengths

- It's proved that a branch's length, its length in each kind of glass, its optical length and B − A all
  equal sums over the routes of the parts' holes, the stage's reading and the glass. A target is proved to
  be converted to the nearest picometre.
- The indexes are only tested. At all seven wavelengths, each glass's two are held to a curve through six of
  its catalogue's lines, which were written from memory and are good to about four places. The last two
  places, and air's group index, are only held to a separate working of the same formulas.

### Paths A and B

- It's proved that the branch with a letter reflects off its path's splitters, in order, and off no other.
  So do the two branches behind any difference, error or warning about the target, and they're never the
  same one. The check that follows an edit is proved to keep a path if all of its splitters are still on the
  bench, and otherwise to drop it for good.
- **Telling apart two paths that reflect off the same splitters, as a Michelson's arms do, is only tested.**
  So is that the page runs that check after every edit, that a path is only lost when it has to be, and that
  older plans open with the same two branches.

### Screw holes

- It's proved of every bench that the code can make that each screw is in a hole of the table, which no
  other mount uses or covers. A part is proved to be refused only for the reasons above, and to leave the
  bench unchanged. A saved plan is checked as it's read.
- It's only tested where each part's screws are, and that the bolting plan prints each mount once with them,
  up to a full table and in any window. The tests can't open the print dialog, so **Print** was checked by
  hand, with 84 and 200 mounts.

### Marks

- That a reading is on a mark is checked whenever a stage is made, changed or read from a file.
- It's proved that a proposal is on a mark, as is each end of a range and of its clear part. Rounding, and a
  new division, are proved to go to the nearest mark, and another travel and advice to keep the division. At
  a mark that two divisions share, the trace is proved to be the same.
- It's only tested that the page rounds what's typed, that the division stays through the other edits, Undo
  and saving, and that it changes no ± figure.

### The solver

- Each proposal is checked by tracing the bench again, and it's proved that none gets past the check. It's
  within the travel, and every mirror that's lit now is still lit by the same route. A and B both reach a
  detector, and one that does so now keeps its route and detector. Its error is what a fresh trace finds.
- Of a mirror that's dark now, it's only proved that no lined-up reading lights it while keeping all that
  the proposal lights.
- It's proved that a proposal is on target just if it's within half a division of the exact answer, except
  that an exact half at 1 µm may not be. The exact answer goes by how fast the stage changes B − A, which is
  proved right at every mark that keeps the routes.
- On target, B − A is proved to be out by one division at most for each bounce that A and B make off the
  stage. At 10 µm, that's 10 µm of air or vacuum for a flat mirror that's met once, and 20 for a pair.
- If a proposal is on target or out of travel, it's proved that no mark is nearer by the same routes. Nobody
  is asked to slide to the target from a reading that's as near, and lights as much.
- While both paths are lit, it's proved that there's a proposal, unless there's no stage or it can't change
  B − A. The solver then finds any mark where B − A is out by less than half a division, if that keeps both
  paths, the lit mirrors and any that a lined-up reading would add, and calls it on target. It only asks you
  to bring both paths to a detector if no lined-up reading would do that and keep the lit mirrors.
- It's only tested that the beam would slip off when the solver says so, and that it then gives the nearest
  mark that keeps it. So is that a lost path gets a proposal when a lined-up reading brings it back, that a
  stage at a proposal isn't asked to move again, and which mark wins a tie.
- The bolting plan is proved to warn if B − A is out by over a division for each bounce, unless that's under
  0.5 µm, and not to warn at a proposal that's on target. Its warning for a mark that's just over half a
  division from the exact answer is only tested.

### Advice to rebolt

- Both kinds of advice are checked on every call, and it's proved that none gets past the check. It lights
  both paths, keeps the routes and mirrors that are lit now, and is out by a division at most for each
  bounce. It moves only the stage, by the holes that it names. An offer to cover the range does cover it.
- It's only tested that there's advice when some holes would do, and that an offer to cover is the best.

### The ± figure

- It's proved that no placing within the tolerances puts B − A out by more than the figure, by the same
  routes, and that some placing puts it out by all of it. That goes by a formula for what each part's shift
  and thickness add to a route. It's also proved that there's a figure just when both paths reach a
  detector, and that the shares add up to it.
- **That the formula agrees with a trace of parts that have really been moved is only tested,** with
  tolerances of up to 0.255 mm so that beams are seldom clipped. So is that each part has its own share, the
  order of the list, and that tolerances change no trace, proposal or advice.

### The search range

- It's proved that at every micrometre that's called covered or clear, the stage is within its travel, light
  takes A's and B's routes to their detectors, and the proposal's mirrors are all lit. The clear part only
  ends early where the way to the next mark loses one of those, and a range is called covered just if all of
  it is clear. Each end of the range is proved to be the first mark that makes up the ± figure.
- It's proved that wherever a beam leaves the table, at any micrometre of the range within the travel, the
  plan has a warning for that edge and the nearest row or column. Each place that's found is a real one.
- It's only tested that the light on those routes still has the letters A and B, that every proposal on
  target gets a range, whether the travel or the beam is blamed, and that a place is named just once.

### Pointing

- Given where on the table a drag began and where it is now, it's proved that the part moves by the nearest
  whole holes each way. Finding those places is only tested, with Chromium's mouse and emulated fingers. So
  is that selecting a part or zooming never changes the plan.

## The code

The program is in site/src, and `stet release` writes the site to site/dist. The top folder's proofs/found
has searches that `stet prove` has saved. An old plan is traced as it's read, so saved/ has a copy of the
tracer, and a change to that has to be accepted with `stet accept`.

| To find | Look in |
|-|-|
| The table and its parts | grid, light, marks, parts, bench |
| Tracing | optics, beam, tracing |
| A plan and its two paths | plan, paths, units, tolerances, old_plans |
| Solving | solver, on_target, intact, gain, rebolting |
| The ± figure, the search and the printed plan | budget, search, leeway, exits, bolting |
| What the claims mean, and their lemmas | promises/, course, lengths, misplacing, proofs/ |
| Placing parts, and typing numbers | aiming, grip, entries |
| Words and examples | wording, examples, sketch |
| The state | editor, replaced, selection, carrying, commands, pulse, plan_files |
| The views | app, views/ |
| A module's own tests | The .tests file of the same name |
| Tests of the page, and of several modules at once | tests/page/, tests/ |
| The tests' shared benches, page steps and plain models | tests/helpers/ |

The page uses Stet's look, data table, zoomable frame, gestures, undo, file button, icons, dialog, toasts,
tabs, menus, tooltips and shortcuts. It does without some others, for these reasons:

- It has no extra/panes, since the table has a fixed shape and the page scrolls.
- The list of shares isn't a data table, which would make a card of each figure on a phone.
- The search range isn't a range slider, since it has no thumbs to pull.
- The branch list doesn't use the data table's `in-pane`, whose cards are four times as tall and still too
  narrow at some widths. Its cells wrap, and its last column is pinned.
- The list of mounts draws its own rows, since the data table only draws those in view, and **Print** would
  miss the rest.
