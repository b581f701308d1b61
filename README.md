# Optical Table Beam Paths

A planner for an optical bench on which two light paths have to differ by a precise length. It traces
a laser through mirrors, splitters and glass on a table of screw holes, solves for a sliding stage,
and prints a bolting plan. It runs in the browser, with no server. It's written in Stet, whose pages
are experimental, and has only been tried in Chromium.

    stet run --watch                   # serves the page, and prints its address
    stet prove --thorough
    stet test --thorough --scripts     # needs Chromium
    stet release                       # writes the site to site/dist

## Using it

1. Choose an example or an empty table under **Start from**.
2. Drag parts from the shelf into the beam. Click a part to turn it or change it.
3. Bring two branches to a detector. They become paths A and B, and you can pick others in the list,
   whose buttons are in sight at any width. **Fire a pulse** races them in slow motion.
4. Put the stage in one path, choose its division, type the target in millimetres or picoseconds, and
   slide to the answer. If the stage can't reach it, the page looks for other holes to bolt it to.
5. Set the tolerances, and check that the readings to search are covered.
6. Print the **Bolting plan**. It warns of a target that isn't met, a search range that isn't covered,
   and beams that escape, as drawn or during the search.

A target is a number from −99999 to 99999. It and each length take three decimal places at most. If an
entry is refused, a warning says what's allowed, and the value stays as it was.

In every language and every number field, **a point in a number that has no comma is the decimal mark.**
Other entries go by the browser's language, so `58,95` is 58.950 in German. One that could be two numbers,
such as `58,952`, is refused, with one message that says to write it with a point.

The plan is kept in the browser, and **Save** and **Open** pass it round as a file. **Start from** also
offers the last 20 plans that an example or a file has replaced. Help lists the keys.

## Pressing, dragging and pinching

A press on a part only selects it, until the pointer has been more than 8 px from where it began. From
then on it's a drag. The part moves by as much of the table as the pointer has, to the nearest hole each
way, wherever it was gripped and at any zoom. If it's dropped off the table, or where it can't go, it goes
back to its holes.

Two fingers on the table zoom it, wherever they land and in either order. They never move or add a part,
and nor does the one that's left until it has lifted too. A part that the first finger was dragging goes
back to its holes, and a new one stays in hand, even if it was dragged from the shelf.

## Which paths are A and B

A path is known by its splitters: which ones it meets, in order, and whether it goes through or reflects
off each. Until you pick others, A and B stay on the paths that were chosen, through a reload, Save and
Open, and a stay under Start from.

- A path goes straight through a splitter that's put in its way, and carries on without one that it
  only goes through. That's also so while it's cut off. A path that has made all of its reflections
  isn't lost: the page shows where it ends, and compares it if that's at any detector.
- While a path doesn't meet a splitter that it should reflect off, it's **lost**, and says "No light
  goes this way now". No other branch takes its letter, there's no difference, and the bolting plan
  warns of it. It comes back when the light meets its splitters again.
- If a path goes through a splitter and then comes back to reflect off it, as one arm of a Michelson
  does, it has to do both, in that order.
- A splitter that's moved or turned is the same one. One that's added is new, even with the name or the
  hole of one that was removed. So only Undo brings back a path whose splitter was removed.
- A plan from before paths were known this way opens with the same two branches. **If one of them said
  "No light goes this way now" when it was saved, it stays lost until you pick another,** even if only
  the stage had cut it off. The earlier page can't read a plan that this one has saved.

## Readings that you can dial

A stage's **division** is 1, 2, 5, 10, 20, 50 or 100 µm, and its *marks* are the whole divisions from 0.
Every reading that the page shows, proposes or prints is on a mark, and with 1 µm every answer is as it
was before there were divisions.

- A new stage, the examples and older plans have 1 µm. The division is undone and saved, and stays when
  the stage is moved, turned, rebolted or given another travel or load. It changes no ± figure. The page
  from before divisions can open a newer plan, but drops it. A file whose reading isn't on a mark is
  refused.
- The slider goes by marks. A typed reading goes to the nearest mark, and a half goes up, but one that's
  outside the travel is refused. A new division moves the reading in the same way, in the same step of
  Undo.
- A proposal is the mark that's nearest the target, with the error there. It's **on target** if it's no
  more than half a division from the exact answer. Both kinds of advice to rebolt go by marks too.
- The bolting plan prints the division with the stage's setting, and doesn't warn of the error that's
  left at a mark that's on target.
- **At 1 µm, the earlier answer stands where those rules would change it.** If two readings tie and the
  one that the solver would take loses a beam, it proposes the other, but only calls it on target once
  the stage is there. And while a mirror is dark that the solver would light, the bolting plan warns of
  any error of 0.5 µm or more.

## Where the mounts really stand

There are two tolerances, each from 0 to 5 mm. Older plans and the examples open with the first values.
The page from before tolerances can open a newer plan, but drops them.

- **Placing**, 0.5 mm at first: each part may stand that far east or west of where it's drawn, and also
  that far north or south. The stage moves as one piece, with what it carries.
- **Glass**, 0.1 mm at first: each block and each splitter's cube may be that much thicker or thinner.
  All of it is counted, even for a block that's thinner than the tolerance.
- A mirror, splitter, detector or stage may have its **own placing**. Clearing that goes back to the
  plan's. It stays with a part that's moved, turned or rebolted. A new part has none, whatever its name.

**The ± figure** beside a difference is the most by which it could be out, in optical length, with every
error at once. It takes it that the beams are aligned through the same optics. **Tilt and sideways
clipping are left out.**

- A part is in one place, however often it's met. So what it does to both paths alike cancels, and what
  it does at several meetings is taken together.
- The parts that count are listed with their shares, largest first and then by name, with MR2 before
  MR10. Figures are only rounded for display, to the nearest, so the shares may not seem to add up.

**The search range** comes with a proposal that's on target. It's the exact answer, to the nearest
micrometre, less and plus the travel that makes up the ± figure, rounded up to a micrometre. Each end
then moves outward to a mark. It goes by the routes at the proposal, so there may be a range while the
stage has lost a path and there's no figure. It's given whole, even beyond the travel, and is marked on
the slider.

- If the exact answer is halfway between two micrometres, it takes the one that's nearer the proposal.
  So sliding to the proposal doesn't change the range.
- It's **covered** if every micrometre of it, on a mark or not, is within the travel, keeps A and B on
  their routes, and keeps every mirror that's lit at the proposal. Otherwise the page warns, gives the
  unbroken part around the proposal that's clear, from mark to mark, and says whether the travel or the
  beam cuts it short. If each cuts off one end, it names both.
- **A beam that leaves the table during the search** is warned of, beside the range and on the bolting
  plan. That's for every micrometre of the range that's within the travel, on a mark or not, whether the
  range is covered or not. Each edge and row or column is named once, and the plan doesn't repeat one
  that a beam leaves by as it's drawn. It changes no range, coverage, proposal or advice.
- If bolting the stage further along its own line would put it on target and cover the range, the page
  offers that. It takes the holes that leave the reading nearest mid-travel, and then the fewest.
- The bolting plan prints both tolerances, any part's own, the ± figure and the range. It warns of a
  range that isn't covered.

Tolerances change no trace, difference or proposal, nor the advice for a target that's out of reach.

## What it models

The brief left these open.

- The table has 30 × 18 holes, 25 mm apart, and takes one laser and one stage.
- Beams run parallel to the rows and columns, as they're usually laid out on a real bench, so mirrors
  turn in steps of 45°. Every length is then a whole number of micrometres, and tracing rounds nothing.
- A beam has one diameter all the way. If any of it misses an optic's opening, it's clipped and ends.
- **These stand in a beam's way:** the whole laser, each optic's mount, which is 24 mm square, and a
  glass block, which is 24 mm wide and may be longer than its mount. The mirrors on a stage have such
  mounts too. The laser is 24 × 99 mm, from 12 mm ahead of its nose hole to 12 mm behind its rear screw
  hole. If any of a beam's width meets one of them, other than at an opening, the branch ends at that
  face. It's stopped if all of it lands on a side that has no opening, and otherwise it's clipped, which
  is marked and warned of. A beam whose edge only just touches goes past. Lengths run from the laser's
  nose hole.
- **These are below the beam, and stop nothing:** feet, screws, and the bases of glass blocks and stages.
- A splitter is a 50:50 cube of N-BK7, 20 mm on a side, and its glass is counted.
- Indexes come from Sellmeier's formula for glass, and Ciddor's for dry air at 20 °C and sea level, to
  six places, and are against a vacuum. You choose the group index, for pulses, or the phase index.
- The page takes Schott's and Malitson's figures for glass to be against air, and multiplies them by
  air's index, which adds 0.4 µm for each millimetre of glass. **Neither the figures nor that convention
  has been checked against the data sheets.**
- The bounce limit is 60 optics or 8 splits along one branch.
- The solver keeps both paths, and every mirror that's lit now. It also tries the readings that are
  *lined up*, which are every 12.5 mm from mid-travel. If one lights more and loses nothing, it keeps
  that too. So a beam that the stage has walked off a mirror, or cut off from one, is brought back to
  it, and so is a path that the stage has lost.
- The solver never takes a beam off a lit mirror, even to bring a lost path back. It asks you to bring
  both paths to a detector instead.
- It doesn't search for a path that only works with the beam off the holes, though it keeps one that's
  lit.
- If two marks are as near the target, it takes the one that's nearer the stage's own. If the stage has
  lost a path or a mirror there, it goes by the lined-up reading that brings that back.
- A proposal may be on the far side of a beam that crosses the stage, which is cut off on the way.
- It leaves out divergence, polarization, losses, ghost reflections and interference.

## The rules, and how they're kept

The proofs hold for every bench and every width of beam. They all have these limits:

- They're about the answers that the page is given. Everything that it then shows, prints or does is only
  tested, including how figures are rounded, and that its buttons apply the proposal or the advice. The
  page tests read back figures that were worked out separately.
- They don't rule out an error in place of an answer. That's only proved of tracing and of upgrading an
  old plan, given room on the stack for 60 optics.
- What they say of where a beam goes is for the bench as it's drawn. A part that stands a little off
  could still clip it.

Many of the tests use the *plain tracer*, in tests/helpers/plain_tracer.tests. It's a second tracer, which uses nothing
in optics.stet or tracing.stet.

**Every branch ends at a detector, an obstacle, the table's edge or a marked bounce limit**
(tracing.stet, course.stet).

- Proved: tracing comes to an end. Each branch is one unbroken line from the laser, and stays on the
  table. It ends on the detector or mount that it names, or at the edge that it's heading for. The
  branches' shares of the light add up to the whole, so none is dropped.
- Proved: a branch at the bounce limit has passed 60 optics, or is too faint to split again. One that's
  called stopped has all of its width on the mount.
- Proved: a route lists each optic that the beam got past, in order, and says truly which are mirrors.
  All of the beam was inside each one's opening, and it went straight on or by the law of reflection.
- Only tested: that a beam is only stopped or clipped when it has to be, that a splitter halves it, that
  no two branches take the same way through the splitters, and the lines and marks that the page draws.

**No beam passes through anything solid at its height, other than by an optic's opening, and no
proposal or advice from the solver relies on one** (optics.stet).

- Proved: every part has its mounts, and they stand where its holes and the stage's reading put them.
  If any of a beam's width is heading into a mount or the laser's body, from any side, that's found to
  be in its way, and no further off than its face. From the laser and from each optic, a branch goes to
  the nearest one in its way, and it only escapes if there's none.
- Only tested: that a beam touches no neighbor while it's inside a mount, and so that a whole trace, a
  proposal and advice keep the rule. So is that a beam isn't stopped short of a face or by one that it
  only touches. Generated benches are held against a separate model of the solids, in plain_solids.tests.

**The optical lengths and their difference are right** (lengths.stet, plan.stet).

- Proved: a branch's length, and its length in each kind of glass, equal a sum over its route of the
  parts' holes, the stage's reading and the glass. Its optical length is each of those times its index.
  The difference between A and B follows from the same sums. A target is converted to the nearest
  picometre.
- Only tested: the indexes. Each glass's phase and group index is held, at all seven wavelengths, to
  air's times a curve through six of its catalogue's lines, which is good to about four places. Those
  lines were written from memory. The last two places, and air's group index, are only held to a
  separate working of the same formulas.

**A and B each reflect off the same splitters, in the same order, as when they were chosen, or else are
lost. No difference, proposal or printed plan is for a branch that has taken their place** (paths.stet,
plan.stet).

- Proved: the branch that has a letter reflects off its path's splitters, in order, and off no other. So
  do the two branches that a difference is for, and they're never the same one. The solver's errors and
  the bolting plan's check of the target come from that difference.
- Only tested: telling apart two paths that reflect off the same splitters, **as a Michelson's two arms
  do.**
- Proved: the check that follows an edit keeps a path if all of its splitters are still on the bench, and
  otherwise drops it for good.
- Only tested: that the page runs that check after every edit, and so that a new splitter never stands in
  for an old one, and that a path is only lost when it has to be. Generated edits are held against a
  model that numbers the splitters, in chosen_paths.tests.

**A plan that was saved before still opens, and compares the same two branches** (old_plans.stet).

- Only tested, on generated plans, and on two that the earlier page saved, from a file, from the browser
  and from Start from.

**No two mounts use the same screw hole** (bench.stet).

- Proved of every bench that the code can make: each screw is in a hole that the table has, and no
  other mount uses or covers that hole. A part is refused only if it would hang over the edge, overlap
  another, or be a second laser or stage, and the bench is then unchanged.
- A plan that comes from a file or from the browser's storage is checked against the rule as it's read.
- Only tested: where each part's screws are, and that the bolting plan prints those holes.

**A proposed stage position is within its travel, and keeps the beam on every mirror** (solver.stet,
promises.stet).

- Checked on every call, by tracing the bench again, and proved that no proposal gets past the check: it's
  within the travel, and every mirror that's lit now is still lit by the same route. A and B both reach a
  detector, and one that does so now keeps its route and its detector. The error that's given is what a
  fresh trace would find.
- For a mirror that's dark now, less is proved: no lined-up reading lights it while keeping all that the
  proposal lights.

What the solver says of the target:

- Proved: a proposal is **on target** just if it's no more than half a division from the exact answer,
  except that at 1 µm an exact half may not be called so. The exact answer goes by how fast the stage
  changes B − A, and that's right at every mark that keeps the routes.
- Proved: on target, B − A is out by one division at most for each bounce that A and B make off the
  stage. So at 10 µm, it's 10 µm of air or vacuum for a flat mirror that's met once, and 20 for a pair.
- Proved: if it says that it's on target, or out of travel, no mark is nearer by the same routes. It
  doesn't ask for a slide to the target if the stage is already as near, and lights as much.
- Proved: while both paths are lit, it finds any mark where B − A is out by less than half a division,
  and calls it on target. That mark has to keep both paths, the mirrors that are lit now, and any that a
  lined-up reading would add.
- Proved: while both paths are lit, there's a proposal, unless there's no stage or it can't change B − A.
  It only asks you to bring both paths to a detector if no lined-up reading would do that and keep the
  lit mirrors.
- Only tested: that it only says that the beam would slip off when that's so, and then gives the nearest
  mark that keeps it. So are that a lost path gets a proposal when a lined-up reading brings it back,
  that a stage at a proposal isn't asked to move again, and which mark wins a tie. The plain tracer judges
  proposals at every 0.5 mm and at the marks on each side, in plain_solver.tests.

Advice to rebolt, and the bolting plan:

- Advice is checked on every call, and it's proved that none gets past the check. It's out by a division
  at most for each bounce, lights both paths, and keeps the routes and mirrors that are lit now. It
  changes only the stage's reading, and its place by the holes that it names.
- Only tested: that there's advice when some holes would do. It may be withheld where the solver would
  light another mirror from those holes instead.
- Proved: the bolting plan's check of the target warns if B − A is out by over a division for each bounce,
  unless that's under 0.5 µm. It doesn't warn at a proposal that's on target. That it warns of a mark
  that's just over half a division from the exact answer is only tested.

**Every stage reading that the page shows, proposes or prints is on a mark** (marks.stet, parts.stet).

- It's checked whenever a stage is made, changed or read from a file. That covers the reading that's
  printed, and the one in any advice.
- Proved: a proposal is on a mark, and so is each end of a search range and of its clear part. Rounding
  gives the nearest mark, with a half going up, and a new division moves the reading just so. Another
  travel and the solver's advice keep the division. At a mark that two divisions share, the trace is the
  same with either.
- Only tested: that the page rounds what's typed, that the division stays through the other edits, Undo
  and saving, and that it changes no ± figure. So is that answers at 1 µm are as they were, by the tests
  from before divisions.

**However the parts stand within their tolerances, B − A by the same routes is out by no more than the
± figure, and some such placing is out by all of it** (budget.stet, misplacing.stet).

- Proved, going by a formula for what each part's shift and thickness add to a route, with each part in
  one place. There's a figure just when both paths reach a detector, and the listed shares add up to it.
- Only tested: **that the formula agrees with a trace of a bench whose parts have really been moved,**
  that each part has its own share, and the order of the list. The plain tracer judges the first two, in
  budget.tests, with tolerances of up to 0.255 mm so that beams are seldom clipped.

**If the page calls a range covered, every reading in it is within the travel, and keeps both paths and
every mirror that the proposal lights** (search.stet, leeway.stet, promises.stet).

- Proved, for every micrometre of a covered range, and of the part that's called clear: it's within the
  travel, light takes A's and B's routes to their detectors, and the proposal's mirrors are all lit.
- Proved: the clear part only ends early where the way to the next mark is out of travel, or loses one of
  those. A range is called covered just if all of it is clear.
- Proved: each way from the exact answer, to the nearest micrometre, the range ends at the first mark
  that makes up the ± figure at the proposal.
- An offer of other holes is checked on every call, as advice to rebolt is, and so is that the range
  there is covered.
- Only tested: that the light on those routes still has the letters A and B, that every proposal on target
  gets a range, and whether the travel or the beam is blamed. So are that there's an offer when some holes
  would do, that it's the best, and that tolerances change no trace, proposal or advice. The plain tracer
  judges the ranges and the offers, in search.tests.
- **A bolting plan with no warning doesn't show that a range is covered,** unless it prints one. If the
  solver gives up the target to light a dark mirror, there's no range, even where the stage's own reading
  meets the target.

**No beam leaves the table at a reading that the plan says to search, unless the plan warns of it**
(exits.stet, leeway.stet, bolting.stet).

- Proved, for every micrometre of the range that's within the travel: if a beam leaves the table there,
  the plan's warnings have one for that edge and the row or column that's nearest the beam. Each place
  that's found for the search is one that a beam does leave by, at some reading in the range.
- Only tested: the warnings' words, that the plan names a place just once, and that the page shows them
  with the range that they're for. The plain tracer judges the places, in exits.tests.
- **Only the stage is taken to move, and only within the range.** There's no warning for the way to the
  range, or for a beam that's only clipped during the search.

**The printed plan lists every mount** (bolting.stet, views/bolting_sheet.stet).

- Only tested: each mount is on the page once with its screw holes, up to a full table and in any window.
  The tests can't open the browser's print dialog, so what the Print button gives was checked by hand, in
  Chromium, with 84 and 200 mounts.

**Selecting a part, or zooming the table, never changes the plan** (grip.stet, views/pinch.stet).

- Only tested, with Chromium's mouse and emulated fingers, in mouse_and_touch.tests. It hasn't been tried on a
  real touch screen.
- Proved: given where on the table a drag began and where it is now, the part's hole moves by the nearest
  whole holes each way. Finding those places from the pointer is only tested.

## The code

All of it is in site/src. The top folder's proofs/found has searches that `stet prove` has saved. An old
plan is traced as it's read, so saved/ has a copy of the tracer, and a change to that has to be accepted.

| | |
|-|-|
| The rules | grid, light, marks, parts, bench, optics, beam, tracing, units, paths, plan, old_plans, solver, tolerances, budget, leeway, search, exits, aiming, grip, entries, bolting |
| What their claims mean, and lemmas | course, lengths, misplacing, promises, and proofs/ |
| Words and examples | wording, examples, sketch |
| The state | editor, replaced, selection, carrying, commands, pulse, plan_files |
| The views | app, and views/ |

It uses Stet's look, data table, zoomable frame, gestures, undo, file button, icons, dialog, toasts, tabs, menus,
tooltips and shortcuts. It leaves out extra/panes, since the table has a fixed shape and the page
scrolls, so a divider would have nothing to trade. The list of shares isn't a data table, since it has
one figure a part and a fixed order, and would become a card for each on a phone. The search range isn't
a range slider, since it's only shown and has no thumbs to pull. The branch list doesn't use the data
table's `in-pane`, whose cards are four times as tall and still leave some widths too narrow. Its cells
wrap instead, and its last column is pinned. The list of mounts draws its own rows, since the data table
only draws those of a long list that are in view, and the Print button would miss the rest.
