# Optical Table Beam Paths

A planner for an optical bench on which two light paths have to differ by a precise length. It traces
a laser through mirrors, splitters and glass on a table of screw holes, solves for a sliding stage,
and prints a bolting plan. It runs in the browser, with no server. It's written in Stet, whose pages
are experimental, and has only been tried in Chromium.

    stet run --watch                   # serves the page, and prints its address
    stet prove --thorough
    stet test --thorough --scripts     # needs Chromium
    stet release                       # writes the site to site/dist

## Using it

1. Choose an example or an empty table under **Start from**.
2. Drag parts from the shelf into the beam. Click a part to turn it or change it.
3. Bring two branches to a detector. They become paths A and B, and you can pick others in the list.
   **Fire a pulse** races them in slow motion.
4. Put the stage in one path, type the target in millimetres or picoseconds, and slide to the answer.
   If that's out of travel, the page looks for other holes to bolt the stage to.
5. Print the **Bolting plan**. It warns of a target that isn't met, and of beams that escape.

A target is a number from −99999 to 99999. It and each length take three decimal places at most. If an
entry is refused, a warning says what's allowed, and the value stays as it was.

The plan is kept in the browser, and **Save** and **Open** pass it round as a file. Help lists the keys.

## What it models

The brief left these open.

- The table has 30 × 18 holes, 25 mm apart, and takes one laser and one stage.
- Beams run parallel to the rows and columns, as they're usually laid out on a real bench, so mirrors
  turn in steps of 45°. Every length is then a whole number of micrometres, and tracing rounds nothing.
- A beam has one diameter all the way. If any of it misses an optic's opening, it's clipped and ends.
- **These stand in a beam's way:** the whole laser, each optic's mount, which is 24 mm square, and a
  glass block, which is 24 mm wide and may be longer than its mount. The mirrors on a stage have such
  mounts too. The laser is 24 × 99 mm, from 12 mm ahead of its nose hole to 12 mm behind its rear screw
  hole. If any of a beam's width meets one of them, other than at an opening, the branch ends at that
  face. A beam whose edge only just touches goes past. Lengths run from the laser's nose hole.
- **These are below the beam, and stop nothing:** feet, screws, and the bases of glass blocks and stages.
- A splitter is a 50:50 cube of N-BK7, 20 mm on a side, and its glass is counted. A stage's reading
  goes in steps of 1 µm.
- Indexes come from Sellmeier's formula for glass, and Ciddor's for dry air at 20 °C and sea level, to
  six places. You choose the group index, for pulses, or the phase index.
- The bounce limit is 60 optics or 8 splits along one branch.
- It leaves out divergence, polarization, losses, ghost reflections and interference.

## The rules, and how they're kept

**Every branch ends at a detector, an obstacle, the table's edge or a marked bounce limit**
(tracing.stet).

- Proved: tracing comes to an end. Each branch's last point is on the detector, mount or edge line
  that it names, or else the branch really has reached the limit. The branches' shares of the light add
  up to the whole, so none is dropped.
- Only tested: the directions of reflection, that a branch is one unbroken line on the table, and the
  marks that the page draws.

**No beam passes through anything solid at its height, other than by an optic's opening, and no
proposal or advice from the solver relies on one** (optics.stet).

- Proved: if any of a beam's width is heading into a mount or the laser's body, from any side, that's
  found to be in its way, and no further off than its face. The search for the next mount picks the
  nearest one in the way.
- Only tested: where each part's mounts stand and which of their sides are open, that a whole trace
  keeps the rule, that the solver's proposals and advice do, and that a beam isn't stopped short of a
  face or by one that it only touches. Generated benches are held against a separate model of the
  solids, in solids.tests.

**No two mounts use the same screw hole** (bench.stet).

- Proved of every bench that the code can make: each screw is in a hole that the table has, and no
  other mount uses or covers that hole. A part is refused only if it would hang over the edge, overlap
  another, or be a second laser or stage, and the bench is then unchanged.
- A plan that comes from a file or from the browser's storage is checked against the rule as it's read.
- Only tested: that the bolting plan prints those holes.

**A proposed stage position is within its travel, and keeps the beam on every mirror** (solver.stet).

- The solver checks this on every call, by tracing the bench again at each position that it tries.
  It's proved that no proposal gets past that check: the position is within the travel, and every
  bounce off a mirror that any branch makes now is still made, by the same route. It's also proved
  that a beam only bounces if all of it is inside the mirror's opening, and that the error given with a
  proposal is what a fresh trace would find. Advice to move the stage is proved to keep the mirrors too.
- Only tested: that the solver finds a position when there is one, that it's the nearest to the target,
  that the tracer records each bounce as one, and that a beam which the stage has already walked off a
  mirror is brought back to it.

Optical lengths, indexes, and everything that the page shows or does are only tested. The page tests
read back figures that were worked out separately.

## The code

All of it is in site/src.

| | |
|-|-|
| The rules | grid, light, parts, bench, optics, beam, tracing, units, plan, solver, aiming, bolting |
| Words and examples | wording, examples, sketch |
| The state | editor, selection, carrying, commands, pulse, plan_files |
| The views | app, and views/ |

It uses Stet's look, data table, zoomable frame, undo, file button, icons, dialog, toasts, tabs, menus,
tooltips and shortcuts. It leaves out extra/panes, since the table has a fixed shape and the page
scrolls, so a divider would have nothing to trade.
