# Reviews

Mended since: the first review's bug 1, and the second's bugs 1 to 3. The second's question 1 is
answered too, and the page now warns. The rest are open.

## 2027-01-08, after the stage's division (aa832ce)

Two small bugs. I found no wrong length, lost mirror, shared screw hole or reading that's off a mark.

### What I tried

- The built page in Chromium: odd numbers, entries left half typed, five browser languages, Undo and
  Redo across divisions and travels, two tabs, and 500 random steps that held each reading to its marks.
- Files that were cut short, too new, off their marks, overlapping or oddly named, and old plans.
- The A and B buttons at 22 widths from 280 to 1920 px, a PDF on A4, a 21 m path, and benches of up to
  172 branches, where a step of the slider took under 0.1 s.
- 340,000 proposals on generated benches, at every division. Each that missed its target was held
  against a trace at every 0.2 mm and from every hole on the stage's line, and each range against
  traces along it. These used the page's own tracer. Only question 1 came of it.

### Bugs

**1. In a German or Spanish browser, a number with three decimals is refused.**

- Input: set the browser's language to German (`tab.set_language("de")` before the visit). On the first
  example, type the proposed reading, `58.952`, into Stage reading, and press Enter.
- Right: the stage goes to 58.952 mm. README.md allows three decimal places, and the page writes every
  reading that way, in this field too.
- Seen: it stays at 30.000. One message says that it "has to be a number from 0.000 to 100.000 mm, with
  three decimal places at most", which it is. Another says "Write 58952 or 58.9520". In the Michelson,
  `35.457`, `35,457` and a target of `310.000` are all refused. English, Chinese and French take the point.

**2. The page advises "Bolt it 0 holes east, and solve".**

- Input, in a vacuum at 1 µm, with a target of −23.001 mm: laser J6 facing east; splitter J12, SW to NE;
  a flat mirror on a 100 mm stage at J22, facing west and reading 0; 20 mm of N-BK7 at G12; mirrors D12
  facing southeast and D22 southwest; detectors N12 and N22 facing north; a dump at I26. A ends at N22,
  and B at N12 by the stage. This is `tied(:um1)` in crossing.tests, with the dump added.
- Right: no advice to rebolt. Sliding to 63.500 mm is enough, and the page then says "On target".
- Seen: the main button offers 0 holes, and just slides the stage. Without the dump it offers 1 hole
  east, which is needless too. It takes an exact tie at the edge of a crossing beam, so it's rare.

### For the owner to decide

README.md allows each of these, but they could hurt a user.

1. **Should a plan print with no search range and no warning, while a side mirror is dark?** In the
   Michelson at 10 µm, add a splitter at J9 (SW to NE), a dump at M9, mirrors at B9 (facing southeast),
   B25 (southwest) and N25 (northwest), and a detector at N20 facing east. Set the target to 328 mm and
   the reading to 49.450, where the stage stops the side beam before N25. The solver proposes 36.500 mm,
   25.9 mm short, to light that mirror. Yet the bolting plan is clean: it has no readings to search, and
   no warning. Remove the mirror at N25, and it warns that only 47.400 to 50.000 mm of 47.400 to 51.510
   is clear, which was just as true before. The same care for a dark mirror can withhold advice to
   rebolt, though other holes would meet the target and keep all that's lit now.
2. **Should a spare mirror stop the solver?** In "A stage that walks the beam off", put a mirror at H20,
   facing southeast, and slide to 50 mm. The page says "Bring both paths to a detector", and not that
   sliding back would do it. Without that mirror it proposes 28.500 mm.
3. **Should the printed plan say that tilt and sideways clipping are left out?** With 5 mm of placing,
   the Mach–Zehnder's range is "covered" and its plan has no warning, though the beam has 1.5 mm to spare
   in the iris. Only Help and README.md say so.
4. **Should a plan be replaced when there's no room to set it aside?** With the browser's storage full,
   Start from says "Your changes couldn't be saved on this device" and goes ahead. After a reload, the
   replaced plan is gone. I had to fill the storage by hand.
5. **Is it enough that an old plan's blocked path has to be picked again?** Open
   old_plans/michelson_with_dump.json and remove the dump. B still says "No light goes this way now",
   though the light is back. "Compare two that do" mends it.

Still open from before: the glass's figures haven't been checked against data sheets, and I had none.
At 320 px the target's field shows 2500.000 as "2500.0".

## 2027-01-08, a second look at the same code (6ad9919)

Four new bugs: three in printing and pointing, and a tiny one in the tracer. I found no wrong length,
± figure, proposal or range, and no shared screw hole. The two bugs above are still open.

### What I tried

- A tracer of my own, which rebuilt each bench from the words of its bolting plan alone. On 1,673
  generated benches it agreed with the built page on 5,198 branches, 658 proposals, 357 ranges and 38
  offers to rebolt, and on 984 ± figures, which it found by moving each part. It has the same formulas
  for the indexes, so those still need data sheets.
- The Print button through Chromium's real print dialog, also from a 390 px window. PDFs in landscape,
  and of 184 parts.
- Mouse and emulated fingers: slips, pinches, double clicks, and presses at the edge of a zoomed table.
- Keys in selects and on the zoom frame, a title typed by a Chinese input method, full-width digits,
  a list of 210 branches in pages, and a full Start from menu in a short window.
- The pages from before divisions, tolerances and chosen paths, on a new plan. Each did as README.md says.

### Bugs

**1. With 84 parts or more, the Print button leaves most of the mounts off the list.**

- Input: add 78 dumps to the Michelson, clear of its beams. In a window of 1440 × 1000, go to Bolting
  plan and press **Print**.
- Right: all 84 mounts with their screw holes, as there are with 83 parts. That list is the plan.
- Seen: four mounts, then "[… +80]", and then four pages that have only the headings. The glass and the
  fixed mirror are among those missing. A second press does the same.
- To see it: a PDF from DevTools (`Page.printToPDF`) has every row, so it takes the button itself. I ran
  Chromium with `--ozone-platform=headless --kiosk-printing`, no `--headless`, and Save as PDF.

**2. A pinch moves a part, and doesn't zoom, if a finger lands on one.**

- Input: the Michelson on a touch screen 390 px wide. Put one finger on J20, which is bare, and another
  on J23, which is on the stage. Spread them by 32 px each.
- Right: the table zooms and the plan stays as it was, as it does from M18 and M20. A hole is 11 px wide
  there, so people have to zoom in on the parts.
- Seen: no zoom. The stage is rebolted from J24 to J27, and B − A goes from 279.081 to 429.122 mm. That's
  saved with no message, though Undo is there.

**3. A click that slips by one pixel can move a part by a whole hole.**

- Input: the Michelson at 1440 px. Press on the stage midway between J24 and J25, move 1 px east, and let
  go. On a touch screen 390 px wide, a tap 3 px east of J24 that slips 3 px more does it too.
- Right: the stage is selected and stays put. The page says to "click it to turn or change it", and the
  pointer moved under 1 mm of the table.
- Seen: the stage is rebolted at J25, and B − A goes from 279.081 to 329.095 mm, with no message.

**4. A beam that just fits an iris is called clipped if its width is an odd number of micrometres.**

- Input: in the Mach–Zehnder, set IR1's opening and the beam's diameter both to 3.175 mm, which is 1/8 in.
- Right: it goes through, as it does with both at 3.174 or 3.176. None of it misses the opening, and
  README.md says that tracing rounds nothing.
- Seen: "Clipped by IR1". It errs on the safe side, by 1 µm.

### For the owner to decide

1. **Should the plan warn of a beam that escapes while the range is searched?** In the Michelson, add a
   splitter at J9 (SW to NE), a dump at M9, and mirrors at B9 (facing southeast) and B24 (southwest). Set
   placing to 1 mm, and slide to 35.457 mm, where the stage's mount stops the side beam. The plan has no
   warning, and says to search 31.404 to 39.510 mm. At 38.5 and 39.5 mm, that beam leaves the south edge
   with the laser on. README.md only promises both paths and the lit mirrors in a covered range.
2. **Should the list give a compass direction for a 45° mirror on the stage?** "A stage that walks the
   beam off" prints "Faces west" and "45° mirror, to the left". That's the beam's left, so the mirror
   faces northwest, which is to the stage's right. Only the drawing settles it. Every other angled mirror
   that's bolted down has its direction printed.
