# Reviews

## 2027-01-08, after the stage's division (aa832ce)

Two small bugs. I found no wrong length, lost mirror, shared screw hole or reading that's off a mark.

### What I tried

- The built page in Chromium: odd numbers, entries left half typed, five browser languages, Undo and
  Redo across divisions and travels, two tabs, and 500 random steps that held each reading to its marks.
- Files that were cut short, too new, off their marks, overlapping or oddly named, and old plans.
- The A and B buttons at 22 widths from 280 to 1920 px, a PDF on A4, a 21 m path, and benches of up to
  172 branches, where a step of the slider took under 0.1 s.
- 340,000 proposals on generated benches, at every division. Each that missed its target was held
  against a trace at every 0.2 mm and from every hole on the stage's line, and each range against
  traces along it. These used the page's own tracer. Only question 1 came of it.

### Bugs

**1. In a German or Spanish browser, a number with three decimals is refused.**

- Input: set the browser's language to German (`tab.set_language("de")` before the visit). On the first
  example, type the proposed reading, `58.952`, into Stage reading, and press Enter.
- Right: the stage goes to 58.952 mm. README.md allows three decimal places, and the page writes every
  reading that way, in this field too.
- Seen: it stays at 30.000. One message says that it "has to be a number from 0.000 to 100.000 mm, with
  three decimal places at most", which it is. Another says "Write 58952 or 58.9520". In the Michelson,
  `35.457`, `35,457` and a target of `310.000` are all refused. English, Chinese and French take the point.

**2. The page advises "Bolt it 0 holes east, and solve".**

- Input, in a vacuum at 1 µm, with a target of −23.001 mm: laser J6 facing east; splitter J12, SW to NE;
  a flat mirror on a 100 mm stage at J22, facing west and reading 0; 20 mm of N-BK7 at G12; mirrors D12
  facing southeast and D22 southwest; detectors N12 and N22 facing north; a dump at I26. A ends at N22,
  and B at N12 by the stage. This is `tied(:um1)` in crossing.tests, with the dump added.
- Right: no advice to rebolt. Sliding to 63.500 mm is enough, and the page then says "On target".
- Seen: the main button offers 0 holes, and just slides the stage. Without the dump it offers 1 hole
  east, which is needless too. It takes an exact tie at the edge of a crossing beam, so it's rare.

### For the owner to decide

README.md allows each of these, but they could hurt a user.

1. **Should a plan print with no search range and no warning, while a side mirror is dark?** In the
   Michelson at 10 µm, add a splitter at J9 (SW to NE), a dump at M9, mirrors at B9 (facing southeast),
   B25 (southwest) and N25 (northwest), and a detector at N20 facing east. Set the target to 328 mm and
   the reading to 49.450, where the stage stops the side beam before N25. The solver proposes 36.500 mm,
   25.9 mm short, to light that mirror. Yet the bolting plan is clean: it has no readings to search, and
   no warning. Remove the mirror at N25, and it warns that only 47.400 to 50.000 mm of 47.400 to 51.510
   is clear, which was just as true before. The same care for a dark mirror can withhold advice to
   rebolt, though other holes would meet the target and keep all that's lit now.
2. **Should a spare mirror stop the solver?** In "A stage that walks the beam off", put a mirror at H20,
   facing southeast, and slide to 50 mm. The page says "Bring both paths to a detector", and not that
   sliding back would do it. Without that mirror it proposes 28.500 mm.
3. **Should the printed plan say that tilt and sideways clipping are left out?** With 5 mm of placing,
   the Mach–Zehnder's range is "covered" and its plan has no warning, though the beam has 1.5 mm to spare
   in the iris. Only Help and README.md say so.
4. **Should a plan be replaced when there's no room to set it aside?** With the browser's storage full,
   Start from says "Your changes couldn't be saved on this device" and goes ahead. After a reload, the
   replaced plan is gone. I had to fill the storage by hand.
5. **Is it enough that an old plan's blocked path has to be picked again?** Open
   old_plans/michelson_with_dump.json and remove the dump. B still says "No light goes this way now",
   though the light is back. "Compare two that do" mends it.

Still open from before: the glass's figures haven't been checked against data sheets, and I had none.
At 320 px the target's field shows 2500.000 as "2500.0".
