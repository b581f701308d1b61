import widgets/dialog { Dialog }
import widgets/shortcuts
import ../commands { page_commands, part_commands }
import ../tracing { max_bounces }

const all_commands = part_commands + page_commands

pub view Help(on.close) {
  <Dialog class="help" aria-label="How it works" on.close={on.close()}>
    <h2 tabindex="-1" autofocus>"How it works"</h2>
    <div class="columns">
      <div class="stack">
        <p>
          "Split the laser, bring two branches to a detector, and put the stage in one of them. Then say how much they should differ, slide the stage to the answer, and print the bolting plan. Choose your micrometer's division, and every reading will be on one of its marks."
        </p>
        <p>
          "The holes are 25 mm apart, and lengths run from the hole under the laser's nose to the one under the detector. Each splitter is a 20 mm cube of N-BK7, whose glass is counted."
        </p>
        <p>
          "A beam is clipped if any of it misses an optic's opening, and is traced no further. Mirrors and glass are 20 mm wide, splitters 18 mm and detectors 10 mm. A branch reaches the bounce limit after {max_bounces} optics or 8 splits."
        </p>
        <p>
          "Real mounts are only placed to a fraction of a millimetre. The ± figure is the worst that the tolerances allow, leaving out tilt and sideways clipping, and the search range has the readings that make up for it. Click a mirror, splitter, detector or stage to give it its own placing."
        </p>
        <p>
          "With the keys, Tab selects each part in turn, and Enter goes to its settings. Tab also picks out each branch in the list."
        </p>
      </div>
      <shortcuts.Sheet commands={all_commands}/>
    </div>
    <footer><button on.click={on.close()}>"Close"</button></footer>
  </Dialog>
}
