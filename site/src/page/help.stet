// A short guide, for anyone who asks.
import widgets/dialog { Dialog }
import widgets/shortcuts
import ./commands

var is_open = false

pub fn open() { @is_open = true }

pub view Help() {
  if not @is_open { return }
  <Dialog aria-label="How it works" on.close={@is_open = false}>
    <h2>"How it works"</h2>
    <p>
      "A run is graded by its steepest stretch: green up to 25%, blue to 40%, red to 60%, and "
      "black beyond. Each guest wears the color of the hardest grade that they can ski."
    </p>
    <p>
      "To post a grade yourself, click a run and choose from its Grade list, where “By its slope” "
      "takes it back. It can't be easier than the slope's, so nobody is sent down a stretch that's "
      "too steep for them."
    </p>
    <p>
      "The signs are worked backward from the lifts' closing times and the 17:30 sweep, with 15 "
      "minutes for each line. If a line takes longer, the lifts after it wait for those who were "
      "in it. A flag marks a trap, where the chosen ability would have no way home."
    </p>
    <p>
      "Try giving beginners a way down from a summit, easing the evening crush at Last Chair, or "
      "stopping that lift while its valley is full."
    </p>
    <p>
      "To draw by keyboard, press L or R, move the pen with the arrows, and press Enter at each "
      "end. To change a lift, tab to the sign at its foot."
    </p>
    <button class="primary" on.click={@is_open = false}>"Back to the mountain"</button>
    <shortcuts.Sheet commands={commands.all}/>
  </Dialog>
}
