// What winnowing is, and how to do it here.
import widgets/dialog
import widgets/shortcuts
import ./keys

pub view About(on.close) {
  <dialog.Dialog class="roomy" aria-label="About winnowing" on.close={on.close()}>
    <h2 tabindex="-1" autofocus>"About winnowing"</h2>
    <p>
      "Threshing knocks grain off the stalk, but leaves it mixed with husks and with dirt from the "
      "floor. For thousands of years, people have cleaned it with a shallow basket and a breeze. "
      "This one is drawn cut in half, so that you can see inside the heap."
    </p>
    <ul>
      <li><b>"Toss"</b>" by dragging the tray sharply up. Too much breeze takes grain too."</li>
      <li><b>"Jiggle"</b>" it in short strokes. Stones rise, and grit drops through the weave."</li>
      <li><b>"Rub"</b>" the heap with the mitt from the pole, to free the coated kernels."</li>
      <li><b>"Pick"</b>" out a stone by tapping it, once it's on top and has a ring."</li>
      <li>
        <b>"Scoop"</b>" by dragging along the ground. Lift it to pass over, and let go to pour."
      </li>
      <li>
        <b>"Fill"</b>
        " the tray with the next lot by tapping a basket. Thin grain blows away easily."
      </li>
      <li>
        <b>"Bag"</b>" the whole tray by tapping the sack. It's for good, and has to be 95% pure."
      </li>
    </ul>
    <p>
      "Purity is the number of bare kernels in the tray or the sack, out of all the pieces in it. "
      "See if you can bag all 1,000 at 100%. The buttons and these keys do each chore for you."
    </p>
    <shortcuts.Sheet commands={keys.commands}/>
    <button on.click={on.close()}>"Close"</button>
  </dialog.Dialog>
}
