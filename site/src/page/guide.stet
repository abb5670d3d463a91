// A key to what's on the screen.
import widgets/dialog { Dialog }
import widgets/shortcuts
import ./toolbar

pub view Guide(on.close) {
  <Dialog aria-label="Field guide" on.close={on.close()}>
    <h2 tabindex="-1" autofocus>"Field guide"</h2>
    <p>
      "A jay has room to remember six hiding places, its own and those that it saw others use. "
      "So a jay that sees too much forgets its own. An acorn that every jay has forgotten comes up in the spring."
    </p>
    <h3>"Over a jay's head"</h3>
    <ul>
      <li><b>"An eye: "</b>"it just saw an acorn being hidden."</li>
      <li><b>"An exclamation mark: "</b>"it noticed a spectator, or saw itself robbed."</li>
      <li><b>"A mask: "</b>"it stole an acorn."</li>
      <li><b>"A question mark: "</b>"it dug, and the acorn was gone."</li>
    </ul>
    <h3>"In a jay's mind"</h3>
    <p>
      "The bright patch is all that it can see, and the pins are where it believes acorns are. "
      "A cross is a mistake, and a pink line leads to where that acorn really is. "
      "A number at the edge points toward a pin that's out of view."
    </p>
    <h3>"Digging up a mound"</h3>
    <p>
      "With Touch, click or tap a mound to turn its acorn out onto the grass, where any jay may pick it up. "
      "A jay that sees you dig knows that the hole is empty, but the others go on believing in it."
    </p>
    <h3>"Following an acorn"</h3>
    <p>
      "With Follow, pick a fallen acorn, a mound, a jay that has an acorn, or an oak. With any tool, you can press one of a jay's cards. "
      "The panel tells where that acorn is, who remembers it, and all that has happened to it. Press a name to read that jay's mind."
    </p>
    <p>
      "A gold ring marks the acorn or its oak. A line runs from each jay that remembers it to where that jay believes it is, "
      "and a cross marks an empty hole. To stop following, press Escape or close the panel."
    </p>
    <h3>"Getting about"</h3>
    <p>
      "Scroll or pinch to zoom, and drag the grass to move. The view follows a chosen jay or acorn."
    </p>
    <p>"The arrow keys move a ring that stands in for the pointer. Hold Shift to drag with it."</p>
    <shortcuts.Sheet commands={toolbar.commands}/>
    <button type="button" class="primary" on.click={on.close()}>"Back to the meadow"</button>
  </Dialog>
}
