// The buttons along the bottom of the window, and the keys that do the same.
import browser
import icons { Icon }
import shading { Vec2, vec2 }
import widgets/shortcuts { Command }
import ./guide { Guide }
import ./key_pointer
import ./session
import ./tools { Tool }

const zoom_step = 1.25

pub type Action =
  | choose(Tool)
  | move_pointer(Vec2)
  | drag_pointer(Vec2)
  | tap
  | zoom(F64)
  | shake
  | next_jay
  | leave
  | pause
  | hurry
  | guide

// Doing one of these again undoes it, so a key that's held mustn't repeat it.
fn Action.is_toggle(self) -> Bool { self is :pause | :hurry }

pub const commands: List<Command<Action>> = [
  Command { id: :choose(:touch), label: "Touch", keys: "1" },
  Command { id: :choose(:hedge), label: "Hedge", keys: "2" },
  Command { id: :choose(:shears), label: "Shears", keys: "3" },
  Command { id: :choose(:follow), label: "Follow", keys: "4" },
  Command { id: :tap, label: "Use the tool at the ring", keys: "u" },
  Command { id: :zoom(zoom_step), label: "Zoom in", keys: "plus" },
  Command { id: :zoom(1.0 / zoom_step), label: "Zoom out", keys: "-" },
  Command { id: :shake, label: "Shake the fullest oak", keys: "s" },
  Command { id: :next_jay, label: "Next jay", keys: "j" },
  Command { id: :leave, label: "Leave the jay or the acorn", keys: "escape" },
  Command { id: :pause, label: "Pause", keys: "p" },
  Command { id: :hurry, label: "Hurry", keys: "h" },
  Command { id: :guide, label: "Guide", keys: "?" },
]

// The guide's list leaves these out. Most keyboards need Shift for a plus.
const unlisted: List<Command<Action>> = [
  Command { id: :zoom(zoom_step), label: "Zoom in", keys: "shift+plus" },
  Command { id: :move_pointer(vec2(-1, 0)), label: "Move left", keys: "left" },
  Command { id: :move_pointer(vec2(1, 0)), label: "Move right", keys: "right" },
  Command { id: :move_pointer(vec2(0, -1)), label: "Move up", keys: "up" },
  Command { id: :move_pointer(vec2(0, 1)), label: "Move down", keys: "down" },
  Command { id: :drag_pointer(vec2(-1, 0)), label: "Drag left", keys: "shift+left" },
  Command { id: :drag_pointer(vec2(1, 0)), label: "Drag right", keys: "shift+right" },
  Command { id: :drag_pointer(vec2(0, -1)), label: "Drag up", keys: "shift+up" },
  Command { id: :drag_pointer(vec2(0, 1)), label: "Drag down", keys: "shift+down" },
]

var listener = shortcuts.Listener()
var shows_guide = false

pub fn press_key(event: KeyEvent) {
  chosen = @listener.press(event, commands + unlisted) else return
  if not (event.repeat and chosen.is_toggle()) { perform(chosen) }
}

fn perform(chosen: Action) {
  match chosen {
    :choose(tool) => tools.choose(tool)
    :move_pointer(heading) => key_pointer.move(heading)
    :drag_pointer(heading) => key_pointer.drag(heading)
    :tap => key_pointer.tap()
    :zoom(scale) => key_pointer.zoom(scale)
    :shake => session.shake_fullest()
    :next_jay => session.choose_next_jay()
    :leave => session.leave()
    :pause => session.toggle_pace(:paused)
    :hurry => session.toggle_pace(:hurried)
    :guide => @shows_guide = true
  }
}

pub view Toolbar() {
  <footer class="toolbar">
    if tools.hint is some(hint) { <p class="hint">{hint}</p> }
    <div class="paper buttons">
      <Button does={:choose(:touch)} icon={icons.hand} is_on={tools.tool == :touch}/>
      <Button does={:choose(:hedge)} icon={icons.shrub} is_on={tools.tool == :hedge}/>
      <Button does={:choose(:shears)} icon={icons.scissors} is_on={tools.tool == :shears}/>
      <Button does={:choose(:follow)} icon={icons.nut} is_on={tools.tool == :follow}/>
      <hr/>
      <Button does={:next_jay} icon={icons.bird}/>
      <Button does={:pause} icon={icons.pause} is_on={session.pace == :paused}/>
      <Button does={:hurry} icon={icons.fast_forward} is_on={session.pace == :hurried}/>
      <Button does={:guide} icon={icons.book_open}/>
    </div>
  </footer>
  if key_pointer.pixel is some(pixel) {
    <span class="key-pointer" style.left="{F64(pixel.x)}px" style.top="{F64(pixel.y)}px"></span>
  }
  if @shows_guide { <Guide on.close={@shows_guide = false}/> }
}

view Button(does: Action, icon: icons.Drawing, is_on: Bool? = none) {
  <button class="ghost" aria-pressed={is_on} on.click={perform(does)}>
    <Icon name={icon}/>
    <span class="label">{commands.first_where(command => command.id == does)?.label else ""}</span>
  </button>
}
