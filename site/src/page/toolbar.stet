// The buttons along the bottom of the window, and the keys that do the same.
import browser
import icons { Icon }
import widgets/shortcuts { Command }
import ./guide { Guide }
import ./hand { Tool }
import ./session

pub type Action = choose(Tool) | shake | next_jay | leave_jay | pause | hurry | guide

pub const commands: List<Command<Action>> = [
  Command { id: :choose(:touch), label: "Touch", keys: "1" },
  Command { id: :choose(:hedge), label: "Hedge", keys: "2" },
  Command { id: :choose(:shears), label: "Shears", keys: "3" },
  Command { id: :shake, label: "Shake the fullest oak", keys: "s" },
  Command { id: :next_jay, label: "Next jay", keys: "j" },
  Command { id: :leave_jay, label: "Leave the jay", keys: "escape" },
  Command { id: :pause, label: "Pause", keys: "p" },
  Command { id: :hurry, label: "Hurry", keys: "h" },
  Command { id: :guide, label: "Guide", keys: "?" },
]

var listener = shortcuts.Listener()
var shows_guide = false

pub fn press_key(event: KeyEvent) {
  if @listener.press(event, commands) is some(chosen) { perform(chosen) }
}

fn perform(chosen: Action) {
  match chosen {
    :choose(tool) => hand.choose(tool)
    :shake => session.shake_fullest()
    :next_jay => session.select_next()
    :leave_jay => session.select(none)
    :pause => session.toggle_pace(:paused)
    :hurry => session.toggle_pace(:hurried)
    :guide => @shows_guide = true
  }
}

pub view Toolbar() {
  <footer class="toolbar">
    <p class="hint">{hand.tool.hint}</p>
    <div class="paper buttons">
      <Button does={:choose(:touch)} icon={icons.hand} is_on={hand.tool == :touch}/>
      <Button does={:choose(:hedge)} icon={icons.shrub} is_on={hand.tool == :hedge}/>
      <Button does={:choose(:shears)} icon={icons.scissors} is_on={hand.tool == :shears}/>
      <hr/>
      <Button does={:next_jay} icon={icons.bird}/>
      <Button does={:pause} icon={icons.pause} is_on={session.pace == :paused}/>
      <Button does={:hurry} icon={icons.fast_forward} is_on={session.pace == :hurried}/>
      <Button does={:guide} icon={icons.book_open}/>
    </div>
  </footer>
  if @shows_guide { <Guide on.close={@shows_guide = false}/> }
}

view Button(does: Action, icon: icons.Drawing, is_on: Bool? = none) {
  <button class="ghost" aria-pressed={is_on} on.click={perform(does)}>
    <Icon name={icon}/>
    <span class="label">{commands.first_where(command => command.id == does)?.label else ""}</span>
  </button>
}
