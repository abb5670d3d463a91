// The buttons along the bottom of the window.
import icons { Icon }
import ./hand { Tool }
import ./session

fn icon_for(tool: Tool) -> icons.Drawing {
  match tool {
    :touch => icons.hand
    :hedge => icons.shrub
    :shears => icons.scissors
  }
}

pub view Toolbar() {
  <footer class="toolbar">
    <p class="hint">{hand.tool.hint}</p>
    <div class="paper buttons">
      for tool in Tool.all {
        <button class="ghost" aria-pressed={hand.tool == tool} on.click={hand.choose(tool)}>
          <Icon name={icon_for(tool)}/>
          <span>{tool.label}</span>
        </button>
      }
      <hr/>
      <button class="ghost" on.click={session.select_next()}>
        <Icon name={icons.bird}/>
        <span>"Next jay"</span>
      </button>
      <button class="ghost" aria-pressed={session.is_paused} on.click={session.toggle_pause()}>
        <Icon name={icons.pause}/>
        <span>"Pause"</span>
      </button>
    </div>
  </footer>
}
