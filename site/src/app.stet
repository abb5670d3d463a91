// The page: it finds a GPU, and then steps and draws the world on each frame.
import browser
import gpu
import graphics
import page
import shading { vec2 }
import ./life/flock { Flock }
import ./life/hedges { Hedges }
import ./page/camera { Band }
import ./page/grip
import ./page/hand
import ./page/masthead { Gossip, Masthead }
import ./page/mind_panel { MindPanel }
import ./page/session
import ./page/toolbar { Toolbar }
import ./page/tools
import ./page/trail_panel { FirstOakPanel, TrailPanel }
import ./picture/scene
import ./rules/hoard { Hoard }

// Nothing goes around the flock's methods, which prove where a jay stood and who was watching.
claim never uses Hoard.pick_up except [Flock.finish]
claim never uses Hoard.bury except [Flock.bury]
claim never uses Hoard.dig except [Flock.dig]
claim never uses Hoard.turn_out except [Flock.turn_out]

// Only a click, a tap or U digs up a mound, so time alone never does.
claim never uses Flock.turn_out except [grip.tap]

// Only the viewer's shears cut a hedge.
claim never uses Hedges.cut except [session.cut_hedge]

var screen: HTMLCanvasElement? = none
var has_gpu: Bool? = none

// A browser may take its GPU away, as after a long sleep, and then have none for a while. The world
// is all on the CPU, so it carries on from where it was.
task find_gpu {
  loop {
    @has_gpu = await gpu.start()
    if @has_gpu == true {
      await gpu.lost()
      @has_gpu = none
    }

    await sleep(2s)
  }
}

task play {
  run while @has_gpu == true and @screen is some(canvas)

  var last_frame = await Window.next_frame()
  loop {
    now = await Window.next_frame()
    graphics.resize_to_display(canvas)
    session.resize(vec2(F32(canvas.client_width), F32(canvas.client_height)), clear_part())
    session.advance((now - last_frame) / 1000.0)
    selected = session.selected.map(id => session.world.flock.jays[id])
    marks = session.chosen.marks(session.world)
    scene.draw(canvas, session.world, session.camera.visible(), selected, marks, tools.tool.crowns)
    last_frame = now
  }
}

// The cards and the panel are as tall as their words make them, so this is measured on each frame.
fn clear_part() -> Band {
  buttons = page.rect(".buttons") else panic("the buttons always show")
  top = if page.rect(".mind, .trail") is some(panel) { panel.y + panel.height } else { 0.0 }
  Band { top: F32(top), bottom: F32(buttons.y) }
}

view Page() {
  // A trackpad's pinch comes as the wheel with Ctrl, and would enlarge the page.
  <main
    class="light"
    class.pinching={hand.is_pinching}
    on.keydown={toolbar.press_key(event)}
    on.wheel={if event.ctrl { event.prevent_default() }}
  >
    <canvas
      role="img"
      aria-label="A meadow where jays hide acorns, spy on one another and plant oaks by accident."
      style.cursor={hand.cursor}
      on.mount={@screen = element}
      on.pointerdown={hand.press(event)}
      on.pointermove={hand.move(event)}
      on.pointerup={hand.lift(event)}
      on.pointercancel={hand.cancel(event)}
      on.wheel={hand.turn_wheel(event)}
    ></canvas>
    match session.chosen {
      :jay(id) => <MindPanel id={id}/>
      :acorn(trail) => <TrailPanel trail={trail}/>
      :first_oak(_) => <FirstOakPanel/>
      :nothing => {
        <Masthead/>
        <Gossip/>
      }
    }
    <Toolbar/>
    if @has_gpu == false {
      <p class="paper no-gpu" role="alert">"This page needs WebGPU."</p>
    }
  </main>
}
