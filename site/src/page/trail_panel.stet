// The followed acorn in words: where it is, who remembers it, and its story.
import browser
import icons { Icon }
import ../life/characters { names }
import ../life/trail { Trail }
import ../rules/acorns { JayId }
import ./chooser { Chooser }
import ./name_tags
import ./session
import ./wording

pub view TrailPanel(trail: Trail) {
  live right = trail.believers(session.world, are_right: true)
  live mistaken = trail.believers(session.world, are_right: false)

  for tag in name_tags.place(trail, session.world, session.camera) {
    at = tag.at.to_f64()
    <span class="name-tag" aria-hidden="true" style.left="{at.x}px" style.top="{at.y}px">
      {names[tag.jay]}
    </span>
  }

  <Panel title={wording.whereabouts(trail.whereabouts(session.world))}>
    <div class="believers">
      <Believers title="Right" jays={@right}/>
      <Believers title="Mistaken" jays={@mistaken}/>
      if @right.is_empty() and @mistaken.is_empty() { <p>"No jay remembers it."</p> }
    </div>
    <Story key={trail.acorn} trail={trail}/>
  </Panel>
}

// A browser rounds a box's heights to whole pixels, but not how far it's scrolled, so the true end
// can be a pixel either side of where they put it. A scroll that's this close counts as at the end.
const rounding_slack = 2.0

// Scrolling this much too far is sure to reach the true end, where the browser stops it.
const overshoot = 1.0

// The `follow` attribute won't do here, as it takes the scroll that a turned phone causes for the
// viewer's. So a scroll counts as theirs only if nothing has changed size.
view Story(trail: Trail) {
  var is_at_end = true
  var last_sizes = (0, 0, 0)

  fn stay_at_end(box: Element) {
    sizes = (box.client_width, box.client_height, box.scroll_height)
    end = F64(box.scroll_height - box.client_height)
    if sizes == @last_sizes {
      @is_at_end = box.scroll_top > end - rounding_slack
    } else if @is_at_end {
      box.scroll_top = end + overshoot
    }

    @last_sizes = sizes
  }

  fn watch(box: Element) {
    observer = ResizeObserver(_ => stay_at_end(box))
    observer.observe(box)
    observer.observe(box.first_element_child else panic("the lines are in a box of their own"))
    box.on_scroll(_ => stay_at_end(box))
  }

  // While this has the focus, the arrows scroll it and leave the key pointer alone.
  <div
    class="story"
    role="region"
    aria-label="Its story"
    tabindex="0"
    on.mount={watch(element)}
    on.keydown.up={event.stop_propagation()}
    on.keydown.down={event.stop_propagation()}
  >
    <div>
      for chapter in wording.chapters(trail.story) key chapter.heading {
        <h3>{chapter.heading}</h3>
        <ol>
          for index, line in chapter.lines key index { <li>{line}</li> }
        </ol>
      }
    </div>
  </div>
}

pub view FirstOakPanel() { <Panel title={wording.first_oak}></Panel> }

view Panel(title: Str, children: view()) {
  <section class="paper trail" aria-label="What you're following">
    <header>
      <h2>{title}</h2>
      <button class="ghost icon small" aria-label="Stop following" on.click={session.leave()}>
        <Icon name={icons.x}/>
      </button>
    </header>
    children()
  </section>
}

view Believers(title: Str, jays: [JayId]) {
  if not jays.is_empty() {
    <div role="group" aria-label={title}>
      <h3>{title}</h3>
      for jay in jays {
        <Chooser class="plain" offer={:jay(jay)}>{names[jay]}</Chooser>
      }
    </div>
  }
}
