// The followed acorn in words: where it is, who remembers it, and its story.
import icons { Icon }
import ../life/characters { names }
import ../life/trail { Trail }
import ../rules/acorns { JayId }
import ./chooser { Chooser }
import ./name_tags
import ./session
import ./wording

pub view TrailPanel(trail: Trail) {
  live right = trail.believers(session.world, are_right: true)
  live mistaken = trail.believers(session.world, are_right: false)

  for tag in name_tags.place(trail, session.world, session.camera) {
    at = tag.at.to_f64()
    <span class="name-tag" aria-hidden="true" style.left="{at.x}px" style.top="{at.y}px">
      {names[tag.jay]}
    </span>
  }

  <Panel title={wording.whereabouts(trail.whereabouts(session.world))}>
    <div class="believers">
      <Believers title="Right" jays={@right}/>
      <Believers title="Mistaken" jays={@mistaken}/>
      if @right.is_empty() and @mistaken.is_empty() { <p>"No jay remembers it."</p> }
    </div>
    // While this has the focus, the arrows scroll it and leave the keyboard's ring alone.
    <div
      class="story"
      role="region"
      aria-label="Its story"
      tabindex="0"
      follow={trail.acorn}
      on.keydown.up={event.stop_propagation()}
      on.keydown.down={event.stop_propagation()}
    >
      for chapter in wording.chapters(trail.story) key chapter.heading {
        <h3>{chapter.heading}</h3>
        <ol>
          for index, line in chapter.lines key index { <li>{line}</li> }
        </ol>
      }
    </div>
  </Panel>
}

pub view Panel(title: Str, children: view()) {
  <section class="paper trail" aria-label="What you're following">
    <header>
      <h2>{title}</h2>
      <button class="ghost icon small" aria-label="Stop following" on.click={session.leave()}>
        <Icon name={icons.x}/>
      </button>
    </header>
    children()
  </section>
}

view Believers(title: Str, jays: [JayId]) {
  if not jays.is_empty() {
    <div role="group" aria-label={title}>
      <h3>{title}</h3>
      for jay in jays {
        <Chooser class="plain" offer={:jay(jay)}>{names[jay]}</Chooser>
      }
    </div>
  }
}
