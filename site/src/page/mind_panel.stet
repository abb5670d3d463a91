// The selected jay's beliefs in words, with a card for each place in its memory.
import icons { Icon }
import ../life/characters { names }
import ../life/insight { Insight, insights }
import ../rules/acorns { JayId }
import ../rules/mind { capacity }
import ./chooser { Chooser }
import ./pin_numbers
import ./session
import ./wording

pub view MindPanel(id: JayId) {
  live jay = session.world.flock.jays[id]
  live known = insights(session.world, id)
  live places =
    pin_numbers.place(@known.map(insight => insight.believed_at()), @jay.body(), session.camera)

  for index, insight in @known key index {
    at = @places[index].to_f64()
    <span
      class="pin-number {insight.kind.name}"
      aria-hidden="true"
      style.left="{at.x}px"
      style.top="{at.y}px"
    >
      {index + 1}
    </span>
  }

  <section class="paper mind" aria-label="What {names[id]} believes">
    <header>
      <h2>{names[id]} <small>", {@jay.temper().title}"</small></h2>
      <p class="doing">{wording.doing(@jay.plan.errand)}</p>
      <button class="ghost icon small" aria-label="Leave this jay" on.click={session.leave()}>
        <Icon name={icons.x}/>
      </button>
    </header>
    <ol>
      for index in 0..capacity {
        if @known.get(index) is some(insight) {
          <Memory number={index + 1} insight={insight}/>
        } else {
          <li class="unused">"Room for one more"</li>
        }
      }
    </ol>
  </section>
}

view Memory(number: Int, insight: Insight) {
  <li>
    <Chooser class="plain memory {insight.kind.name}" offer={:acorn(insight.belief.acorn)}>
      <b>{number}</b>
      <q>{wording.belief(insight)}</q>
      <small class.mistaken={not insight.is_right}>{wording.truth(insight)}</small>
      <progress
        aria-label="How well it's remembered"
        max={insight.belief.until - insight.belief.since}
        value={insight.belief.until - session.world.hoard.now}
      ></progress>
    </Chooser>
  </li>
}
