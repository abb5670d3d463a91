// The title, the date, the running totals and the latest gossip.
import ../life/chronicle { Event }
import ./chooser { Chooser }
import ./session
import ./wording

const gossip_lines = 3

pub view Masthead() {
  live date = session.world.date()
  live chronicle = session.world.flock.chronicle

  <header class="paper masthead">
    <h1>"Jays Who Saw Too Much"</h1>
    <p class="date">{wording.date(@date)}</p>
    <ul class="totals">
      <Total count={session.world.hoard.acorns.hiding_places().size} label="hidden"/>
      <Total count={@chronicle.thefts} label="stolen"/>
      <Total count={@chronicle.moves} label="moved"/>
      <Total count={session.world.hoard.acorns.sprouted} label="sprouted"/>
      <Total count={session.world.wood.oaks.count(oak => oak.is_alive())} label="oaks"/>
    </ul>
  </header>
}

view Total(count: Int, label: Str) {
  <li><b>{count.with_commas()}</b>" {label}"</li>
}

// Too much happens to read it all, so every few seconds this reports the latest thing of note.
pub view Gossip() {
  var told: List<Event> = []

  task listen {
    loop {
      await sleep(3s)
      latest = session.world.flock.chronicle.events.last_where(
        event => wording.gossip(event) is not none
      ) else continue
      if not @told.has(latest) { @told.insert(0, latest) }
      @told.truncate(gossip_lines)
    }
  }

  if not @told.is_empty() {
    <ul class="paper gossip" aria-label="Gossip">
      for news in @told key "{news.jay} {news.time}" {
        <li>
          <Chooser class="plain" offer={:jay(news.jay)}>{wording.gossip(news) else ""}</Chooser>
        </li>
      }
    </ul>
  }
}
