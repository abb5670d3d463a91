// The button of a card, a name or a line of gossip. These come and go as the world moves on, and a
// browser's click is for whatever is there at the release. So this goes by the press instead.
import browser
import page { Rect }
import ./choice { Offer }
import ./hand
import ./session

// A finger that just misses a button is counted as on it, and may slip a little. This is in pixels.
const finger_slack = 16.0

// The latest press of a pointer, until its click. `held` has where it has to be let go.
type Press = over | elsewhere | held(Rect) | spent

var press = Press.over

pub view Chooser(offer: Offer, children: view(), ...button) {
  <button
    data-chooser
    on.pointerdown={hold(event, offer)}
    on.keydown={
      if event.key == " " {
        choose_now(offer)
        event.prevent_default()
      }
    }
    on.click={choose_now(offer)}
    ...
  >
    children()
  </button>
}

task listen {
  document.on_pointerdown(_ => @press = :elsewhere, capture: true)
  document.on_pointerup(event => release(event.client_x, event.client_y))
  document.on_click(stop_stray_click, capture: true)
}

fn choose_now(offer: Offer) {
  session.reserve(offer)
  session.choose_reserved()
}

fn hold(event: PointerEvent, offer: Offer) {
  if event.button != 0 { return }
  slack = if event.touch { finger_slack } else { 0.0 }
  @press = :held(Rect {
    x: event.client_x - event.x - slack,
    y: event.client_y - event.y - slack,
    width: event.width + slack * 2.0,
    height: event.height + slack * 2.0,
  })

  session.reserve(offer)
}

fn release(x: F64, y: F64) {
  claim identical(session.world, old session.world)
  claim if old hand.is_pinching { session.chosen == old session.chosen }

  :held(box) = @press else return
  @press = :spent
  is_inside = box.x <= x <= box.x + box.width and box.y <= y <= box.y + box.height
  if is_inside and not hand.is_pinching { session.choose_reserved() }
}

// A press that has been dealt with clicks nothing in the panel that it opened, and one that began
// elsewhere doesn't click a card that has come since. Enter and screen readers click with no press.
fn stop_stray_click(event: browser.PointerEvent) {
  is_on_chooser = event.target?.as<Element>()?.closest("[data-chooser]") is not none
  is_stray = @press == :spent or (@press != :over and is_on_chooser)
  if is_stray and event.detail > 0 { event.stop_propagation() }
  @press = :over
}
