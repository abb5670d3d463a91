// The button of a card, a name or a line of gossip. These come and go as the world moves on, and a
// browser's click is for whatever is there at the release. So this goes by the press instead.
import browser
import page { Rect }
import ./choice { Offer, Opened, offer_of }
import ./hand
import ./session

// A finger that just misses a button is counted as on it, and may slip a little. This is in pixels.
const finger_slack = 16.0

// The latest press of a pointer, until its click. One that's `held` gives what it has `reserved` if
// it's let go inside the `box`. It's `spent` once it has been let go or taken back.
type Press = over | elsewhere | held(box: Rect, reserved: Opened) | spent

var press = Press.over

spec fn reserved_by(press: Press) -> Offer? {
  if press is :held(_, reserved) { offer_of(reserved) } else { none }
}

pub view Chooser(offer: Offer, children: view(), ...button) {
  <button
    data-chooser
    on.pointerdown={hold(event, offer)}
    on.keydown={
      if event.key == " " {
        choose_now(offer)
        event.prevent_default()
      }
    }
    on.click={choose_now(offer)}
    ...
  >
    children()
  </button>
}

task listen {
  document.on_pointerdown(_ => @press = :elsewhere, capture: true)
  document.on_pointerup(event => release(event.client_x, event.client_y))
  document.on_click(stop_stray_click, capture: true)
}

fn choose_now(offer: Offer) {
  claim identical(session.world, old session.world)

  take_back()
  session.choose(offer.open(session.world) else return)
}

fn hold(event: PointerEvent, offer: Offer) {
  claim identical(session.world, old session.world) and session.chosen == old session.chosen
  claim if event.button == 0 {
    reserved_by(@press) == if offer.can_open(old session.world) { some(offer) } else { none }
  }

  if event.button != 0 { return }
  slack = if event.touch { finger_slack } else { 0.0 }
  box = Rect {
    x: event.client_x - event.x - slack,
    y: event.client_y - event.y - slack,
    width: event.width + slack * 2.0,
    height: event.height + slack * 2.0,
  }

  @press = if offer.open(session.world) is some(opened) { :held(box, opened) } else { :spent }
}

// Call this whenever the world has moved on, so that a reserved story misses no line.
pub fn keep_up() {
  claim reserved_by(@press) == reserved_by(old @press)

  if edit @press is :held(_, :acorn(trail)) { trail.keep_up(session.world) }
}

pub fn take_back() {
  if @press is :held(_, _) { @press = :spent }
}

fn release(x: F64, y: F64) {
  claim identical(session.world, old session.world)
  claim if old hand.is_pinching { session.chosen == old session.chosen }
  claim session.chosen == old session.chosen
    or (old @press is :held(_, reserved) and session.chosen == reserved)

  :held(box, reserved) = @press else return
  @press = :spent
  is_inside = box.x <= x <= box.x + box.width and box.y <= y <= box.y + box.height
  if is_inside and not hand.is_pinching { session.choose(reserved) }
}

// A press that has been dealt with clicks nothing in the panel that it opened, and one that began
// elsewhere doesn't click a card that has come since. Enter and screen readers click with no press.
fn stop_stray_click(event: browser.PointerEvent) {
  is_on_chooser = event.target?.as<Element>()?.closest("[data-chooser]") is not none
  is_stray = @press == :spent or (@press != :over and is_on_chooser)
  if is_stray and event.detail > 0 { event.stop_propagation() }
  @press = :over
}
