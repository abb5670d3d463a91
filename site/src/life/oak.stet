// One oak: its shape, and how it sways.
import shading { Vec2, clamp, direction, random, sqrt, vec2 }

pub const bough_count = 21

// Turning by this much each time spreads the boughs evenly through the crown.
const golden_angle: F32 = 2.39996

// `growth` is 0 for a sprout and 1 for a grown tree, and a little more for an old one. `lean` is
// how far the crown is pushed to the right, as a share of its height. An acorn comes loose each
// time that `strain` reaches 1.
pub data Oak {
  id: Int,
  root: Vec2,
  growth: F32 = 0,
  lean: F32 = 0,
  lean_speed: F32 = 0,
  strain: F32 = 0,
}

// A random number from 0 to 1, which is always the same for this oak and this `salt`.
pub fn Oak.luck(self, salt: Int) -> F32 { random(@id * 1000 + salt) }

pub fn Oak.radius(self) -> F32 { @growth * (10.5 + @luck(0) * 2) }

// The crown's middle, as a place in the picture, where whatever is higher has a smaller y.
pub fn Oak.crown(self) -> Vec2 { @in_picture(vec2(0, -1.2)) }

// The end of a bough, as a place in the picture. Lower numbers are nearer to the crown's middle.
pub fn Oak.bough(self, number: Int) -> Vec2 {
  reach = sqrt((F32(number) + 0.5) / F32(bough_count)) * (0.78 + @luck(number + 10) * 0.24)
  outward = direction(F32(number) * golden_angle + @luck(1) * 6)
  @in_picture(vec2(0, -1.2) + outward * vec2(1.1, if outward.y > 0 { 0.4 } else { 0.75 }) * reach)
}

// `offset` is measured from the root, in radii.
fn Oak.in_picture(self, offset: Vec2) -> Vec2 {
  @root + vec2(offset.x - offset.y * @lean, offset.y) * @radius()
}

// Whether the crown or the trunk is at this place in the picture.
pub fn Oak.covers(self, at: Vec2) -> Bool {
  is_on_crown = ((at - @crown()) / vec2(1.35, 1)).length() < @radius()
  is_on_crown or ((at.x - @root.x).abs() < @radius() * 0.25 and @crown().y < at.y < @root.y + 1)
}

pub fn Oak.push(edit self, force: F32) { @lean_speed = clamp(@lean_speed + force * 2, -2.2, 2.2) }

// The trunk is a spring, which soon comes to rest. Returns whether an acorn has come loose.
pub fn Oak.sway(edit self, seconds: F32) -> Bool {
  @lean_speed -= (@lean * 150 + @lean_speed * 4) * seconds
  @lean = clamp(@lean + @lean_speed * seconds, -0.25, 0.25)
  @strain += @lean_speed.abs() * seconds * 17
  if @strain < 1 { return false }
  @strain -= 1
  true
}
