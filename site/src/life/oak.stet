// One oak: its shape, how it sways, and how it grows old.
import shading { Vec2, clamp, direction, mix, random, smoothstep, sqrt, vec2 }
import ../rules/acorns { AcornId, JayId }
import ./calendar { year_seconds }

pub const bough_count = 21
pub const form_count = 16

// By this growth an oak has all of its boughs, and can bear acorns.
pub const fruiting_growth: F32 = 0.55
const seedling_growth: F32 = 0.17
const greatest_growth: F32 = 1.4
const crown_offset = vec2(0, -1.2)

// Turning by this much each time spreads the boughs evenly through the crown.
const golden_angle: F32 = 2.39996

// The acorn that an oak grew from, and the jay that last hid it.
pub data Origin { acorn: AcornId, planter: JayId }

pub data Oak {
  id: Int,
  root: Vec2,
  origin: Origin? = none,  // The first oaks have none.
  growth: F32 = 0.01,      // This is 1 for a grown tree, and a little more for an old one.
  age: F32 = 0,
  decay: F32 = 0,  // This runs up to 1 once the tree has begun to die.
  lean: F32 = 0,   // How far the crown is pushed to the right, as a share of its height.
  lean_speed: F32 = 0,
  strain: F32 = 0,  // An acorn comes loose each time that this reaches 1.
}

// ## Shape

// The end of a bough, measured from the root in radii. Lower numbers are nearer to the middle.
pub fn bough_offset(form: Int, number: Int) -> Vec2 {
  reach = sqrt((F32(number) + 0.5) / F32(bough_count)) * (0.78 + random(form * 50 + number) * 0.24)
  outward = direction(F32(number) * golden_angle + F32(form))
  crown_offset + outward * vec2(1.1, if outward.y > 0 { 0.4 } else { 0.75 }) * reach
}

// A random number from 0 to 1, which is always the same for this oak and this `salt`.
pub fn Oak.luck(self, salt: Int) -> F32 { random(@id * 1000 + salt) }

pub fn Oak.form(self) -> Int { @id % form_count }

pub fn Oak.radius(self) -> F32 { @growth * (10 + @luck(0) * 2) }

// Turns an offset in radii into a place in the picture, where whatever is higher has a smaller y.
pub fn Oak.in_picture(self, offset: Vec2) -> Vec2 {
  @root + vec2(offset.x - offset.y * @lean, offset.y) * @radius()
}

pub fn Oak.crown(self) -> Vec2 { @in_picture(crown_offset) }

pub fn Oak.bough(self, number: Int) -> Vec2 { @in_picture(bough_offset(@form(), number)) }

// Whether the crown or the trunk is at this place in the picture.
pub fn Oak.covers(self, at: Vec2) -> Bool {
  is_on_crown = ((at - @crown()) / vec2(1.35, 1)).length() < @radius()
  is_on_crown or ((at.x - @root.x).abs() < @radius() * 0.25 and @crown().y < at.y < @root.y + 1)
}

// ## Swaying

pub fn Oak.push(edit self, force: F32) { @lean_speed = clamp(@lean_speed + force * 2, -2.2, 2.2) }

// The trunk is a spring, which soon comes to rest. Returns whether an acorn has come loose.
pub fn Oak.sway(edit self, seconds: F32) -> Bool {
  @lean_speed -= (@lean * 150 + @lean_speed * 4) * seconds
  @lean = clamp(@lean + @lean_speed * seconds, -0.25, 0.25)
  @strain += @lean_speed.abs() * seconds * 17
  if @strain < 1 { return false }
  @strain -= 1
  true
}

// ## Living and dying

pub fn Oak.is_alive(self) -> Bool { @decay == 0 }

pub fn Oak.has_faded(self) -> Bool { @decay >= 1 }

pub fn Oak.is_fruitful(self) -> Bool { @is_alive() and @growth >= fruiting_growth }

pub fn Oak.is_old(self) -> Bool { @age > F32(year_seconds) * (5 + @luck(4) * 5) }

// A new seedling lives on its acorn, and doesn't need light yet.
pub fn Oak.shades(self, other: Oak) -> Bool {
  is_close = (other.root - @root).length() < (@radius() + other.radius()) * 0.9
  is_close and @is_alive() and @growth > other.growth > seedling_growth * 1.25
}

// `vigor` is the season's, from 0 to 1.
pub fn Oak.grow(edit self, seconds: F32, vigor: F32) {
  rate = if @growth < seedling_growth {
    0.1
  } else {
    vigor * mix(0.007, 0.0008, smoothstep(0.6, 1, @growth))
  }

  @growth = min(@growth + rate * (0.8 + @luck(5) * 0.4) * seconds, greatest_growth)
  @age += seconds
}

pub fn Oak.wither(edit self, seconds: F32) {
  @decay = min(@decay + seconds / (4 + @growth * 24), 1)
}
