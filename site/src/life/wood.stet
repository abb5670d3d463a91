// All of the oaks.
import shading { Vec2, vec2 }
import ./oak { Oak, Origin }

// An old oak lives on until there are more than this many that bear acorns.
const fewest_fruitful = 4

pub const rustle_seconds: F32 = 3.2

// A few leaves on their way down from a shaken oak.
pub data Rustle { oak: Oak, number: Int, age: F32 = 0 }

pub type Wood {
  pub readonly oaks: List<Oak>,
  pub readonly rustles: List<Rustle> = [],
  next_id: Int,
}

pub fn Wood.new() -> Wood {
  Wood {
    oaks: [
      Oak { id: 0, root: vec2(88, 38), growth: 1.4 },
      Oak { id: 1, root: vec2(30, 31), growth: 1.1 },
      Oak { id: 2, root: vec2(146, 24), growth: 1.1 },
      Oak { id: 3, root: vec2(54, 68), growth: 0.9 },
    ],
    next_id: 4,
  }
}

pub fn Wood.find(self, id: Int) -> Oak? { @oaks.first_where(oak => oak.id == id) }

// The id of the foremost oak at this place in the picture.
pub fn Wood.oak_under(self, at: Vec2) -> Int? {
  @oaks.filter(oak => oak.covers(at)).max_by(oak => oak.root.y)?.id
}

pub fn Wood.push(edit self, id: Int, force: F32) {
  for edit oak in @oaks {
    if oak.id == id { oak.push(force) }
  }
}

// Returns the oaks that have shaken an acorn loose.
pub fn Wood.sway(edit self, seconds: F32) -> List<Oak> {
  var shaken = List<Oak>()
  for edit oak in @oaks {
    if oak.sway(seconds) { shaken.push(oak) }
  }

  for edit rustle in @rustles { rustle.age += seconds }
  @rustles.retain(rustle => rustle.age < rustle_seconds)
  for oak in shaken {
    @rustles.push(Rustle { oak, number: (@rustles.last()?.number else oak.id) + 1 })
  }

  shaken
}

pub fn Wood.fruitful(self) -> List<Oak> { @oaks.filter(oak => oak.is_fruitful()) }

pub fn Wood.plant(edit self, root: Vec2, origin: Origin? = none) {
  @oaks.push(Oak { id: @next_id, root, origin })
  @next_id += 1
}

pub fn Wood.grow(edit self, seconds: F32, vigor: F32) {
  for edit oak in @oaks {
    if oak.is_alive() { oak.grow(seconds, vigor) } else { oak.wither(seconds) }
  }
}

// An oak begins to die when it's overshadowed or old, which leaves a gap for the next generation.
pub fn Wood.thin(edit self) {
  for index in 0..@oaks.size {
    oak = @oaks[index]
    is_spent = oak.is_old() and @fruitful().size > fewest_fruitful
    if oak.is_alive() and (is_spent or @oaks.any(other => other.shades(oak))) {
      @oaks[index].wither(0.01)
    }
  }
}

pub fn Wood.remove(edit self, id: Int) { @oaks.retain(oak => oak.id != id) }
