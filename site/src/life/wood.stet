// All of the oaks.
import shading { Vec2, vec2 }
import ./oak { Oak }

pub type Wood { pub readonly oaks: List<Oak> }

pub fn Wood.new() -> Wood {
  Wood {
    oaks: [
      Oak { id: 0, root: vec2(88, 38), growth: 1.4 },
      Oak { id: 1, root: vec2(30, 31), growth: 1.1 },
      Oak { id: 2, root: vec2(146, 24), growth: 1.1 },
      Oak { id: 3, root: vec2(54, 68), growth: 0.9 },
    ],
  }
}

pub fn Wood.find(self, id: Int) -> Oak? { @oaks.first_where(oak => oak.id == id) }

// The id of the foremost oak at this place in the picture.
pub fn Wood.oak_under(self, at: Vec2) -> Int? {
  @oaks.filter(oak => oak.covers(at)).max_by(oak => oak.root.y)?.id
}

pub fn Wood.push(edit self, id: Int, force: F32) {
  for edit oak in @oaks {
    if oak.id == id { oak.push(force) }
  }
}

// Returns the oaks that have shaken an acorn loose.
pub fn Wood.sway(edit self, seconds: F32) -> List<Oak> {
  var shaken = List<Oak>()
  for edit oak in @oaks {
    if oak.sway(seconds) { shaken.push(oak) }
  }

  shaken
}
