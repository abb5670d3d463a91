// All of the oaks.
import shading { vec2 }
import ./oak { Oak }

pub type Wood { pub readonly oaks: List<Oak> }

pub fn Wood.new() -> Wood {
  Wood {
    oaks: [
      Oak { id: 0, root: vec2(88, 38), growth: 1.4 },
      Oak { id: 1, root: vec2(30, 31), growth: 1.1 },
      Oak { id: 2, root: vec2(146, 24), growth: 1.1 },
      Oak { id: 3, root: vec2(54, 68), growth: 0.9 },
    ],
  }
}

pub fn Wood.step(edit self, seconds: F32) {
  for edit oak in @oaks { oak.sway(seconds) }
}
