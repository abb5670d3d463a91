// How the time of year looks. Everything is painted by the same Weather, so that it all agrees.
import shading { Rgb, Vec2, noise, rgb, smoothstep, vec2 }
import ../life/world { World }

// All but `time` run from 0 to 1. `gold` is how far the leaves have turned.
pub data Weather { time: F32, gold: F32, leaves: F32, snow: F32, bloom: F32 }

pub fn Weather.of(world: World) -> Weather { Weather(world.time(), world.date().phase) }

// `phase` is a calendar Date's.
pub fn Weather.new(time: F64, phase: F32) -> Weather {
  Weather {
    // An F32 would make motion jerky after some hours, so the shaders' clock starts over.
    time: F32(time % 3000.0),
    gold: smoothstep(2.0, 1.6, phase) * (0.75 + 0.25 * smoothstep(0, 0.7, phase))
      + smoothstep(3.6, 4.0, phase) * 0.75,
    leaves: smoothstep(1.15, 0.8, phase) + smoothstep(2.0, 2.45, phase),
    snow: smoothstep(1.0, 1.35, phase) * smoothstep(2.1, 1.8, phase),
    bloom: smoothstep(1.95, 2.35, phase) * smoothstep(3.8, 3.0, phase),
  }
}

// How far the wind bends things to the right here, from about -1 to 1.
pub fn Weather.wind(self, at: Vec2) -> F32 {
  noise(vec2(at.x * 0.04 - @time * 0.55, at.y * 0.05 + @time * 0.1)) * 2 - 0.9
}

// The color of the daylight here, as the shadows of clouds drift by.
pub fn Weather.light(self, at: Vec2) -> Rgb {
  sun = rgb(1.04, 1.03, 0.95).mix(rgb(1.12, 1.02, 0.88), @gold).mix(rgb(1.0, 1.0, 1.02), @snow)
  cloud = smoothstep(0.5, 0.8, noise(vec2(at.x * 0.016 - @time * 0.02, at.y * 0.035 + 3)))
  sun.mix(rgb(0.76, 0.82, 0.93), cloud * 0.85)
}
