// The things that stand on the ground or fly over it. They're drawn together, from far to near.
import shading { Quad, Rgba, Vec2, vec2 }
import ./birds { Bird }
import ./bushes { Trimming }
import ./nuts { Mound, Nut }
import ./trees { Foliage, Limb }
import ./weather { Weather }

pub type Shape =
  | limb(Limb)
  | foliage(Foliage)
  | trimming(Trimming)
  | nut(Nut)
  | mound(Mound)
  | bird(Bird)

// `depth` is the y of the ground beneath it.
pub data Figure { depth: F32, shape: Shape, opacity: F32 = 1 }

pub fn Figure.quad(self) -> Quad {
  match @shape {
    :limb(limb) => limb.quad()
    :foliage(foliage) => foliage.quad()
    :trimming(trimming) => trimming.quad()
    :nut(nut) => nut.quad()
    :mound(mound) => mound.quad()
    :bird(bird) => bird.quad()
  }
}

pub fn Figure.color_at(self, at: Vec2, pixel: F32, weather: Weather) -> Rgba? {
  color = match @shape {
    :limb(limb) => limb.color_at(at, pixel, weather)
    :foliage(foliage) => foliage.color_at(at, pixel, weather)
    :trimming(trimming) => trimming.color_at(at, pixel, weather)
    :nut(nut) => nut.color_at(at, pixel)
    :mound(mound) => mound.color_at(at, pixel, weather)
    :bird(bird) => bird.color_at(at, pixel)
  }

  if color.a > 0 {
    color * weather.light(vec2(at.x, @depth)).opaque() * @opacity
  } else {
    none
  }
}
