// The bushes of a hedge. They're evergreen, with blossom in the spring and berries later on.
import shading { Quad, Rgba, Vec2, direction, noise, random, srgb, vec2, white }
import ../life/hedges { Bush }
import ./figure { Figure }
import ./paint { Paint, circle, oval, vary }
import ./trees { Foliage }
import ./weather { Weather }

const dark_holly = srgb(0x256647)
const light_holly = srgb(0x458f52)
const berry = srgb(0xe8382f)

// The berries, blossom and snow that lie on a bush.
pub data Trimming { center: Vec2, radius: F32, luck: F32 }

pub fn add_bush(edit figures: List<Figure>, bush: Bush) {
  luck = random((bush.at.x * 91 + bush.at.y * 577).to_int_clamped())
  radius = bush.radius() * (1.05 + luck * 0.2)
  base = Foliage {
    center: bush.at - vec2(0, radius * 0.5),
    radius,
    color: dark_holly,
    luck,
    fullness: 1,
  }

  top = Foliage {
    center: bush.at - vec2(luck - 0.5, 1.3) * radius * vec2(0.5, 1),
    radius: radius * 0.85,
    color: dark_holly.mix(light_holly, 0.5 + luck * 0.5),
    luck: vary(luck, 7),
    fullness: 1,
  }

  trimming = Trimming { center: top.center, radius: top.radius, luck }
  figures.push(Figure { depth: bush.at.y, shape: :foliage(base) })
  figures.push(Figure { depth: bush.at.y, shape: :foliage(top) })
  figures.push(Figure { depth: bush.at.y, shape: :trimming(trimming) })
}

pub fn Trimming.quad(self) -> Quad { Quad.square(@center, @radius * 1.3) }

pub fn Trimming.color_at(self, at: Vec2, pixel: F32, weather: Weather) -> Rgba {
  local = (at - @center) / @radius
  var paint = Paint { pixel: pixel / @radius }
  for number in 0..4 {
    place = direction(F32(number) * 2.4 + @luck * 30) * (0.3 + F32(number) * 0.17) + vec2(0, 0.25)
    paint.coat(circle(local, place, 0.1), berry.mix(white, weather.bloom))
  }

  cap = oval(local, vec2(0, -0.6), vec2(0.8, 0.4)) + (noise(at * 1.6) - 0.5) * 0.3
  paint.coat(cap + (1 - weather.snow) * 0.4, white * (0.75 - local.y * 0.25), weather.snow)
  paint.color
}
