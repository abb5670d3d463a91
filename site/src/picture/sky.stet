// The sky and the far hills, which lie above the meadow's top edge.
import shading { Rgb, Vec2, exp, noise, smoothstep, srgb, vec2 }
import ./paint { Paint, circle }
import ./weather { Weather }

const zenith = srgb(0x7fb9d6)
const winter_zenith = srgb(0x93a3c8)
const summer_haze = srgb(0xe4f1dd)
const autumn_haze = srgb(0xffe2ae)
const winter_haze = srgb(0xf5dfe0)
const sunshine = srgb(0xfffbea)
const green_hills = srgb(0x3f7d6a)
const heather_hills = srgb(0x4f6a8c)
const snowy_hills = srgb(0x8496bd)
const sun_at = vec2(66, -21)

pub fn haze(weather: Weather) -> Rgb {
  summer_haze.mix(autumn_haze, weather.gold).mix(winter_haze, weather.snow)
}

pub fn color_at(at: Vec2, pixel: F32, weather: Weather) -> Rgb {
  air = haze(weather).mix(zenith.mix(winter_zenith, weather.snow), smoothstep(-11, -34, at.y))
  var paint = Paint {
    pixel,
    color: air.mix(sunshine, exp((at - sun_at).length() * -0.09)).opaque(),
  }

  paint.coat(circle(at, sun_at, 3), sunshine)

  drift = vec2(at.x * 0.035 - weather.time * 0.012, at.y * 0.22)
  paint.coat((0.62 - noise(drift) * 0.8 - noise(drift * 3.3) * 0.2) * 3, sunshine, 0.45)

  hills = green_hills.mix(heather_hills, weather.gold).mix(snowy_hills, weather.snow)
  for ridge in 0..3 {
    nearness = F32(ridge)
    treetops = noise(vec2(at.x * 0.7, nearness * 5)) * 0.45 * nearness
    top = nearness * 3.6 - 12 - noise(vec2(at.x * 0.028, nearness * 7)) * (9 - nearness * 2)
    mist = 0.42 - nearness * 0.19 + smoothstep(0, 9, at.y - top) * 0.22
    paint.coat(top - treetops - at.y, hills.mix(haze(weather), mist))
  }

  paint.color.rgb()
}
