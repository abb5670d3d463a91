// Draws the world, from the ground up.
import browser
import gpu
import graphics { Frame, Texture }
import shading { Camera2d, black, transparent }
import ../life/world { World }
import ./cover { Patch }
import ./figure { Figure }
import ./ground
import ./nuts
import ./trees
import ./weather { Weather }

pub fn draw(canvas: HTMLCanvasElement, world: World, camera: Camera2d) {
  var frame = Frame.new(canvas)
  weather = Weather(world.time(), world.date().phase)
  pixel_size = camera.size.y / F32(frame.height)
  overhead = draw_cover(edit frame, camera, cover.patches(world, weather))
  frame.render_to_screen(black, (edit pass) => {
    pass.camera = camera
    pass.fill(pixel => {
      ground.color_at(pixel.position_2d(), pixel_size, weather, pixel.sample(overhead, pixel.uv))
    })

    pass.draw_quads(
      gpu.Buffer.of(figures(world, weather)),
      :premultiplied,
      figure => figure.quad(),
      (pixel, figure) => figure.color_at(pixel.position_2d(), pixel_size, weather),
    )
  })
}

fn draw_cover(edit frame: Frame, camera: Camera2d, patches: [Patch]) -> Texture {
  frame.render_to_texture(640, 400, transparent, (edit pass) => {
    pass.camera = camera
    pass.draw_quads(
      gpu.Buffer.of(patches),
      :max,
      patch => patch.quad(),
      (pixel, patch) => patch.amounts_at(pixel.uv),
    )
  })
}

fn figures(world: World, weather: Weather) -> List<Figure> {
  var found = List<Figure>()
  for oak in world.wood.oaks { trees.add_oak(edit found, oak, weather) }
  nuts.add_acorns(edit found, world, weather)

  // The sort is stable, so the parts of each tree stay in order.
  found.sort_by(figure => figure.depth)
  found
}
