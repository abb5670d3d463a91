// Draws the world, from the ground up.
import browser
import gpu
import graphics { Frame, RenderPass, Texture }
import shading { Camera2d, black, transparent }
import ../life/jay { Jay }
import ../life/world { World }
import ./birds { Bird }
import ./bubbles { Bubble }
import ./bushes
import ./cover { Patch }
import ./figure { Figure }
import ./ground
import ./marks { Mark }
import ./minds_eye
import ./motes
import ./nuts
import ./threads
import ./trees { Crowns }
import ./weather { Weather }

pub fn draw(
  canvas: HTMLCanvasElement,
  world: World,
  camera: Camera2d,
  selected: Jay?,
  followed: [Mark],
  crowns: Crowns,
) {
  var frame = Frame.new(canvas)
  weather = Weather.of(world)
  pixel_size = camera.size.y / F32(frame.height)
  overhead = draw_cover(edit frame, camera, cover.patches(world, weather))
  frame.render_to_screen(black, (edit pass) => {
    pass.camera = camera
    pass.fill(pixel => {
      ground.color_at(pixel.position_2d(), pixel_size, weather, pixel.sample(overhead, pixel.uv))
    })

    pass.draw_quads(
      gpu.Buffer.of(figures(world, weather, crowns)),
      :premultiplied,
      figure => figure.quad(),
      (pixel, figure) => figure.color_at(pixel.position_2d(), pixel_size, weather),
    )
    draw_motes(edit pass, world, weather, pixel_size)
    threads.draw(edit pass, threads.glances(world), weather.time, pixel_size)
    if selected is some(jay) {
      minds_eye.draw_veil(edit pass, jay, world)
      minds_eye.draw_beliefs(edit pass, jay, world, weather.time, pixel_size)
    }

    if not followed.is_empty() { marks.draw(edit pass, followed, pixel_size) }
    draw_hidden_jays(edit pass, world, weather, pixel_size)
    draw_bubbles(edit pass, world, pixel_size)
  })
}

fn draw_cover(edit frame: Frame, camera: Camera2d, patches: [Patch]) -> Texture {
  frame.render_to_texture(640, 400, transparent, (edit pass) => {
    pass.camera = camera
    pass.draw_quads(
      gpu.Buffer.of(patches),
      :max,
      patch => patch.quad(),
      (pixel, patch) => patch.amounts_at(pixel.uv),
    )
  })
}

// Drawing the jays again, faintly, lets them show through whatever is in front of them.
fn draw_hidden_jays(edit pass: RenderPass, world: World, weather: Weather, pixel_size: F32) {
  pass.draw_quads(
    gpu.Buffer.of(
      world.flock.jays.sorted_by(jay => jay.at.y).map(jay => Bird.of(jay, world, weather))
    ),
    :premultiplied,
    bird => bird.quad(),
    (pixel, bird) => bird.color_at(pixel.position_2d(), pixel_size) * 0.8,
  )
}

fn draw_motes(edit pass: RenderPass, world: World, weather: Weather, pixel_size: F32) {
  pass.draw_quads(
    gpu.Buffer.of(motes.in_the_air(world, weather, pass.camera.top_left.y)),
    :premultiplied,
    mote => mote.quad(),
    (pixel, mote) => mote.color_at(pixel.position_2d(), pixel_size),
  )
}

fn draw_bubbles(edit pass: RenderPass, world: World, pixel_size: F32) {
  pass.draw_quads(
    gpu.Buffer.of(world.flock.jays.filter_map(Bubble.of)),
    :premultiplied,
    bubble => bubble.quad(),
    (pixel, bubble) => bubble.color_at(pixel.position_2d(), pixel_size),
  )
}

fn figures(world: World, weather: Weather, crowns: Crowns) -> List<Figure> {
  var found = List<Figure>()
  for oak in world.wood.oaks { trees.add_oak(edit found, oak, weather, crowns) }
  for bush in world.hedges.bushes { bushes.add_bush(edit found, bush) }
  nuts.add_holes(edit found, world)
  nuts.add_acorns(edit found, world, weather, crowns)
  for jay in world.flock.jays {
    found.push(Figure { depth: jay.at.y, shape: :bird(Bird.of(jay, world, weather)) })
  }

  // The sort is stable, so the parts of each tree stay in order.
  found.sort_by(figure => figure.depth)
  found
}
