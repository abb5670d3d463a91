// Draws the world, from the ground up.
import browser
import graphics
import shading { Camera2d, black }
import ../life/world { World }
import ./ground
import ./weather { Weather }

pub fn draw(canvas: HTMLCanvasElement, world: World, camera: Camera2d) {
  frame = graphics.Frame.new(canvas)
  weather = Weather(world.time(), world.date().phase)
  pixel_size = camera.size.y / F32(frame.height)
  frame.render_to_screen(black, (edit pass) => {
    pass.camera = camera
    pass.fill(pixel => ground.color_at(pixel.position_2d(), pixel_size, weather))
  })
}
