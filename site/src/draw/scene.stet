// Everything that's kept on the GPU, and the order in which it's drawn.
import browser
import gpu
import graphics as g
import shading
import ./forest { Tree }
import ./ground
import ./light { Light }
import ./relief

pub type Scene { relief: g.Texture, trees: gpu.Buffer<Tree> }

pub fn Scene.new() -> Scene {
  baked = relief.bake()
  Scene { relief: baked, trees: forest.plant(baked) }
}

pub fn Scene.draw(self, canvas: HTMLCanvasElement, light: Light) {
  var frame = g.Frame.new(canvas)
  sunshine = relief.sunshine(edit frame, @relief, light.to_sun)
  frame.render_to_screen(shading.black, (edit pass) => {
    pass.camera = light.camera
    ground.draw(edit pass, @relief, sunshine, light)
    forest.draw(edit pass, @trees, sunshine, light)
  })
}
