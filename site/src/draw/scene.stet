// Everything that's kept on the GPU, and the order in which it's drawn.
import browser
import gpu
import graphics as g
import shading
import ../world { World }
import ./buildings { Building }
import ./forest { Tree }
import ./ground
import ./lifts
import ./light { Light }
import ./pistes
import ./relief

pub type Scene { relief: g.Texture, built: Built }

// The parts that change only when the resort does.
data Built {
  revision: Int,
  runs: g.Texture,
  clearings: g.Texture,
  trees: gpu.Buffer<Tree>,
  buildings: gpu.Buffer<Building>,
}

pub fn Scene.new(world: World) -> Scene {
  baked = relief.bake()
  Scene { relief: baked, built: Built.of(world, baked) }
}

fn Built.of(world: World, relief_map: g.Texture) -> Built {
  houses = buildings.of(world.plan)
  clearings =
    pistes.map_clearings(world.plan, houses.map(house => house.at) + lifts.line_lots(world.plan))
  Built {
    revision: world.revision,
    runs: pistes.map_runs(world.plan),
    clearings,
    trees: forest.plant(relief_map, clearings),
    buildings: gpu.Buffer.of(houses),
  }
}

pub fn Scene.draw(edit self, canvas: HTMLCanvasElement, world: World, light: Light) {
  if @built.revision != world.revision { @built = Built.of(world, @relief) }

  var frame = g.Frame.new(canvas)
  sunshine = relief.sunshine(edit frame, @relief, light.to_sun)
  maps = ground.Maps { relief: @relief, sunshine, runs: @built.runs, clearings: @built.clearings }
  frame.render_to_screen(shading.black, (edit pass) => {
    pass.camera = light.camera
    ground.draw(edit pass, maps, light)
    forest.draw(edit pass, @built.trees, sunshine, light)
    buildings.draw(edit pass, @built.buildings, light)
    lifts.draw(edit pass, world, light)
  })
}
