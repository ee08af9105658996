// Everything that's kept on the GPU, and the order in which it's drawn.
import browser
import gpu
import graphics as g
import shading { Vec2 }
import ../world { World }
import ./buildings { Building }
import ./figures { Atlas, Figure }
import ./forest { Tree }
import ./ground
import ./lifts
import ./light { Light }
import ./marks { Mark }
import ./night
import ./patrol
import ./pistes
import ./relief
import ./skiers
import ./tracks { Tracks }

pub type Scene { relief: g.Texture, built: Built, cast: Cast, tracks: Tracks }

// The guests, as they were at one tick of one revision of the resort.
data Cast { moment: (Int, Int), figures: gpu.Buffer<Figure>, calls_for_help: List<Vec2> }

// The parts that change only when the resort does.
data Built {
  revision: Int,
  atlas: Atlas,
  points: gpu.Buffer<Vec2>,
  runs: g.Texture,
  clearings: g.Texture,
  trees: gpu.Buffer<Tree>,
  buildings: gpu.Buffer<Building>,
}

pub fn Scene.new(world: World) -> Scene {
  baked = relief.bake()
  built = Built.of(world, baked)
  Scene { relief: baked, cast: Cast.of(world, built.atlas), built, tracks: Tracks() }
}

fn Built.of(world: World, relief_map: g.Texture) -> Built {
  houses = buildings.of(world.plan)
  clearings =
    pistes.map_clearings(world.plan, houses.map(house => house.at) + lifts.line_lots(world.plan))
  atlas = Atlas(world.resort)
  Built {
    revision: world.revision,
    points: gpu.Buffer.of(atlas.points),
    atlas,
    runs: pistes.map_runs(world.plan),
    clearings,
    trees: forest.plant(relief_map, clearings),
    buildings: gpu.Buffer.of(houses),
  }
}

fn Cast.of(world: World, atlas: Atlas) -> Cast {
  guests = world.day.guests
  all = List.filled_by(guests.size, id => atlas.figure(world, id, guests[id]))
  Cast {
    moment: (world.revision, world.day.now),
    figures: gpu.Buffer.of(all),
    calls_for_help: patrol.calls_for_help(world),
  }
}

pub fn Scene.draw(
  edit self,
  canvas: HTMLCanvasElement,
  world: World,
  light: Light,
  overlay: List<Mark>,
) {
  if @built.revision != world.revision { @built = Built.of(world, @relief) }
  if @cast.moment != (world.revision, world.day.now) { @cast = Cast.of(world, @built.atlas) }
  @tracks.catch_up(world, @built.atlas, @built.points)
  cableways = lifts.cableways(world)
  placed = skiers.place(@cast.figures, @built.points, light)

  var frame = g.Frame.new(canvas)
  sunshine = relief.sunshine(edit frame, @relief, light.to_sun)
  maps = ground.Maps {
    relief: @relief,
    sunshine,
    runs: @built.runs,
    clearings: @built.clearings,
    tracks: @tracks.picture,
  }

  frame.render_to_screen(shading.black, (edit pass) => {
    pass.camera = light.camera
    ground.draw(edit pass, maps, light)
    forest.draw(edit pass, @built.trees, sunshine, light)
    skiers.draw(edit pass, placed, light)
    buildings.draw(edit pass, @built.buildings, light)
    lifts.draw(edit pass, cableways, light)
    skiers.draw(edit pass, placed, light, aloft: true)
    lifts.draw_stations(edit pass, cableways, light)
    patrol.draw(edit pass, @cast.calls_for_help, light)
    night.draw(edit pass, world.plan, light)
    marks.draw(edit pass, overlay, light)
  })
}
