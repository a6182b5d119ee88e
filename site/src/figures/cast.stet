// All the figures that are in the world, in the order that they're drawn.
import shading { vec2, vec3 }
import ../visitors/ball { Ball }
import ../world { World }
import ./bicycles
import ./dogs
import ./figure { Figure, Rod }
import ./pigeons
import ./tools

pub fn rods(world: World) -> List<Rod> {
  var all = tools.rods(world.worker)
  if world.street.ball is some(loose) { all += ball_rods(loose) }
  for dog in world.street.dogs { all += dogs.rods(dog, world.time) }
  for bicycle in world.street.bicycles { all += bicycles.rods(bicycle) }
  for pigeon in world.street.pigeons { all += pigeons.rods(pigeon, world.time) }
  all
}

fn ball_rods(loose: Ball) -> List<Rod> {
  var figure = Figure { at: loose.at, facing: vec2(1, 0), altitude: loose.altitude }
  tools.add_ball(edit figure, vec3(0, 0, ball.radius))
  figure.rods
}
