// All the figures that are in the world, in the order that they're drawn.
import ../world { World }
import ./bicycles
import ./dogs
import ./figure { Rod }
import ./pigeons
import ./tools

pub fn rods(world: World) -> List<Rod> {
  var all = tools.rods(world.worker)
  for dog in world.street.dogs { all += dogs.rods(dog, world.time) }
  for bicycle in world.street.bicycles { all += bicycles.rods(bicycle) }
  for pigeon in world.street.pigeons { all += pigeons.rods(pigeon, world.time) }
  all
}
