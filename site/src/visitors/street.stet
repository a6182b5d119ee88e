// Who comes by, and when.
import random { Rng }
import shading { Vec2, vec2 }
import ../cement/footprint { Foot }
import ../cement/grid
import ../worker { Worker }
import ./bicycle { Bicycle }
import ./dog { Breed, Dog }
import ./places { between }

// Each `until` is the seconds before the next visitor of its kind.
pub type Street {
  pub readonly dogs: List<Dog>,
  pub readonly bicycles: List<Bicycle> = [],
  pub readonly riders_so_far: Size = 0,
  rng: Rng,
  dogs_so_far: Size = 1,
  until_dog: F32 = 18,
  until_bicycle: F32 = 28,
}

// Every afternoon begins with the same retriever, who is just stepping onto the path.
pub fn Street.new(seed: Int) -> Street {
  first =
    Dog(:retriever, vec2(-50, 150), [vec2(150, 118), vec2(250, 70), vec2(400, 110), vec2(440, 440)])
  Street { dogs: [first], rng: random.new(seed) }
}

// Returns the feet that came down.
pub fn Street.step(edit self, seconds: F32) -> List<Foot> {
  var footfalls = List<Foot>()
  for edit dog in @dogs { dog.step(seconds, edit footfalls) }
  @dogs.retain(dog => not dog.has_left())
  for edit bicycle in @bicycles { bicycle.step(seconds, edit footfalls) }
  @bicycles.retain(bicycle => not bicycle.has_left())
  footfalls
}

pub fn Street.admit_visitors(edit self, seconds: F32, worker: Worker) {
  if is_due(edit @until_dog, seconds, edit @rng, 20) { @admit_dog(worker.at) }
  if is_due(edit @until_bicycle, seconds, edit @rng, 48) { @admit_bicycle() }
}

// Counts down, and starts again from about `usual_wait`.
fn is_due(edit until: F32, seconds: F32, edit rng: Rng, usual_wait: F32) -> Bool {
  until -= seconds
  if until > 0 { return false }
  until = usual_wait * between(edit rng, 0.7, 1.3)
  true
}

// Dogs are curious, so each comes to see what the player was just working on.
fn Street.admit_dog(edit self, work: Vec2) {
  route: List<Vec2> = [
    places.on_path(edit @rng),
    work.max(Vec2.zero()).min(grid.size),
    places.out_of_sight(edit @rng),
  ]
  @dogs.push(Dog(@next_breed(), places.out_of_sight(edit @rng), route))
}

fn Street.next_breed(edit self) -> Breed {
  breed = Breed.all[@dogs_so_far % Breed.all.size]
  @dogs_so_far += 1
  breed
}

fn Street.admit_bicycle(edit self) {
  @bicycles.push(Bicycle(@riders_so_far, between(edit @rng, 40, 140)))
  @riders_so_far += 1
}
