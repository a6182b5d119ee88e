// Who comes by, and when.
import random { Rng }
import shading { Vec2, direction, vec2 }
import ../cement/footprint { Foot }
import ../cement/grid
import ../worker { Worker }
import ./ball { Ball }
import ./bicycle { Bicycle }
import ./dog { Breed, Dog }
import ./leaf { Leaf }
import ./pigeon { Pigeon }
import ./places { between }

const most_leaves = 120

// Each `until` is the seconds before the next visitor of its kind.
pub type Street {
  pub readonly dogs: List<Dog>,
  pub readonly bicycles: List<Bicycle> = [],
  pub readonly pigeons: List<Pigeon> = [],
  pub readonly leaves: List<Leaf>,
  pub readonly ball: Ball? = none,
  riders_so_far: Size = 0,
  rng: Rng,
  dogs_so_far: Size = 1,
  until_dog: F32 = 18,
  until_bicycle: F32 = 28,
  until_pigeon: F32 = 9,
  until_leaf: F32 = 0,
}

// Every afternoon begins with the same retriever, who is just stepping onto the path.
pub fn Street.new(seed: Int) -> Street {
  first = Dog(:retriever, vec2(-50, 150), [
    vec2(150, 118), vec2(250, 70), vec2(400, 110), places.away_from_path(vec2(440, 110)),
  ])
  var rng = random.new(seed)
  leaves = first_leaves(edit rng)
  Street { dogs: [first], leaves, rng }
}

// Some leaves lie on the lawns already, and a few are on their way down.
fn first_leaves(edit rng: Rng) -> List<Leaf> {
  var leaves = List.filled_by(22, number => {
    outward = between(edit rng, 20, 110)
    y = if number % 2 == 0 { -outward } else { grid.size.y + outward }
    at = vec2(between(edit rng, 120, 540), y)
    Leaf.lying(edit rng, at)
  })

  for number, target in [vec2(110, 44), vec2(300, 140), vec2(370, 40), vec2(210, 150)] {
    leaves.push(Leaf.falling(edit rng, target, seconds: F32(number) * 2 + 0.1))
  }

  leaves
}

spec fn has_its_own_pressure(foot: Foot) -> Bool {
  match foot.outline {
    :paw => any breed: Breed { foot.pressure == breed.pressure }
    :bird_foot => foot.pressure == pigeon.pressure
    :tire => foot.pressure == bicycle.pressure
    :maple_leaf | :beech_leaf => foot.pressure == leaf.pressure
    :dot => foot.pressure == ball.pressure
    :hand | :groove => false
  }
}

// Returns the feet that came down.
pub fn Street.step(edit self, seconds: F32) -> List<Foot> {
  claim every foot in result { has_its_own_pressure(foot) }

  var footfalls = List<Foot>()
  for edit dog in @dogs { dog.step(seconds, edit footfalls) }
  @dogs.retain(dog => not dog.has_left())
  for edit bicycle in @bicycles { bicycle.step(seconds, edit footfalls) }
  @bicycles.retain(bicycle => not bicycle.has_left())
  for edit pigeon in @pigeons { pigeon.step(seconds, edit footfalls) }
  @pigeons.retain(pigeon => not pigeon.has_left())
  for edit leaf in @leaves { leaf.step(seconds, edit footfalls) }
  if edit @ball is some(ball) { ball.step(seconds, edit footfalls) }
  @play_fetch()
  footfalls
}

pub fn Street.toss_ball(edit self, at: Vec2, heading: Vec2) {
  @ball = Ball { at, velocity: heading * 22 }
}

// Every dog with an empty mouth runs for the ball. If there's no such dog, one turns up.
fn Street.play_fetch(edit self) {
  ball = @ball else return
  if @dogs.all(dog => dog.has_ball) {
    @dogs.push(Dog(@next_breed(), places.away_from_path(ball.at), [ball.at]))
  }

  for edit dog in @dogs {
    if not dog.has_ball and dog.chase(ball) {
      @ball = none
      return
    }
  }
}

// Pigeons keep clear of everyone, and a tool sweeps leaves out of its way.
pub fn Street.make_way(edit self, worker: Worker) {
  for edit pigeon in @pigeons {
    pigeon.beware(worker.at)
    for dog in @dogs { pigeon.beware(dog.at + dog.heading * 30) }
    for bicycle in @bicycles { pigeon.beware(bicycle.front.at) }
  }

  for edit leaf in @leaves {
    if worker.is_pressing and (leaf.at - worker.at).length() < 44 { leaf.brush_off() }
  }
}

pub fn Street.admit_visitors(edit self, seconds: F32, worker: Worker) {
  if is_due(edit @until_dog, seconds, edit @rng, 20) { @admit_dog(worker.at) }
  if is_due(edit @until_bicycle, seconds, edit @rng, 48) { @admit_bicycle() }
  if is_due(edit @until_pigeon, seconds, edit @rng, 27) { @admit_pigeon() }
  if is_due(edit @until_leaf, seconds, edit @rng, 3.5) { @drop_leaf() }
}

// Counts down, and starts again from about `usual_wait`.
fn is_due(edit until: F32, seconds: F32, edit rng: Rng, usual_wait: F32) -> Bool {
  until -= seconds
  if until > 0 { return false }
  until = usual_wait * between(edit rng, 0.7, 1.3)
  true
}

// Dogs are curious, so each comes to see what the player was just working on.
fn Street.admit_dog(edit self, work: Vec2) {
  route: List<Vec2> = [
    places.on_path(edit @rng),
    work.max(Vec2.zero()).min(grid.size),
    places.out_of_sight(edit @rng),
  ]
  @dogs.push(Dog(@next_breed(), places.out_of_sight(edit @rng), route))
}

fn Street.next_breed(edit self) -> Breed {
  breed = Breed.all[@dogs_so_far % Breed.all.size]
  @dogs_so_far += 1
  breed
}

fn Street.admit_bicycle(edit self) {
  @bicycles.push(Bicycle(@riders_so_far, between(edit @rng, 40, 140)))
  @riders_so_far += 1
}

fn Street.admit_pigeon(edit self) {
  spot = places.on_path(edit @rng)
  inward: F32 = if spot.x < grid.size.x / 2 { 1 } else { -1 }
  @pigeons.push(Pigeon(spot, direction(between(edit @rng, -0.5, 0.5)) * inward))
}

fn Street.drop_leaf(edit self) {
  if @leaves.size >= most_leaves { return }
  target = places.on_path(edit @rng)
  @leaves.push(Leaf.falling(edit @rng, target))
}
