import random

test "a dog that walks straight leaves two rows of prints that don't overlap" {
  breed = each(Breed.all)
  var dog = Dog(breed, vec2(-100, 90), [vec2(600, 90)]), footfalls = List<Foot>()
  while not dog.has_left() { dog.step(1.0 / 60.0, edit footfalls) }
  left = footfalls
    .filter(foot => foot.at.y < 90 and foot.at.x > 0)
    .sorted_by(foot => foot.at.x.to_int_clamped())
  expect left.size > 12 and footfalls.count(foot => foot.at.y > 90) > 12
  for index in 1..left.size {
    expect left[index].at.x - left[index - 1].at.x > 18 * breed.scale
  }
}

test "any dog finishes any route" (breed: Breed, seed: u32) {
  var rng = random.new(seed), footfalls = List<Foot>()
  route = List.filled_by(4, _ => places.on_path(edit rng))
  var dog = Dog(breed, places.out_of_sight(edit rng), route)
  for _ in 0..90 * 60 { dog.step(1.0 / 60.0, edit footfalls) }
  expect dog.has_left()
}
