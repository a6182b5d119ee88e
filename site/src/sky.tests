expect Sky.at(0).clock() == "3:00 pm"
expect Sky.at(105).clock() == "5:05 pm"
expect Sky.at(9999).clock() == "7:00 pm"

test "it rains only at the close of the afternoon, and the ground stays wet" {
  (before, during, after) = (Sky.at(199), Sky.at(206), Sky.at(230))
  expect (before.phase, before.rain, before.soaked) == (:afternoon, 0, 0)
  expect (during.phase, during.rain, during.soaked) == (:shower, 1, 0.5)
  expect (after.phase, after.rain, after.soaked) == (:evening, 0, 1)
}

test "one end of the path is in the sun all day, and the other in the shade" {
  sky = Sky.at(each(0, 100, 200))
  expect sky.shade(vec2(80, 90)) == 0
  expect sky.shade(vec2(430, 90)) == 1
}
