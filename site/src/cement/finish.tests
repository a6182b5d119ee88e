import ./slab { greatest_pressure }

test "work sinks the gravel and brings up water, and a foot bares the gravel again" {
  var finish = Finish()
  finish.work(Slab(), 7, 9000, 50_000)
  expect (finish.gravel[7], finish.water[7]) == (1000, 3000)
  finish.scuff(Slab(), 7, 50_000)
  expect finish.gravel[7] == 6000
}

test "nothing marks the skin of a set slab" {
  var slab = Slab(), finish = Finish()
  finish.work(slab, 7, 9000, 50_000)
  slab.set_for_good()
  finish.work(slab, 7, 500, greatest_pressure)
  finish.scuff(slab, 7, greatest_pressure)
  finish.scratch(slab, 7, 1, greatest_pressure)
  expect (finish.gravel[7], finish.water[7], finish.streaks[7]) == (1000, 3000, 0)
}

test "a scratch is fainter in stiffer paste, and doesn't show once that matches the pressure" {
  (stiffening, expected) = each((0, F32(0.5)), (22_000, F32(0.25)), (32_000, F32(0)))
  var slab = Slab(), finish = Finish()
  slab.stiffen(7, i32(stiffening))
  finish.scratch(slab, 7, 1, 40_000)
  expect finish.streaks[7] == expected
}
