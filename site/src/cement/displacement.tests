import ./slab { greatest_pressure }

fn portion(cell: Cell, amount: Height) -> Portion { Portion { cell, amount } }

test "whichever side has more to move is held back, all of its cells alike" {
  (room, excesses) =
    each((200, [-150, -50, 200]), (400, [-300, -100, 400]), (900, [-300, -100, 400]))
  var slab = Slab()
  displace(
    edit slab,
    [portion(0, 300), portion(1, 100)],
    [portion(2, i32(room))],
    greatest_pressure,
  )
  expect [0, 1, 2].map(cell => Int(slab.excess(cell))) == excesses
}
