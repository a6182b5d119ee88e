import ./grid { Cell }

// Level heights, but for the first `cells` of one column, which lie `depth` below the forms.
fn grooved(column: Int, cells: Int, depth: i32) -> List<Height> {
  List.filled_by(cell_count, cell => {
    if cell % columns == column and cell / columns < cells { level - depth } else { level }
  })
}

fn joints_at(places: [Int]) -> List<Bool> { List.filled_by(columns, column => places.has(column)) }

test "a joint takes 162 cells that are 5 mm below the forms" {
  column = each(0, 160, 479)
  expect joints_in(grooved(column, 162, 5000)) == joints_at([column])
  expect joints_in(grooved(column, 161, 5000)) == joints_at([])
  expect joints_in(grooved(column, 180, 4999)) == joints_at([])
}

test "a joint's cells needn't be next to each other" {
  var heights = grooved(160, 180, 5000)
  for row in 0..rows by 10 { heights[row * columns + 160] = level }
  expect joints_in(heights)[160]
}

expect cracks_in(grooved(200, 180, 0)) == [160, 320]
expect cracks_in(grooved(200, 180, 5000)) == [340]
expect cracks_between(joints_at([200, 201, 202])) == [341]
expect cracks_between(joints_at([201, 202, 203])) == [100, 342]
expect cracks_between(joints_at([159, 160, 161, 319, 320, 321])) == []
expect cracks_between(joints_at([400])) == [200]
expect cracks_between(joints_at([401])) == [133, 267]
expect cracks_between(List.filled(columns, true)) == []

test "cracks part each panel evenly, and another joint never adds one" (places: List<Cell>) {
  var cuts = [-1, columns].map(edge => edge), most = 2
  for place in places {
    cuts = (cuts + [place % columns]).sorted()
    cracks = cracks_between(joints_at(cuts))
    expect cracks.size <= most
    most = cracks.size
    for index in 1..cuts.size {
      (start, end) = (cuts[index - 1] + 1, cuts[index])
      inside = cracks.filter(crack => start <= crack < end)
      expect inside.size == [200, 400].count(limit => end - start > limit)
      parts = [start] + inside + [end]
      lengths = List.filled_by(inside.size + 1, part => parts[part + 1] - parts[part])
      expect lengths.all(length => (length - lengths[0]).abs() <= 1)
    }
  }
}
