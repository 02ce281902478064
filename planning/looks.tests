import ./chart { Footprint }
import ./search { search }
import ./sketch { sketch }
import ./tolls { tolls_for }

// Two aisles, with a thin wall between them at y = 5.
fn aisles() -> Chart {
  aisle = "{".".repeat(60)}\n".repeat(5)
  sketch("{aisle}{"#".repeat(60)}\n{aisle}")
}

fn at(x: Int, y: Int = 2) -> Cell { Cell { x, y } }

// Takes scans at one cell, as the mapper does once no edge remains.
fn Looks.stay(edit self, cell: Cell, scans: Int, ways: [Cell], share: F64 = 1.0) {
  for _ in 0..scans {
    @add_scan(cell, share)
    if @is_due() { @try_to_begin(aisles(), ways, cell) }
  }
}

test "a look takes 30 sweeps after 16 scans, so it's longer with a narrow sensor" {
  (share, scans) = each((1.0, 46), (0.5, 76))
  var looks = Looks.new()
  looks.stay(at(20), scans - 1, [at(24)], share)
  expect not looks.has_covered(aisles(), at(24))
  looks.stay(at(20), 1, [at(24)], share)
  expect looks.has_covered(aisles(), at(24))
}

test "a look that's broken off starts again" {
  var looks = Looks.new()
  looks.stay(at(20), 45, [at(24)])
  looks.stay(at(50), 1, [at(24)])
  looks.stay(at(20), 45, [at(24)])
  expect not looks.has_covered(aisles(), at(24))
}

test "picking the robot up starts a look again, and doesn't undo one that has ended" {
  var looks = Looks.new()
  looks.stay(at(20), 45, [at(24)])
  looks.break_off()
  looks.stay(at(20), 45, [at(24)])
  expect not looks.has_covered(aisles(), at(24))
  looks.stay(at(20), 1, [at(24)])
  looks.break_off()
  expect looks.has_covered(aisles(), at(24))
}

test "a robot that shuffles about still finishes its look" {
  var looks = Looks.new()
  for scan in 0..46 { looks.stay(at(20 + scan % 4), 1, [at(24)]) }
  expect looks.has_covered(aisles(), at(24))
}

test "a look covers the ways that are near, and not one that's far or behind a wall" {
  ways = [at(24), at(0), at(41), at(24, 7)]
  var looks = Looks.new()
  looks.stay(at(20), 200, ways)
  expect ways.map(way => looks.has_covered(aisles(), way)) == [true, true, false, false]
  expect looks.has_covered(aisles(), at(27, 4))
}

test "scans from before there was anything to look at don't count, but a look can still begin" {
  var looks = Looks.new()
  looks.stay(at(20), 1000, [])
  looks.stay(at(20), 30, [at(24)])
  expect not looks.has_covered(aisles(), at(24))
  looks.stay(at(20), longest_wait, [at(24)])
  expect looks.has_covered(aisles(), at(24))
}

test "the robot is sent to half a meter from the nearest way that it can see" {
  chart = aisles()
  found =
    search(chart, Footprint.new(100), tolls_for(chart, 100), at(10, 1)) else panic("there's room")
  expect Looks.new().viewpoint(chart, [at(50, 1), at(30, 1), at(10, 7)], found) == at(25, 1)
  expect Looks.new().viewpoint(chart, [at(13)], found) == at(10, 1)
  expect Looks.new().viewpoint(chart, [at(10, 7)], found) is none
}

test "a look doesn't begin from afar, and once it has begun the robot stays put" {
  chart = aisles()
  found =
    search(chart, Footprint.new(100), tolls_for(chart, 100), at(20)) else panic("there's room")
  var looks = Looks.new()
  looks.stay(at(20), 16, [at(30)])
  expect looks.viewpoint(chart, [at(30)], found) != at(20)
  looks.stay(at(20), 32, [at(24)])
  expect looks.viewpoint(chart, [at(30)], found) == at(20)
}

type Offset = Int where -9 <= it <= 9

test "no line of sight slips through a slanting wall" (
  from: (Offset, Offset),
  to: (Offset, Offset),
) {
  var chart = sketch("{".".repeat(19)}\n".repeat(19))
  for index in 0..19 { chart.grounds.at(at(index, index)) = :blocked }
  if from.0 == from.1 or to.0 == to.1 { return }

  is_seen = is_in_sight(chart, 30, at(9 + from.0, 9 + from.1), at(9 + to.0, 9 + to.1))
  if (from.0 < from.1) != (to.0 < to.1) { expect not is_seen }
  if min(from.1 - from.0, to.1 - to.0) > 1 { expect is_seen }
}
