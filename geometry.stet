// Positions on the floor, in meters and radians, and the square cells that the map divides it into.
// The robot starts at (0, 0), facing along x, with y to its left.

import math { pi, tau }

pub const cell_millimeters = 100

// The length of a cell's side, in meters.
export const cell_size: F64 = F64(cell_millimeters) / 1000.0

// How far from its start the robot may go along each axis, in meters. It bounds the map's memory.
export const max_distance: F64 = 200.0

// A position or a direction, in meters.
pub data Point { x: F64, y: F64 }

pub fn Point.plus(self, other: Point) -> Point { Point { x: @x + other.x, y: @y + other.y } }
pub fn Point.minus(self, other: Point) -> Point { Point { x: @x - other.x, y: @y - other.y } }
pub fn Point.times(self, factor: F64) -> Point { Point { x: @x * factor, y: @y * factor } }
pub fn Point.dot(self, other: Point) -> F64 { @x * other.x + @y * other.y }
pub fn Point.cross(self, other: Point) -> F64 { @x * other.y - @y * other.x }
pub fn Point.length(self) -> F64 { @dot(self).sqrt() }

// Turns the point about the origin, by the angle of a vector that's one unit long.
pub fn Point.turned(self, by: Point) -> Point {
  Point { x: @x * by.x - @y * by.y, y: @x * by.y + @y * by.x }
}

pub fn unit_vector(angle: F64) -> Point { Point { x: angle.cos(), y: angle.sin() } }

// Returns the same direction as an angle from -pi to pi.
pub fn normalized(angle: F64) -> F64 { (angle + pi).floor_mod(tau) - pi }

// Where the robot's center is, in meters, and which way it faces, in radians counterclockwise from
// the x axis.
pub data Pose { x: F64 = 0.0, y: F64 = 0.0, heading: F64 = 0.0 }

// A move, as seen from where it began: meters ahead and to the left, and radians counterclockwise.
pub data Motion { forward: F64 = 0.0, left: F64 = 0.0, turn: F64 = 0.0 }

pub fn Motion.distance(self) -> F64 { @forward.hypot(@left) }

pub fn Pose.position(self) -> Point { Point { x: @x, y: @y } }

pub fn Pose.after(self, motion: Motion) -> Pose {
  shift = Point { x: motion.forward, y: motion.left }.turned(unit_vector(@heading))
  Pose { x: @x + shift.x, y: @y + shift.y, heading: normalized(@heading + motion.turn) }
}

pub fn Pose.motion_to(self, end: Pose) -> Motion {
  shift = end.position().minus(@position()).turned(unit_vector(-@heading))
  Motion { forward: shift.x, left: shift.y, turn: normalized(end.heading - @heading) }
}

// A square of the floor, whose center is at (x * cell_size, y * cell_size).
pub data Cell { x: Int, y: Int }

pub fn Cell.center(self) -> Point { Point { x: F64(@x) * cell_size, y: F64(@y) * cell_size } }

// Returns the square of the distance between two cells' centers, in cells.
pub fn Cell.squared_distance(self, other: Cell) -> Int {
  (@x - other.x) * (@x - other.x) + (@y - other.y) * (@y - other.y)
}

// Returns true if their centers are no more than `radius` cells apart.
pub fn Cell.is_within(self, radius: Size, other: Cell) -> Bool {
  @squared_distance(other) <= radius * radius
}

// Returns the four cells that share a side with this one.
pub fn Cell.sides(self) -> [Cell; 4] {
  [
    Cell { x: @x - 1, y: @y },
    Cell { x: @x + 1, y: @y },
    Cell { x: @x, y: @y - 1 },
    Cell { x: @x, y: @y + 1 },
  ]
}

// Returns the cells of the square that reaches `reach` cells to each side of this one, row by row.
pub fn Cell.square_around(self, reach: Int) -> List<Cell> {
  side = 2 * reach + 1
  List.filled_by(side * side, index => Cell {
    x: @x + index % side - reach,
    y: @y + index / side - reach,
  })
}

pub fn Point.cell(self) -> Cell { Cell { x: cell_number(@x), y: cell_number(@y) } }

fn cell_number(meters: F64) -> Int {
  // It's the nearest cell, to within a nanometer.
  claim if meters.abs() <= 1000.0 { (meters - F64(result) * 0.1).abs() <= 0.050000001 }

  (meters / cell_size + 0.5).floor().to_int() else panic("positions are checked as they come in")
}

// A rectangle of cells, which includes its left column and its bottom row.
pub data Area { left: Int, bottom: Int, width: Size, height: Size }
  where -1_000_000 <= left <= 1_000_000 - width and -1_000_000 <= bottom <= 1_000_000 - height

// Returns the square that reaches `reach` cells to each side of `center`.
pub fn Area.around(center: Cell, reach: Size) -> Area {
  side = 2 * reach + 1
  Area { left: center.x - reach, bottom: center.y - reach, width: side, height: side }
}

pub fn Area.has(self, cell: Cell) -> Bool {
  @left <= cell.x < @left + @width and @bottom <= cell.y < @bottom + @height
}

// Returns the smallest area that covers both.
pub fn Area.union(self, other: Area) -> Area {
  left = min(@left, other.left)
  bottom = min(@bottom, other.bottom)
  width = max(@left + @width, other.left + other.width) - left
  height = max(@bottom + @height, other.bottom + other.height) - bottom
  Area { left, bottom, width, height }
}

// What the map says about a cell.
pub type Ground = unknown | open | blocked
