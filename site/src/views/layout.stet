// Where things go on a map. Lengths are in ems, and the map's font size scales it to fit.
import math
import ../rules/game { Cell, Column, Game, Row, map_columns, map_rows }

pub const cell_width = 16.0
pub const cell_height = 12.0
pub const room_width = 13.0
pub const room_height = 9.4

pub data Point { x: F64, y: F64 }

// The part of the grid that a map shows. It may begin partway through a cell.
pub data Frame { left: F64, top: F64, columns: Int, rows: Int }

pub fn Frame.width(self) -> F64 { F64(@columns) * cell_width }

pub fn Frame.height(self) -> F64 { F64(@rows) * cell_height }

// A small game is put in the middle of a frame of four by three, so that its rooms aren't huge.
pub fn frame_around(game: Game) -> Frame {
  (left, columns) = span(game.rooms.map((_, room) => Int(room.cell.column)), 4)
  (top, rows) = span(game.rooms.map((_, room) => Int(room.cell.row)), 3)
  Frame { left, top, columns, rows }
}

// This frame starts at the grid's corner, and has empty cells to the east and south to build in.
pub fn frame_with_space(game: Game) -> Frame {
  last_column = game.rooms.map((_, room) => Int(room.cell.column)).max() else 0
  last_row = game.rooms.map((_, room) => Int(room.cell.row)).max() else 0
  Frame {
    left: 0.0,
    top: 0.0,
    columns: (last_column + 2).clamp(5, map_columns),
    rows: (last_row + 2).clamp(3, map_rows),
  }
}

// These two are for a frame that starts at the grid's corner.
pub fn Frame.cells(self) -> List<Cell> {
  List.filled_by(@columns * @rows, i => Cell { column: i % @columns, row: i / @columns })
}

// `across` and `down` are fractions of the frame. It's none outside it.
pub fn Frame.cell_at(self, across: F64, down: F64) -> Cell? {
  if not (0.0 <= across < 1.0 and 0.0 <= down < 1.0) { return none }
  Cell {
    column: try Column.of(try (across * F64(@columns)).floor().to_int()),
    row: try Row.of(try (down * F64(@rows)).floor().to_int()),
  }
}

fn span(places: [Int], least: Int) -> (F64, Int) {
  (first, last) = (places.min() else 0, places.max() else 0)
  used = last - first + 1
  size = max(used, least)
  (F64(first) - F64(size - used) / 2.0, size)
}

pub fn Frame.center_of(self, cell: Cell) -> Point {
  Point {
    x: (F64(cell.column) - @left + 0.5) * cell_width,
    y: (F64(cell.row) - @top + 0.5) * cell_height,
  }
}

// `heading` is the way that the path runs at its middle, in degrees clockwise from east.
pub data Passage { points: List<Point>, middle: Point, heading: F64 }

// Neighbors are joined directly. Any other passage keeps to the gaps between the rooms, so that it
// never seems to lead into a room that it only passes.
pub fn Frame.passage(self, from: Cell, to: Cell) -> Passage {
  (start, end) = (@center_of(from), @center_of(to))
  (across, down) = (Int(to.column) - from.column, Int(to.row) - from.row)
  if across.abs() <= 1 and down.abs() <= 1 { return passage_along([start, end], start, end) }

  leaving = corner(start, across > 0, down > 0)
  arriving = corner(end, across < 0, down < 0)
  bend = Point { x: arriving.x, y: leaving.y }
  points = [start, leaving, bend, arriving, end]
  if across.abs() >= down.abs() {
    passage_along(points, leaving, bend)
  } else {
    passage_along(points, bend, arriving)
  }
}

// The middle of the top of a door's badge. It's above the door's sign, unless the map's top or left
// edge would cut it off there.
pub fn Passage.badge_spot(self) -> Point {
  (rise, half_width) = (2.1, 1.8)
  if @middle.y < rise { return Point { x: @middle.x + 3.0, y: 0.1 } }
  Point { x: max(@middle.x, half_width), y: @middle.y - rise }
}

fn corner(center: Point, is_east: Bool, is_south: Bool) -> Point {
  Point {
    x: center.x + cell_width * if is_east { 0.5 } else { -0.5 },
    y: center.y + cell_height * if is_south { 0.5 } else { -0.5 },
  }
}

fn passage_along(points: [Point], from: Point, to: Point) -> Passage {
  Passage {
    points,
    middle: Point { x: (from.x + to.x) / 2.0, y: (from.y + to.y) / 2.0 },
    heading: (to.y - from.y).atan2(to.x - from.x) * 360.0 / math.tau,
  }
}

// Each player has a spot of their own on every room's floor. Stepping across by the golden ratio
// spreads them evenly, and later players stand further forward, since they're drawn on top.
pub fn Frame.spot(self, cell: Cell, player: Size, group_size: Size) -> Point {
  center = @center_of(cell)
  across = fraction(0.5 + F64(player) * 0.618034)
  down = F64(player) / F64(group_size)
  Point { x: center.x + (across - 0.5) * (room_width - 1.8), y: center.y + 1.7 + down * 2.1 }
}

fn fraction(number: F64) -> F64 { number - number.floor() }

test "a passage between distant rooms runs along the gap beside them" {
  frame = Frame { left: 0.0, top: 0.0, columns: 4, rows: 3 }
  passage = frame.passage(Cell { column: 2, row: 1 }, Cell { column: 0, row: 1 })
  expect passage.middle == Point { x: 24.0, y: 12.0 } and passage.heading == 180.0
}

test "everyone stands inside their room" (player: u8) {
  frame = Frame { left: 0.0, top: 0.0, columns: 4, rows: 3 }
  spot = frame.spot(Cell { column: 0, row: 0 }, player, 256)
  expect (spot.x - 8.0).abs() < room_width / 2.0 and (spot.y - 6.0).abs() < room_height / 2.0
}
