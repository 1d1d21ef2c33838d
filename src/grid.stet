// Places and directions on a field's map.

// A square of a map, one strip wide. Row 0 is the north edge, and column 0 the west.
pub data Cell { row: Int, column: Int }

pub type Heading = north | east | south | west

// A side of a machine, as its driver sees it.
pub type Side = left | right

pub table turned(heading: Heading, side: Side) -> Heading {
  :north | :left  => :west
  :north | :right => :east
  :east  | :left  => :north
  :east  | :right => :south
  :south | :left  => :east
  :south | :right => :west
  :west  | :left  => :south
  :west  | :right => :north
}

pub fn Heading.opposite(self) -> Heading { turned(turned(self, :left), :left) }

pub fn Cell.next(self, heading: Heading) -> Cell {
  match heading {
    :north => Cell { row: @row - 1, column: @column }
    :east => Cell { row: @row, column: @column + 1 }
    :south => Cell { row: @row + 1, column: @column }
    :west => Cell { row: @row, column: @column - 1 }
  }
}

// Returns the cell on one side of a machine that's in this cell.
pub fn Cell.beside(self, heading: Heading, side: Side) -> Cell { @next(turned(heading, side)) }

// Returns the way to a neighbor, or none if `other` isn't one.
pub fn Cell.heading_to(self, other: Cell) -> Heading? {
  Heading.all.first_where(heading => @next(heading) == other)
}

// Returns the number of steps to `other` if nothing is in the way.
pub fn Cell.distance(self, other: Cell) -> Int {
  (@row - other.row).abs() + (@column - other.column).abs()
}
