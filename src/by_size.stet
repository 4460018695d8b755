// Something that a line gives once for every size, or once for each.
import ./problem { Problem }

// A size of the sizes line, and whether the dish that's being read is sold in it.
pub data Column { size: Text, is_sold: Bool = true }

// `value` is none where it isn't sold.
pub data Cell<T> { size: Text, value: T? }

// A row has a cell for each column.
pub type BySize<T> = same(T) | row(List<Cell<T>>)

// Returns a row of what `value_in` gives for each column that's sold. A problem names its size.
pub fn row_of<T>(columns: [Column], value_in: fn(Size) -> T? fails Problem) -> BySize<T> {
  require not columns.is_empty()
  claim if succeeds {
    result is :row(cells) and cells.size == columns.size and every at, column in columns {
      cells[at].size == column.size
        and if column.is_sold {
          value_in(at) returns value and cells[at].value == value
        } else {
          cells[at].value is none
        }
    }
  }

  var cells = List<Cell<T>>()
  for at, column in columns {
    value: T? = if column.is_sold {
      value_in(at) catch problem { fail problem.in_size_of(column.size) }
    } else {
      none
    }

    cells.push(Cell { size: column.size, value })
  }

  :row(cells)
}

pub fn BySize.at(self, column: Size) -> read T? {
  match self {
    :same(value) => value
    :row(cells) => (try cells.get(column)).value
  }
}

// Returns the value in the first size that has one.
pub fn BySize.first(self) -> read T? {
  match self {
    :same(value) => value
    :row(cells) => (try cells.first_where(cell => cell.value is not none)).value
  }
}

// Runs a check in each size that has a value. A problem names its size.
pub fn BySize.check(self, check_one: fn(T) fails Problem) {
  match self {
    :same(value) => check_one(value)
    :row(cells) => for cell in cells {
      value = cell.value else continue
      check_one(value) catch problem { fail problem.in_size_of(cell.size) }
    }
  }
}

pub fn BySize.map<T, U>(self, convert: fn(T) -> U) -> BySize<U> {
  match self {
    :same(value) => :same(convert(value))
    :row(cells) =>
      :row(cells.map(cell => Cell { size: cell.size, value: cell.value.map(own => convert(own)) }))
  }
}
