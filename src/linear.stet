// Solves sparse linear equations by Gaussian elimination.

import ./wide { Wide }

// A pivot may be this much smaller than the largest in its column, if its row is sparser. Wide
// numbers have digits to spare for the growth that this allows.
const pivot_threshold = 1e-3

pub type System {
  rows: List<Map<Int, Wide>>,
  right_sides: List<Wide>,
  // For each column, the rows that have an entry there and haven't been a pivot's row yet.
  columns: List<Set<Int>>,
}

data Pivot { row: Int, column: Int, value: Wide }

pub fn System.new(size: Size) -> System {
  System {
    rows: List.filled(size, Map<Int, Wide>()),
    right_sides: List.filled(size, wide.zero),
    columns: List.filled(size, Set<Int>()),
  }
}

pub fn System.add(edit self, row: Int, column: Int, amount: Wide) {
  if edit @rows[row].get(column) is some(entry) {
    entry = entry.plus(amount)
  } else {
    @rows[row][column] = amount
    @columns[column].add(row)
  }
}

pub fn System.add_to_right_side(edit self, row: Int, amount: Wide) {
  @right_sides[row] = @right_sides[row].plus(amount)
}

// Returns none if the equations are singular, or their answer overflows.
pub fn System.solve(take self) -> List<Wide>? {
  pivots = try @eliminate_all()
  var unknowns = List.filled(@rows.size, wide.zero)
  for pivot in reverse pivots {
    var rest = @right_sides[pivot.row]
    for column, entry in @rows[pivot.row] { rest = rest.minus(entry.times(unknowns[column])) }
    unknowns[pivot.column] = rest.over(pivot.value)
  }

  if unknowns.all(unknown => unknown.float().is_finite()) { unknowns } else { none }
}

// Returns none if the equations are singular.
pub fn System.has_negative_determinant(take self) -> Bool? {
  pivots = try @eliminate_all()
  var sign_changes = pivots.count(pivot => pivot.value.float() < 0.0)

  // Each exchange of rows that brings a pivot onto the diagonal changes the sign too.
  var pivot_columns = List.filled(pivots.size, 0)
  for pivot in pivots { pivot_columns[pivot.row] = pivot.column }
  for row in 0..pivots.size {
    while pivot_columns[row] != row {
      pivot_columns.swap(row, pivot_columns[row])
      sign_changes += 1
    }
  }

  sign_changes % 2 == 1
}

// Always takes the column with the fewest entries next, which keeps the rows sparse.
fn System.eliminate_all(edit self) -> List<Pivot>? {
  var pivots = List<Pivot>(), is_done = List.filled(@columns.size, false)
  var queue =
    Heap.of(List.filled_by(@columns.size, column => @queue_entry(column)), (a, b) => a < b)
  while queue.pop((a, b) => a < b) is some((count, column)) {
    // A column is queued again whenever its count may have changed.
    if is_done[column] or count != @columns[column].size { continue }

    pivot = try @choose_pivot(column)
    @eliminate(pivot)
    is_done[column] = true
    pivots.push(pivot)
    for touched, _ in @rows[pivot.row] { queue.push(@queue_entry(touched), (a, b) => a < b) }
  }

  pivots
}

fn System.queue_entry(self, column: Int) -> (Int, Int) { (@columns[column].size, column) }

fn System.choose_pivot(self, column: Int) -> Pivot? {
  candidates = @columns[column].map(row => Pivot { row, column, value: @entry(row, column) })
  largest = (try candidates.max_by(candidate => candidate.magnitude())).magnitude()
  if largest == 0.0 { return none }

  candidates
    .filter(candidate => candidate.magnitude() >= pivot_threshold * largest)
    .min_by(candidate => (@rows[candidate.row].size, -candidate.magnitude()))
}

fn Pivot.magnitude(self) -> F64 { @value.float().abs() }

fn System.entry(self, row: Int, column: Int) -> Wide {
  @rows[row].get(column) else panic("a column lists only the rows that have an entry in it")
}

// Clears the pivot's column from every remaining row. The pivot's own row keeps its other entries.
fn System.eliminate(edit self, pivot: Pivot) {
  @rows[pivot.row].swap_remove(pivot.column)
  entries = @rows[pivot.row].entry_list()
  for entry in entries { @columns[entry.key].swap_remove(pivot.row) }

  for row in replace(edit @columns[pivot.column], Set()) {
    if row == pivot.row { continue }
    factor = @entry(row, pivot.column).over(pivot.value).negated()
    @rows[row].swap_remove(pivot.column)
    for entry in entries { @add(row, entry.key, factor.times(entry.value)) }
    @add_to_right_side(row, factor.times(@right_sides[pivot.row]))
  }
}
