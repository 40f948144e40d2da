// A slow model of a game, which keeps every row that it has been through. Like search.tests, it
// calls nothing of the program's.
import ./search

pub type History { rows: List<List<i32>> }

pub fn History.new(start: [i32]) -> History { History { rows: [start] } }

// Makes the spin that has this index in `search.spin_names`.
pub fn History.spin(edit self, choice: Int) { @rows.push(search.neighbors(@row())[choice]) }

pub fn History.undo(edit self) {
  if @spin_count() > 0 { _ = @rows.pop() }
}

pub fn History.spin_count(self) -> Int { @rows.size - 1 }

pub fn History.row(self) -> List<i32> { @rows[@spin_count()] }

pub fn History.is_in_order(self) -> Bool {
  @row() == List.filled_by(@row().size, at => i32(at + 1))
}
