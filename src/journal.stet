// The newest lines of a stream. They're kept once, and each reader has its own position in them, so
// a slow reader holds nothing up.
import shared_state { Table, Visitor }

// `next` is the position of the entry that follows. An entry may cover many positions.
pub data Entry { line: Text, next: Int }

pub type Journal {
  capacity: Size,
  entries: Table<Int, Entry> = Table(),
  pub readonly oldest: Int,
  newest: Int? = none,
  pub readonly next: Int,
}

pub fn Journal.new(capacity: Size, start: Int) -> Journal {
  Journal { capacity, oldest: start, next: start }
}

pub fn Journal.visit_tables(edit self, edit visitor: Visitor) { @entries.visit(edit visitor) }

// Adds the line that covers the positions from `first` to `last`.
pub fn Journal.add(edit self, first: Int, last: Int, take line: Text) {
  require first == @next and first <= last

  @entries.put(first, Entry { line, next: last + 1 })
  @newest = first
  @next = last + 1
  if @entries.size() > @capacity {
    dropped = @oldest
    @oldest = @entries.at(dropped).next
    @entries.remove(dropped)
  }
}

pub fn Journal.push(edit self, take line: Text) { @add(@next, @next, line) }

// Returns none unless an entry that's still kept begins at `position`.
pub fn Journal.get(self, position: Int) -> Entry? { @entries.get(position) }

pub fn Journal.latest_line(self) -> Text? { @entries.at(try @newest).line }

test "a journal keeps its newest entries, and each leads to the next" {
  var journal = Journal(2, 5)
  expect journal.latest_line() is none
  journal.add(5, 9, "a")
  journal.add(10, 10, "b")
  expect journal.get(5) == Entry { line: "a", next: 10 }
  expect journal.get(6) is none

  journal.add(11, 11, "c")
  expect journal.get(5) is none and journal.oldest == 10 and journal.latest_line() == "c"
}
