// The newest items of a stream. They're kept once, and each reader has its own position in them, so
// a slow reader holds nothing up.
import shared_state { Table, Visitor }

// `next` is the position of the entry that follows. An entry may cover many positions.
pub data Entry<T> { item: T, next: Int }

pub type Journal<T: Owned + Copy + Equal> {
  capacity: Size,
  entries: Table<Int, Entry<T>> = Table(),
  pub readonly oldest: Int,
  newest: Int? = none,
  pub readonly next: Int,
}
  claim every position: Int {
    if @entries.get(position) is some(entry) { position < entry.next <= @next }
  }

pub spec fn Journal.entry(self, position: Int) -> Entry<T>? { @entries.get(position) }

// The item has been added at the end. No other has changed, though the oldest may have gone.
pub spec fn Journal.extends(self, was: Journal<T>, first: Int, last: Int, item: T) -> Bool {
  was.next == first and @next == last + 1 and every position: Int {
    (position == was.oldest and @entry(position) is none)
      or if position == first {
        was.entry(first) is none
          and @entry(first) is some(added)
          and added.item == item
          and added.next == @next
      } else {
        @entry(position) == was.entry(position)
      }
  }
}

pub fn Journal.new(capacity: Size, start: Int) -> Journal<T> {
  Journal { capacity, oldest: start, next: start }
}

pub fn Journal.visit_tables(edit self, edit visitor: Visitor) { @entries.visit(edit visitor) }

// Adds the item that covers the positions from `first` to `last`.
pub fn Journal.add(edit self, first: Int, last: Int, take item: T) {
  require first == @next and first <= last
  claim @extends(old self, first, last, old item)

  @entries.put(first, Entry { item, next: last + 1 })
  @newest = first
  @next = last + 1
  if @entries.size() > @capacity {
    dropped = @oldest
    @oldest = @entries.at(dropped).next
    @entries.remove(dropped)
  }
}

pub fn Journal.push(edit self, take item: T) { @add(@next, @next, item) }

// Returns none unless an entry that's still kept begins at `position`.
pub fn Journal.get(self, position: Int) -> Entry<T>? {
  claim result == @entry(position)

  @entries.get(position)
}

// Where the entry that covers `position` begins. Returns none unless that entry is kept.
pub fn Journal.start_of(self, position: Int) -> Int? {
  claim (result is not none) == (@oldest <= position < @next)
  claim if result is some(start) {
    @entry(start) is some(entry) and start <= position < entry.next
  }

  if position < @oldest or position >= @next { return none }
  var start = @oldest
  while @entries.at(start).next <= position { start = @entries.at(start).next }
  start
}

pub fn Journal.latest(self) -> T? { @entries.at(try @newest).item }

test "a journal keeps its newest entries, and each leads to the next" {
  var journal = Journal<Text>(2, 5)
  expect journal.latest() is none
  journal.add(5, 9, "a")
  journal.add(10, 10, "b")
  expect journal.get(5) == Entry { item: "a", next: 10 }
  expect journal.get(6) is none

  journal.add(11, 11, "c")
  expect journal.get(5) is none and journal.oldest == 10 and journal.latest() == "c"
}
