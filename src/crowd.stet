// Finds the drops that touch, and merges them.
import ./drop { Drop, are_apart, water_in }
import ./hand { Hand }
import ./merging { History, Merger, are_sound, gained }

const bucket_side = 1024  // In micrometers. Most drops are much smaller than this.

type Count = Int where it >= 1

// Drops, indexed by a grid of square buckets. The outermost buckets also stand for all that's
// beyond them. Columns start from the hand's edge, so that's the side where a search looks first.
pub type Crowd {
  hand: Hand,
  width: Size,
  columns: Count,
  rows: Count,
  slots: List<Drop?>,  // A slot is emptied when its drop merges, and is skipped from then on.
  buckets: List<List<List<Int>>>,  // The slots in each column of each row.
  mergers: List<Merger> = [],
}
  claim @buckets.size == @rows and every row in @buckets { row.size == @columns }

  // Each drop is listed in every bucket that its bounding box overlaps.
  claim every slot in 0..@slots.size {
    if @slots[slot] is some(each) {
      every row in first_bucket(each.y, each.radius, @rows)..end_bucket(
        each.y, each.radius, @rows,
      ) {
        every column in first_bucket(
          @hand.from_edge(each.x, @width),
          each.radius,
          @columns,
        )..end_bucket(@hand.from_edge(each.x, @width), each.radius, @columns) {
          @buckets[row][column].has(slot)
        }
      }
    }
  }

fn Crowd.empty(width: Size, height: Size, hand: Hand) -> Crowd {
  columns = width / bucket_side + 1
  rows = height / bucket_side + 1
  Crowd {
    hand,
    width,
    columns,
    rows,
    slots: [],
    buckets: List.filled(rows, List.filled(columns, List<Int>())),
  }
}

// Indexes the drops as they are, so that each one's slot is its position in `drops`. The width and
// height are those of the area where most of them are. Others are still found.
pub fn Crowd.of(drops: [Drop], width: Size, height: Size, hand: Hand) -> Crowd {
  var crowd = Crowd.empty(width, height, hand)
  for each in drops { crowd.place(each) }
  crowd
}

// These give the range of buckets that a drop overlaps in one direction.
fn first_bucket(center: Int, radius: Size, count: Count) -> Int {
  Int(((i128(center) - radius) / bucket_side).clamp(0, count - 1))
}

fn end_bucket(center: Int, radius: Size, count: Count) -> Int {
  Int(((i128(center) + radius) / bucket_side).clamp(0, count - 1)) + 1
}

inline fn Crowd.rows_under(self, each: Drop) -> (Int, Int) {
  (first_bucket(each.y, each.radius, @rows), end_bucket(each.y, each.radius, @rows))
}

inline fn Crowd.columns_under(self, each: Drop) -> (Int, Int) {
  x = @hand.from_edge(each.x, @width)
  (first_bucket(x, each.radius, @columns), end_bucket(x, each.radius, @columns))
}

fn Crowd.place(edit self, new: Drop) {
  claim @slots == old @slots + [some(new)] and @mergers == old @mergers

  (top, bottom) = @rows_under(new)
  (first, end) = @columns_under(new)
  for row in top..bottom {
    invariant @buckets.size == @rows

    add_slot(edit @buckets[row], first, end, @slots.size)
  }

  @slots.push(new)
}

spec fn is_added(before: [List<Int>], after: [List<Int>], first: Int, end: Int, slot: Int) -> Bool {
  after.size == before.size and every column in 0..before.size {
    after[column] == if first <= column < end { before[column] + [slot] } else { before[column] }
  }
}

fn add_slot(edit row: [List<Int>], first: Int, end: Int, slot: Int) {
  claim is_added(old row, row, first, end, slot)

  for column in first..end { row[column].push(slot) }
}

spec fn is_clear_of(slot: Drop?, new: Drop) -> Bool {
  if slot is some(other) { are_apart(other, new) } else { true }
}

spec fn Crowd.touches_at(self, slot: Int, new: Drop) -> Bool {
  0 <= slot < @slots.size and not is_clear_of(@slots[slot], new)
}

fn Crowd.find_in_bucket(self, bucket: [Int], new: Drop) -> Int? {
  claim if result is some(slot) { @touches_at(slot, new) }
  claim if result is none {
    every slot in bucket { 0 <= slot < @slots.size and is_clear_of(@slots[slot], new) }
  }

  for slot in bucket {
    if @slots[slot] is some(other) and other.touches(new) { return slot }
  }

  none
}

// The bounding boxes of drops that touch overlap.
proof fn near_when_touching(a: Drop, b: Drop) {
  claim are_apart(a, b)
    or ((a.x - b.x).abs() <= a.radius + b.radius and (a.y - b.y).abs() <= a.radius + b.radius)
}

spec fn Crowd.is_bucket_clear(self, row: Int, column: Int, new: Drop) -> Bool {
  every slot in 0..@slots.size {
    if @buckets[row][column].has(slot) { is_clear_of(@slots[slot], new) }
  }
}

// Returns the slot of a drop that touches `new`, if there is one.
pub fn Crowd.find_touching(self, new: Drop) -> Int? {
  claim if result is some(slot) { @touches_at(slot, new) }
  claim if result is none {
    every slot in 0..@slots.size { is_clear_of(@slots[slot], new) }
  }

  (top, bottom) = @rows_under(new)
  (first, end) = @columns_under(new)
  for row in top..bottom {
    invariant every r in top..row {
      every c in first..end { @is_bucket_clear(r, c, new) }
    }

    for column in first..end {
      invariant every c in first..column { @is_bucket_clear(row, c, new) }

      if @find_in_bucket(@buckets[row][column], new) is some(slot) { return slot }
    }
  }

  // Drops that touch have a bucket in common, so none was missed.
  prove every slot in 0..@slots.size { is_clear_of(@slots[slot], new) } by {
    if @slots[slot] is some(other) and not are_apart(other, new) {
      near_when_touching(other, new)
      spec row = max(top, @rows_under(other).0)
      spec column = max(first, @columns_under(other).0)
      prove @buckets[row][column].has(slot)
    }
  }

  none
}

spec fn water_in_slots(slots: [Drop?]) -> Int { slots.sum(slot => slot?.water else 0) }

spec fn all_apart(slots: [Drop?]) -> Bool {
  every later in 0..slots.size {
    if slots[later] is some(each) {
      every earlier in 0..later { is_clear_of(slots[earlier], each) }
    }
  }
}

spec fn all_within(slots: [Drop?], width: Int, height: Int) -> Bool {
  every slot in slots {
    if slot is some(each) { each.is_within(width, height) }
  }
}

// How many drops like this one the crowd must have been given, to have what it has now.
spec fn Crowd.given(self, each: Drop) -> Int {
  @slots.count_of(some(each)) - gained(@mergers, each)
}

// A merged drop is wider than its parts, so it may go on to reach others.
fn Crowd.merge_in(edit self, new: Drop) {
  claim water_in_slots(@slots) == water_in_slots(old @slots) + new.water
  claim if all_apart(old @slots) { all_apart(@slots) }
  claim if are_sound(old @mergers) { are_sound(@mergers) }
  claim every width: Int, height: Int {
    if new.is_within(width, height) and all_within(old @slots, width, height) {
      all_within(@slots, width, height)
    }
  }

  claim every each: Drop {
    @given(each) == (old self).given(each) + if each == new { 1 } else { 0 }
  }

  var growing = new
  while @find_touching(growing) is some(slot) {
    invariant water_in_slots(@slots) + growing.water == water_in_slots(old @slots) + new.water
    invariant if are_sound(old @mergers) { are_sound(@mergers) }
    invariant every width: Int, height: Int {
      if new.is_within(width, height) and all_within(old @slots, width, height) {
        growing.is_within(width, height) and all_within(@slots, width, height)
      }
    }

    invariant every each: Drop {
      @given(each) + (if each == growing { 1 } else { 0 })
        == (old self).given(each) + if each == new { 1 } else { 0 }
    }

    other = @slots[slot].take() else panic("a drop was found in this slot")
    made = drop.merge(other, growing)
    @mergers.push(Merger { a: other, b: growing, made })
    growing = made
  }

  @place(growing)
}

// The mergers are in the order that they were made.
pub data Merged { drops: List<Drop>, mergers: List<Merger> }

// Merges drops until none touches another.
pub fn merge_touching(drops: [Drop], width: Size, height: Size, hand: Hand) -> Merged {
  claim water_in(result.drops) == water_in(drops)
  claim drop.none_touch(result.drops)
  claim merging.can_become(drops, result.drops)
  claim merging.explains(result.mergers, drops, result.drops)
  claim if every each in drops { each.is_within(width, height) } {
    every each in result.drops { each.is_within(width, height) }
  }

  var crowd = Crowd.empty(width, height, hand)
  for at, each in drops {
    invariant water_in_slots(crowd.slots) == water_in(drops[..at])
    invariant all_apart(crowd.slots) and are_sound(crowd.mergers)
    invariant if every given in drops { given.is_within(width, height) } {
      all_within(crowd.slots, width, height)
    }

    invariant every like: Drop { crowd.given(like) == drops[..at].count_of(like) }

    crowd.merge_in(each)
  }

  var merged = List<Drop>()
  for at, slot in crowd.slots {
    invariant water_in(merged) == water_in_slots(crowd.slots[..at])
    invariant every like: Drop {
      merged.count_of(like) == crowd.slots[..at].count_of(some(like))
    }

    invariant every kept in merged {
      any earlier in 0..at { crowd.slots[earlier] == some(kept) }
    }

    if slot is some(each) { merged.push(each) }
  }

  proof merging.can_become_by(History { mergers: crowd.mergers }, drops, merged)
  Merged { drops: merged, mergers: crowd.mergers }
}
