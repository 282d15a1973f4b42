// Finds the drops that touch, and merges them.
import ./drop { Drop, water_in }

const bucket_side = 1024  // In micrometers. Most drops are much smaller than this.

// Drops, indexed by a grid of square buckets. Each is listed in every bucket that its bounding box
// overlaps. The outermost buckets also stand for all that's beyond them.
pub type Crowd {
  columns: Int,
  rows: Int,
  slots: List<Drop?>,  // A slot is emptied when its drop merges, and is skipped from then on.
  buckets: List<List<Int>>,
}

fn Crowd.empty(width: Size, height: Size) -> Crowd {
  columns = width / bucket_side + 1
  rows = height / bucket_side + 1
  Crowd { columns, rows, slots: [], buckets: List.filled(columns * rows, List<Int>()) }
}

// Indexes the drops as they are, so that each one's slot is its position in `drops`. The width and
// height are those of the area where most of them are, and only affect the speed.
pub fn Crowd.of(drops: [Drop], width: Size, height: Size) -> Crowd {
  var crowd = Crowd.empty(width, height)
  for each in drops { crowd.place(each) }
  crowd
}

fn bucket_at(position: Int, count: Int) -> Int { (position / bucket_side).clamp(0, count - 1) }

fn Crowd.place(edit self, new: Drop) {
  for row in bucket_at(new.y - new.radius, @rows)..bucket_at(new.y + new.radius, @rows) + 1 {
    left = bucket_at(new.x - new.radius, @columns)
    for column in left..bucket_at(new.x + new.radius, @columns) + 1 {
      @buckets[row * @columns + column].push(@slots.size)
    }
  }

  @slots.push(new)
}

// Returns the slot of a drop that touches `new`, if there is one.
pub fn Crowd.find_touching(self, new: Drop) -> Int? {
  for row in bucket_at(new.y - new.radius, @rows)..bucket_at(new.y + new.radius, @rows) + 1 {
    left = bucket_at(new.x - new.radius, @columns)
    for column in left..bucket_at(new.x + new.radius, @columns) + 1 {
      for slot in @buckets[row * @columns + column] {
        if @slots[slot] is some(other) and other.touches(new) { return slot }
      }
    }
  }

  none
}

spec fn water_in_slots(slots: [Drop?]) -> Int { slots.sum(slot => slot?.water else 0) }

// A merged drop is wider than its parts, so it may go on to reach others.
fn Crowd.merge_in(edit self, new: Drop) {
  claim water_in_slots(@slots) == water_in_slots(old @slots) + new.water

  var growing = new
  while @find_touching(growing) is some(slot) {
    invariant water_in_slots(@slots) + growing.water == water_in_slots(old @slots) + new.water

    other = @slots[slot].take() else panic("a drop was found in this slot")
    growing = drop.merge(other, growing)
  }

  @place(growing)
}

// Merges drops until none touches another.
pub fn merge_touching(drops: [Drop], width: Size, height: Size) -> List<Drop> {
  claim water_in(result) == water_in(drops)

  var crowd = Crowd.empty(width, height)
  for at, each in drops {
    invariant water_in_slots(crowd.slots) == water_in(drops[..at])

    crowd.merge_in(each)
  }

  var merged = List<Drop>()
  for at, slot in crowd.slots {
    invariant water_in(merged) == water_in_slots(crowd.slots[..at])

    if slot is some(each) { merged.push(each) }
  }

  merged
}
