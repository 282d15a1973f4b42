// What merging may do to a crowd of drops, in whatever order it takes them. Apart from `Merger`,
// only claims use this module.
import ./drop { Drop, are_apart, is_made_of }

pub data Merger { a: Drop, b: Drop, made: Drop }

// Returns the id that ends here. The larger part's goes on in the drop that they make.
pub fn Merger.smaller_id(self) -> Int {
  if @made.id == @a.id { @b.id } else { @a.id }
}

pub spec data History { mergers: List<Merger> }

// Each merger is of two drops that touch. Each drop that was there before, or that a merger made,
// goes into just one merger or else is still there after.
pub spec fn explains(mergers: [Merger], before: [Drop], after: [Drop]) -> Bool {
  are_sound(mergers) and every each: Drop {
    after.count_of(each) == before.count_of(each) + gained(mergers, each)
  }
}

pub spec fn are_sound(mergers: [Merger]) -> Bool {
  every merger in mergers {
    not are_apart(merger.a, merger.b) and is_made_of(merger.made, merger.a, merger.b)
  }
}

// How many more drops there are like this one, after the mergers.
pub spec fn gained(mergers: [Merger], each: Drop) -> Int {
  mergers.count(merger => merger.made == each)
    - mergers.count(merger => merger.a == each)
    - mergers.count(merger => merger.b == each)
}

pub spec fn can_become(before: [Drop], after: [Drop]) -> Bool {
  opaque
  any history: History { explains(history.mergers, before, after) }
}

pub proof fn can_become_by(history: History, before: [Drop], after: [Drop]) {
  require explains(history.mergers, before, after)
  claim can_become(before, after)
}

// The drop touched another, which was there before or was made by merging, and the two merged.
pub spec fn was_touched(each: Drop, before: [Drop], after: [Drop]) -> Bool {
  opaque
  any history: History {
    explains(history.mergers, before, after)
      and any merger in history.mergers { merger.a == each or merger.b == each }
  }
}

// A drop that touches nothing is left just as it was, however many others merge.
pub proof fn untouched_drop_stays(each: Drop, before: [Drop], after: [Drop]) {
  require can_become(before, after), before.has(each)
  claim after.has(each) or was_touched(each, before, after)
}

// No merger can come of drops that are all apart, since the smallest would have to be of two of
// them.
proof fn none_is_as_small_as(water: Int, history: History, before: [Drop], after: [Drop]) {
  require explains(history.mergers, before, after), drop.none_touch(before)
  decreases water
  claim every merger in history.mergers { merger.made.water > water }

  if water <= 0 { return }
  none_is_as_small_as(water - 1, history, before, after)
  prove every first in history.mergers { first.made.water > water } by {
    if first.made.water == water {
      prove every merger in history.mergers { merger.made != first.a and merger.made != first.b }
      prove after.count_of(first.a) == before.count_of(first.a) + gained(history.mergers, first.a)
      prove after.count_of(first.b) == before.count_of(first.b) + gained(history.mergers, first.b)
      prove before.has(first.a) and before.has(first.b)
      two_are_apart(before, first.a, first.b)
    }
  }
}

proof fn two_are_apart(drops: [Drop], a: Drop, b: Drop) {
  require drop.none_touch(drops), drops.has(a), drops.has(b), a != b or drops.count_of(a) >= 2
  claim are_apart(a, b)
}

pub proof fn nothing_merges_unless_two_touch(before: [Drop], after: [Drop]) {
  require can_become(before, after), drop.none_touch(before)
  claim is_permutation(after, before)

  prove every history: History {
    if explains(history.mergers, before, after) { history.mergers.size == 0 }
  } by {
    if history.mergers.size > 0 {
      none_is_as_small_as(history.mergers[0].made.water, history, before, after)
    }
  }
}
