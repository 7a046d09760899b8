// The ids that tell one mask from another, and one window from another.

pub trait HasId { own_id(self) -> Int }

pub fn have_own_ids<T: HasId>(items: [T]) -> Bool {
  claim result == items.all_distinct(item => item.own_id())

  for at, item in items {
    if items[..at].any(earlier => earlier.own_id() == item.own_id()) { return false }
  }

  true
}

pub fn unused_id<T: HasId>(items: [T]) -> Int {
  claim every item in items { item.own_id() != result }

  (items.map(item => item.own_id()).max() else 0) + 1
}
