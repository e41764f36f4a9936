// A set of ids in one word, since a search copies and compares a great many of them.

pub const id_count = 64

// Rooms, items and puzzles are each numbered on their own.
pub type Id = Int where 0 <= it < id_count

pub type Flags { bits: u64 = 0 }

pub fn Flags.new() -> Flags {
  claim every id: Id { not result.has(id) }

  Flags {}
}

pub fn Flags.all() -> Flags {
  claim every id: Id { result.has(id) }

  Flags { bits: ~u64(0) }
}

pub fn Flags.all_but(id: Id) -> Flags {
  claim every other: Id { result.has(other) == (other != id) }

  Flags { bits: ~(u64(1) << id) }
}

pub fn Flags.has(self, id: Id) -> Bool { ((@bits >> id) & 1) == 1 }

// How much could still be added, for showing that a loop ends.
pub spec fn Flags.slack(self) -> Int {
  claim result >= 0

  ~@bits
}

pub fn Flags.plus(self, id: Id) -> Flags {
  claim every other: Id { result.has(other) == (other == id or @has(other)) }
  claim if @has(id) { result == self } else { result.slack() < @slack() }

  Flags { bits: @bits | (u64(1) << id) }
}

pub fn Flags.plus_all(self, ids: [Id]) -> Flags {
  claim every other: Id { result.has(other) == (ids.has(other) or @has(other)) }
  claim result.slack() <= @slack()

  var flags = self
  for id in ids { flags = flags.plus(id) }

  flags
}

test "flags hold just the ids that were added" (ids: List<Id>, other: Id) {
  expect Flags().plus_all(ids).has(other) == ids.has(other)
}

test "a full set has every id, but for one that's left out" {
  left_out = each(0..id_count)
  for id in 0..id_count {
    expect Flags.all().has(id) and Flags.all_but(left_out).has(id) == (id != left_out)
  }
}
