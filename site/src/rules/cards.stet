// Which remedies each finding's card shows.
import ./causes { Cause }
import ./flags { Id }
import ./game { Game }
import ./play { Errand }
import ./remedies { Remedy }

pub type Finding = dead_end(Cause) | bottleneck(Errand)

pub fn Finding.remedies(self) -> List<Remedy> {
  match self {
    :dead_end(cause) => remedies.for_dead_end(cause)
    :bottleneck(errand) => remedies.for_bottleneck(errand)
  }
}

// `shown` are a finding's buttons and ticks. `missing` is the item that its players left behind,
// whether or not its move is on offer.
pub type Card { pub readonly shown: List<Remedy>, pub readonly missing: Id? }
  // A card offers to move no other item.
  claim every remedy in @shown {
    if remedy is :move_item(item, _) { @missing == item }
  }

// The moves that these dead ends suggest. The list stays the same when their cards change places,
// so that the page doesn't search them again.
pub fn moves_for(causes: [Cause]) -> List<Remedy> {
  var moves = Set<(Id, Id)>()
  for remedy in causes.flat_map(remedies.for_dead_end) {
    if remedy is :move_item(item, room) { moves.add((item, room)) }
  }

  moves.keys().sorted().map(((item, room)) => Remedy.move_item(item, room))
}

// What the draft has on offer for the findings from the version `played`. Checking a move takes a
// search, so that's done once, for those from `moves_for`. A card then takes none.
pub type Offers { pub readonly played: Game, pub readonly draft: Game, moves: List<Remedy> }

pub fn Offers.new(played: Game, draft: Game, moves: [Remedy]) -> Offers {
  Offers { played, draft, moves: moves.filter(move => move.is_offered(played, draft)) }
}

pub fn Offers.card(self, finding: Finding) -> Card {
  Card {
    shown: finding.remedies().filter(remedy => @has(remedy)),
    missing: if finding is :dead_end(cause) { cause.missing_item() } else { none },
  }
}

fn Offers.has(self, remedy: Remedy) -> Bool {
  if remedy.is_a_move() { @moves.has(remedy) } else { remedy.is_offered(@played, @draft) }
}
