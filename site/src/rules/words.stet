// Puts what happens in a game into words.
import ./causes { Cause }
import ./flags { Id }
import ./game { Game }
import ./history { Event }
import ./play { Action, Errand }

pub fn puzzle(game: Game, id: Id) -> Text { "“{game.puzzles[id].name}”" }

pub fn item(game: Game, id: Id) -> Text { "the {game.items[id].name}" }

pub fn room(game: Game, id: Id) -> Text { game.rooms[id].name }

// It fits after "to", as in "pick up the oars".
pub fn action(game: Game, what: Action) -> Text {
  match what {
    :go(id) => "go to {room(game, id)}"
    :pick_up(id) => "pick up {item(game, id)}"
    :solve(id) => "solve {puzzle(game, id)}"
  }
}

pub fn never_comes_back(game: Game, ids: [Id]) -> Text {
  names = ids.map(id => item(game, id))
  last = names.last() else panic("the note is about some item")
  listed = if names.size == 1 { last } else { "{names[..names.size - 1].join(", ")} and {last}" }
  "An item doesn’t come back once it’s used up, so one that’s needed again must be entered as a second item. That goes for {listed}."
}

pub fn event(game: Game, what: Event) -> Text {
  match what {
    :did(:go(id)) => "Went to {room(game, id)}"
    :did(:pick_up(id)) => "Picked up {item(game, id)}"
    :did(:solve(id)) => "Solved {puzzle(game, id)}"
    :hinted(suggested) => "Hint: {action(game, suggested)}"
    :overlooked(id) => "Overlooked {item(game, id)}"
    :missed_clue(id) => "Missed the clue to {puzzle(game, id)}"
    :tried(id, target) => "Tried {item(game, id)} on {puzzle(game, target)}"
    :paced => "Paced about, with no way out"
    :gave_up => "Gave up"
  }
}

pub fn errand_title(game: Game, errand: Errand) -> Text {
  match errand {
    :pick_up(id) => "Find {item(game, id)}"
    :solve(id) => game.puzzles[id].name
  }
}

pub fn difficulty(game: Game, errand: Errand) -> Text {
  match errand {
    :pick_up(id) => {
      found = game.items[id]
      place = found.room.map(at => ", in {room(game, at)}") else ""
      "{found.visibility.label}{place}."
    }
    :solve(id) => "{game.puzzles[id].clue.label} clue, in {room(game, game.puzzles[id].room)}."
  }
}

pub fn cause_title(game: Game, cause: Cause) -> Text {
  match cause.site() {
    :puzzle(id) => game.puzzles[id].name
    :door(from, to) => "{room(game, from)} → {room(game, to)}"
    :start => "Lost from the start"
    :unknown => "Cause not found"
  }
}

pub fn cause_detail(game: Game, cause: Cause) -> Text {
  match cause {
    :spent(_, id, needed_for) =>
      "It uses up {item(game, id)}, which {puzzle(game, needed_for)} still needs."
    :no_way_back(_, _, some(undone)) =>
      "It’s one way, and they had yet to {action(game, undone.action())}."
    :no_way_back(_, _, none) => "It’s one way, and no win lies beyond it."
    :past_helping(_, _) =>
      "It’s one way, and nothing that they could still have done would have won beyond it."
    :unexplained_puzzle(_) => "It loses the game, but the search couldn’t tell what was missing."
    :unexplained_door(_, _) => "It’s one way, but the search couldn’t tell what was missing."
    :from_the_start => "No sequence of actions wins this version."
    :untraced(:too_far) =>
      "Just before, the search saw no win either. Looking further ahead may find the mistake."
    :untraced(:too_many_positions) =>
      "Just before, the search ran out of room, so the mistake may have come earlier."
  }
}
