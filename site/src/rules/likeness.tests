import random
import ./edits
import ./fixtures
import ./game { Scenery }
import ./luck { Difference }
import ./runs
import ./sample
import ./search { Limits }
import ./tweaks { Target, Tweak, turned }

// What's said of a finished group on each of these games.
fn difference_between(earlier: Game, later: Game) -> Difference {
  var both = runs.start_all(fixtures.plans_for([(earlier, 2), (later, 2)]), Limits { risks: 0 })
  for edit run in both {
    while run.group.is_playing() { run.play_turn() }
  }

  luck.compare(both[0], both[1])?.difference else panic("both have finished")
}

// Each way that README.md lets two versions differ without affecting play.
type Look = title | names | scenery | cells | door_order | door_ends | lists

fn restyled(game: Game, looks: Set<Look>, edit rng: random.Rng) -> Game {
  var other = copy game
  for look in looks {
    match look {
      :title => other.title = "Another title"
      :names => {
        for id, edit room in other.rooms { room.name = "Place {id}" }
        for id, edit item in other.items { item.name = "thing {id}" }
        for id, edit puzzle in other.puzzles { puzzle.name = "Task {id}" }
      }
      :scenery => for _, edit room in other.rooms { room.scenery = Scenery.all[rng.below(12)] }
      :cells => for id in game.rooms.keys() {
        edits.move_room(edit other, id, Cell { column: rng.below(8), row: rng.below(8) })
      }
      :door_order => rng.shuffle(edit other.doors)
      :door_ends => for edit door in other.doors {
        if not door.is_one_way and rng.chance(0.5) { door = turned(door) }
      }
      :lists => for _, edit puzzle in other.puzzles {
        rng.shuffle(edit puzzle.needs)
        rng.shuffle(edit puzzle.uses_up)
        rng.shuffle(edit puzzle.after)
        rng.shuffle(edit puzzle.gives)
      }
    }
  }

  other
}

test "versions that differ only in looks never go by the counts" (seed: Int, looks: Set<Look>) {
  var rng = random.new(seed)
  game = fixtures.random_game(seed)
  other = restyled(game, looks, edit rng)
  expect difference_between(game, other) == if other == game { :same_version } else { :same_play }
}

test "a difference that affects play goes by the counts, whatever looks come with it" (
  seed: Int,
  looks: Set<Look>,
) {
  var rng = random.new(seed)
  game = fixtures.random_game(seed)
  for what in Tweak.all {
    var tweaked = copy game
    what.apply(edit tweaked, Target.drawn(game, edit rng))
    if tweaked == game { continue }
    other = restyled(tweaked, looks, edit rng)
    difference = if rng.chance(0.5) {
      difference_between(game, other)
    } else {
      difference_between(other, game)
    }

    expect difference is :could_be_luck | :more_won | :fewer_won
  }
}

// As when it's deleted and entered again.
fn listed_last<T: Copy>(edit things: Map<Id, T>, id: Id) {
  thing = copy things[id]
  things.retain((other, _) => other != id)
  things[id] = thing
}

test "the order of Design's lists only counts among a room's items, or its hinted puzzles" {
  var game = sample.last_light()
  game.puzzles[sample.bribe_boatman].has_hint = true
  var other = Game { ..game, title: "Another title" }
  listed_last(edit other.rooms, sample.market)
  listed_last(edit other.items, sample.coin)
  listed_last(edit other.items, sample.rum)
  listed_last(edit other.puzzles, sample.bribe_boatman)
  expect difference_between(game, other) == :same_play

  if each(true, false) {
    listed_last(edit other.items, sample.herring)
  } else {
    game.puzzles[sample.rig_boat].has_hint = true
    other.puzzles[sample.rig_boat].has_hint = true
  }

  expect difference_between(game, other) == :could_be_luck
}
