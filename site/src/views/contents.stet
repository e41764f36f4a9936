// The puzzles and items of a room, or of the whole game, with buttons to add more.
import icons { Icon }
import ../rules/flags { Id }
import ../rules/game { Game }
import ../state/selection

pub view Contents(game: Game, room: Id?) {
  live home = room else game.start

  <section>
    <h3>"Puzzles"</h3>
    <div>
      for id, puzzle in game.puzzles key id {
        if room is some(only) and puzzle.room != only { continue }
        <button class="small puzzle" on.click={selection.open(:puzzle(id))}>{puzzle.name}</button>
      }
      <button class="small ghost" on.click={selection.add_puzzle(@home)}>
        <Icon name={icons.plus}/>"Add a puzzle"
      </button>
    </div>
  </section>
  <section>
    <h3>"Items"</h3>
    <div>
      for id, item in game.items key id {
        if room is some(only) and item.room != only { continue }
        <button class="small" on.click={selection.open(:item(id))}>{item.name}</button>
      }
      <button class="small ghost" on.click={selection.add_item(@home)}>
        <Icon name={icons.plus}/>"Add an item"
      </button>
    </div>
  </section>
}
