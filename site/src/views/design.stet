// The screen where the makers describe their game.
import ../rules/game { Game }
import ../rules/shortest
import ../rules/supply
import ../rules/ways
import ../rules/words
import ../state/selection
import ../state/workshop
import ./blueprint { Blueprint }
import ./item_editor { ItemEditor }
import ./overview { Overview }
import ./pawn { Pawn }
import ./puzzle_editor { PuzzleEditor }
import ./room_editor { RoomEditor }
import ./shelf { Shelf }

pub view Design() {
  <div class="workspace">
    <div class="panel stage">
      <header>
        <hgroup><h2>{workshop.draft.title}</h2><Audit game={workshop.draft}/></hgroup>
        <Shelf/>
      </header>
      <Blueprint game={workshop.draft}/>
    </div>
    <aside class="panel side" tabindex="-1">
      <div class="scrolls editor" key={selection.current}>
        match selection.current {
          :room(id) => <RoomEditor game={workshop.draft} id={id}/>
          :item(id) => <ItemEditor game={workshop.draft} id={id}/>
          :puzzle(id) => <PuzzleEditor game={workshop.draft} id={id}/>
          :whole_game => <Overview game={workshop.draft}/>
        }
      </div>
    </aside>
  </div>
}

view Audit(game: Game) {
  live verdict = ways.audit(game)
  live not_coming_back = supply.all_that_seem_to_come_back(game)

  <p class="audit" role="status">
    match @verdict {
      :winnable(way) => {
        <Pawn standing={:won}/>
        "It can be won, in {shortest.count_moves(way.route).with_noun("move", "moves")} {if way.is_shortest { "at best" } else { "or fewer" }}."
      }
      :unwinnable => {
        <Pawn standing={:doomed}/>"It can’t be won: no sequence of actions reaches the goal."
      }
      :unknown(_) => {
        <Pawn standing={:unknown}/>
        "Whether it can be won is unknown: it’s too large to search to the end."
      }
    }
  </p>
  if @verdict is not :winnable(_) and not @not_coming_back.is_empty() {
    <p class="warning used-up" role="status">{words.never_comes_back(game, @not_coming_back)}</p>
  }
}
