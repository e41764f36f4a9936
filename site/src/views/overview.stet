// The editor for the game as a whole, which lists its puzzles and items.
import ../rules/game { Game }
import ../state/workshop
import ./contents { Contents }
import ./controls { NameField, Picker, puzzle_choices, room_choices }

pub view Overview(game: Game) {
  <NameField label="Title" part={:whole_game} name={game.title}/>
  <div class="pair">
    <label>
      "Players start in"
      <Picker
        choices={room_choices(game)}
        chosen={game.start}
        on.pick={if value is some(id) { workshop.revise(draft => draft.start = id) }}
      />
    </label>
    <label>
      "And win by"
      <Picker
        choices={puzzle_choices(game)}
        chosen={game.goal}
        on.pick={if value is some(id) { workshop.revise(draft => draft.goal = id) }}
      />
    </label>
  </div>
  <Contents game={game} room={none}/>
  <p class="muted">"Click a room to edit it and its doors, or drag it to another place."</p>
}
