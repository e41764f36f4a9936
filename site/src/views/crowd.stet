// A group's version of the game, with its players wandering about in it.
import extra/zoomable { Zoomable }
import ../rules/group { Group }
import ../rules/names
import ../state/lab
import ./layout
import ./map { GameMap, RoomCard }
import ./pawn { Pawn }

pub view Crowd(group: Group) {
  live game = group.chart.game
  live frame = layout.frame_around(@game.value)

  <div
    class="crowd"
    style.--shape="{@frame.width() / @frame.height()}"
    style.--stride="{min(lab.speed.turn_ms, 500)}ms"
  >
    <Zoomable label="Map of {@game.title}" most={4.0}>
      <GameMap game={@game.value} frame={@frame}>
        for id, _ in @game.rooms key id {
          <RoomCard game={@game.value} frame={@frame} id={id}>
            view note(_thing) {}
          </RoomCard>
        }
        for index, player in group.players key index {
          room = @game.rooms[player.position().room]
          spot = @frame.spot(room.cell, index)
          standing = group.standing(index)
          <span
            class="walker"
            role="img"
            aria-label="{names.of_player(index)}, {room.name}: {standing.label}"
            style.translate="{spot.x.round_to(2)}em {spot.y.round_to(2)}em"
          >
            <Pawn standing={standing} has_left={player.has_given_up()}/>
          </span>
        }
      </GameMap>
    </Zoomable>
  </div>
}
