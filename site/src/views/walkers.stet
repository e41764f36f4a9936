// The players on the map.
import icons { Icon }
import ../rules/group { Group }
import ../rules/names
import ../rules/player { Player }
import ../state/lab
import ../state/spotlight
import ./layout { Frame }
import ./pawn { Pawn }

// One player at a time thinks aloud, for this many turns.
const turns_to_a_remark = 8

data Remark { speaker: Size, words: Text }

pub view Walkers(group: Group, frame: Frame) {
  live can_be_read = group.is_playing() and lab.speed != :fast and spotlight.player is none
  live remark = if @can_be_read { overheard(group) } else { none }

  for index, player in group.players key index {
    is_followed = spotlight.player == index
    shown = spotlight.steps_shown(index, player.history.steps.size)
    room = group.game().rooms[player.history.position_at(shown).room]
    spot = frame.spot(room.cell, index, group.players.size)
    standing = group.standing_at(index, shown)
    <button
      class="plain walker"
      tabindex="-1"
      class.followed={is_followed}
      class.dimmed={spotlight.player is not none and not is_followed}
      aria-label="{names.of_player(index)}, {room.name}: {standing.label}"
      style.--lean="{(20.0 + 60.0 * spot.x / frame.width()).round()}%"
      style.translate="{spot.x.round_to(2)}em {spot.y.round_to(2)}em"
      on.click={spotlight.follow(index)}
    >
      <Pawn standing={standing} has_left={player.had_left_after_steps(shown)}/>
      if is_followed {
        <span class="bubble">{names.of_player(index)}</span>
      } else if @remark is some(remark) and remark.speaker == index {
        <span class="bubble">{remark.words}</span>
      } else if is_following_a_hint(player) {
        <Icon name={icons.lightbulb} class="idea"/>
      }
    </button>
  }
}

fn is_following_a_hint(player: Player) -> Bool {
  steps = player.history.steps
  player.is_playing() and steps.size >= 2 and steps[steps.size - 2].event is :hinted(_)
}

fn overheard(group: Group) -> Remark? {
  turn = group.turn() - group.turn() % turns_to_a_remark
  for offset in 0..group.players.size {
    speaker = (turn + offset) % group.players.size
    step = group.players[speaker].history.steps.first_where(step => step.turn == turn) else continue
    match step.event {
      :tried(item, _) => return Remark {
        speaker,
        words: "Maybe the {group.game().items[item].name}?",
      }
      :hinted(_) => return Remark { speaker, words: "Oh, a hint!" }
      :gave_up => return Remark { speaker, words: "I give up." }
      else => {}
    }
  }

  none
}
