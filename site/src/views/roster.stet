// Every player in a group, in a table to sort and filter.
import fields
import extra/data_table
import ../rules/findings
import ../rules/group { Group, Standing }
import ../rules/names
import ../rules/words
import ../state/spotlight
import ./pawn { Pawn }

data Entry {
  index: Size,
  name: Text,
  temperament: Text,
  standing: Standing,
  has_left: Bool,
  trouble: Text,
  room: Text,
  solved: Int,
  turns: Int,
}

Entry is fields.Fields

fn entry_for(group: Group, index: Size) -> Entry {
  (game, player) = (group.game(), group.players[index])
  Entry {
    index,
    name: names.of_player(index),
    temperament: player.mind.temperament.label,
    standing: group.standing(index),
    has_left: player.has_given_up(),
    trouble: trouble_of(group, index),
    room: words.room(game, player.position().room),
    solved: game.puzzles.count((id, _) => player.position().solved.has(id)),
    turns: player.turns_played(),
  }
}

fn trouble_of(group: Group, index: Size) -> Text {
  if findings.cause_of_loss(group, index) is some(cause) {
    return words.cause_title(group.game(), cause)
  }

  findings.held_up_by(group, index).map(errand => words.errand_title(group.game(), errand)) else ""
}

pub view Roster(group: Group) {
  live standings =
    Standing.all.map(one => data_table.FilterOption { value: one.name, label: one.label })
  live columns = [
    data_table.column("name", "Player", width: 84),
    data_table.column("temperament", "Style", filter: true, width: 92),
    data_table.column("standing", "Standing", options: @standings, width: 232),
    data_table.column("trouble", "Trouble", width: 165),
    data_table.column("room", "Room", width: 108),
    data_table.column("solved", "Solved", width: 88),
    data_table.column("turns", "Turns", width: 64),
  ]
  live entries = List.filled_by(group.players.size, index => entry_for(group, index))
  live table = data_table.table(@entries, entry => entry.name, @columns, is_paged: false)

  <div class="roster">
    <div class="row">
      <data_table.Search table={@table}/>
      <data_table.Filter table={@table} field="standing"/>
      <data_table.Filter table={@table} field="temperament"/>
    </div>
    <data_table.Table table={@table} label="Players" cards={false} class="players pin-first">
      view cell(entry, field) {
        match field {
          "name" => {
            <button
              class="link"
              aria-current={spotlight.player == entry.index}
              on.click={spotlight.follow(entry.index)}
            >
              {entry.name}
            </button>
          }
          "standing" => {
            <span class="standing">
              <Pawn standing={entry.standing} has_left={entry.has_left}/>
              {entry.standing.label}
              if entry.has_left { <small>" (gave up)"</small> }
            </span>
          }
          else => "{@table.cell_text(entry, field)}"
        }
      }
    </data_table.Table>
  </div>
}
