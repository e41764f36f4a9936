// How many of a group are in each standing. It's the map's key too.
import ../rules/group { Group, Standing }
import ./pawn { Pawn }

pub view Tally(group: Group) {
  live standings = group.standings()

  <dl class="tally">
    for standing in Standing.all {
      gave_up = count_given_up(group, standing)
      <div class="is-{standing.name}">
        <dt><Pawn standing={standing}/>{standing.label}</dt>
        <dd class="count">"{@standings.count(other => other == standing)}"</dd>
        if gave_up > 0 {
          <dd class="gave-up"><Pawn standing={standing} has_left={true}/>"{gave_up} gave up"</dd>
        }
      </div>
    }
  </dl>
}

fn count_given_up(group: Group, standing: Standing) -> Int {
  var count = 0
  for index, player in group.players {
    if player.has_given_up() and group.standing(index) == standing { count += 1 }
  }

  count
}
