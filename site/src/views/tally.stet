// How many of a group are in each standing. It's the map's key too.
import ../rules/group { Group, Standing }
import ../rules/headcount { Headcount }
import ./pawn { Pawn }

pub view Tally(group: Group) {
  live heads = Headcount(group)

  <dl class="tally">
    for standing in Standing.all {
      gave_up = @heads.given_up(standing)
      <div class="is-{standing.name}">
        <dt><Pawn standing={standing}/>{standing.label}</dt>
        <dd class="count">"{@heads.of(standing)}"</dd>
        if gave_up > 0 {
          <dd class="gave-up"><Pawn standing={standing} has_left={true}/>"{gave_up} gave up"</dd>
        }
      </div>
    }
  </dl>
}
