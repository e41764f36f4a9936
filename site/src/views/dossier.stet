// One player's story: where they stand, what the search made of it, and all that they've done.
import icons { Icon }
import ../rules/findings
import ../rules/game { Game }
import ../rules/group { Group, Standing }
import ../rules/history { Event }
import ../rules/names
import ../rules/play { Position }
import ../rules/risks
import ../rules/search { Verdict }
import ../rules/shortest
import ../rules/walks { Stop }
import ../rules/ways
import ../rules/words
import ../state/spotlight
import ./pawn { Pawn }

pub view Dossier(group: Group, index: Size) {
  live game = group.chart.game
  live shown = spotlight.steps_shown(index, group.players[index].history.steps.size)
  live position = group.players[index].history.position_at(@shown)
  live standing = group.standing_at(index, @shown)
  live has_lost = group.reviews[index].lost_after is some(steps_taken) and steps_taken <= @shown
  live held = @game.items.filter((id, _) => @position.holds(id)).map((_, item) => item.name)

  player = group.players[index]

  <header>
    <Pawn standing={@standing} has_left={player.had_left_after_steps(@shown)}/>
    <div>
      <h2>{names.of_player(index)}</h2>
      <p>"{player.mind.temperament.label}, with patience for {player.mind.patience} turns"</p>
    </div>
    <button class="ghost icon" aria-label="Back to the findings" on.click={spotlight.clear()}>
      <Icon name={icons.x}/>
    </button>
  </header>
  <div class="verdict is-{@standing.name}">
    <h3>{@standing.label}</h3>
    if @standing != :won {
      <Reasons
        game={@game.value}
        from={@position}
        verdict={group.chart.verdict(@position)}
        look_ahead={group.chart.limits.risks}
      />
    }
    if @has_lost and findings.cause_of_loss(group, index) is some(cause) {
      <p>
        <b>"{words.cause_title(@game.value, cause)}. "</b>{words.cause_detail(@game.value, cause)}
      </p>
    }
  </div>
  <Timeline group={group} index={index} shown={@shown}/>
  <p class="whereabouts">
    "In {words.room(@game.value, @position.room)}, carrying {if @held.is_empty() { "nothing" } else { @held.join(", ") }}."
  </p>
  <Diary group={group} index={index} shown={@shown}/>
}

view Reasons(game: Game, from: Position, verdict: Verdict?, look_ahead: Size) {
  match verdict {
    some(:winnable(taken)) => <WayToAWin game={game} from={from} taken={taken}/>
    some(:unwinnable(positions)) => {
      <p>
        "The search finished after {positions.with_noun("position", "positions")}, and found no win."
      </p>
    }
    some(:unknown(:too_far)) => {
      <p>
        "The search found no win within {look_ahead.with_noun("risk", "risks")}, but there’s more beyond."
      </p>
    }
    some(:unknown(:too_many_positions)) => {
      <p>"The search found no win before it ran out of room, so there may still be one."</p>
    }
    none => { <p>"The search hasn’t got to this position yet."</p> }
  }
}

view WayToAWin(game: Game, from: Position, taken: List<Stop>) {
  // This takes a search, so it's only worked out again when the player has moved.
  live way = ways.to_win(game, from, taken)
  live moves = shortest.count_moves(@way.route).with_noun("move", "moves")

  <details>
    <summary>
      if @way.is_shortest {
        "The search found a win {@moves} away."
      } else {
        "The search found a win, in {@moves} or fewer."
      }
    </summary>
    <ol>
      for i, is_risk in risks.marks_for(game, from, @way.route) key i {
        <li>
          {words.action(game, @way.route[i])}
          if is_risk { " " <b class="risk">"(a risk)"</b> }
        </li>
      }
    </ol>
  </details>
}

// A run of positions, one after another, in which the player had the same standing.
data Stretch { key from: Size, length: Size, standing: Standing }

fn stretches(group: Group, index: Size) -> List<Stretch> {
  var found = List<Stretch>()
  for steps_taken in 0..=group.players[index].history.steps.size {
    standing = group.standing_at(index, steps_taken)
    if edit found.last() is some(stretch) and stretch.standing == standing {
      stretch.length += 1
    } else {
      found.push(Stretch { from: steps_taken, length: 1, standing })
    }
  }

  found
}

view Timeline(group: Group, index: Size, shown: Size) {
  live last_step = group.players[index].history.steps.size

  <div class="timeline">
    <div class="ribbon" aria-hidden="true">
      for stretch in stretches(group, index) {
        <span class="is-{stretch.standing.name}" style.flex-grow={stretch.length}></span>
      }
    </div>
    <input
      type="range"
      aria-label="Rewind"
      min="0"
      max={@last_step}
      value={shown}
      on.input={spotlight.rewind_to(value)}
    />
    <div class="row">
      <span class="turn">"Turn {group.players[index].history.turn_at(shown)}"</span>
      if group.reviews[index].lost_after is some(steps_taken) {
        <button
          class="small"
          disabled={shown == steps_taken}
          on.click={spotlight.rewind_to(steps_taken)}
        >
          if findings.moment_of_loss(group, index) is none {
            "Rewind to the first sign"
          } else {
            "Rewind to the loss"
          }
        </button>
      }
      <button class="small" disabled={spotlight.rewound_to is none} on.click={spotlight.catch_up()}>
        "Latest"
      </button>
    </div>
  </div>
}

view Diary(group: Group, index: Size, shown: Size) {
  live lost_at = findings.moment_of_loss(group, index)

  history = group.players[index].history

  <ol class="diary" aria-label="History, latest first">
    for at in reverse 0..shown {
      step = history.steps[at]
      <li
        class.did={step.event is :did(_)}
        class.hinted={step.event is :hinted(_)}
        class.fatal={@lost_at == at + 1}
      >
        <small>"{step.turn}"</small>
        <Icon name={event_icon(step.event)}/>
        <span>{words.event(history.game.value, step.event)}</span>
      </li>
    }
  </ol>
}

fn event_icon(event: Event) -> icons.Drawing {
  match event {
    :did(:go(_)) | :paced => icons.footprints
    :did(:pick_up(_)) => icons.package
    :did(:solve(_)) => icons.puzzle
    :hinted(_) => icons.lightbulb
    :overlooked(_) | :missed_clue(_) => icons.eye_off
    :tried(_, _) => icons.wrench
    :gave_up => icons.log_out
  }
}
