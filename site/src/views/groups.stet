// A card for each group that has been sent in, and one for the next.
import icons { Icon }
import widgets/menus
import ../rules/group { Group, Standing }
import ../rules/headcount { Headcount }
import ../rules/plans { GroupSize }
import ../rules/runs { Run }
import ../state/lab
import ../state/register
import ../state/screen
import ../state/workshop

const group_sizes: List<GroupSize> = [20, 40, 100]

pub view Groups() {
  <div class="strip">
    <div class="cards" role="group" aria-label="Groups">
      for run in lab.runs key run.plan.number { <GroupCard run={run}/> }
      if lab.runs is [only] {
        <p class="tip">
          "Simulated players are testing " <b>"“{only.plan.game.title}”"</b> ". "
          "Click one to follow them. When they run into trouble, try a remedy and send in a new group."
        </p>
      } else if lab.runs.is_empty() {
        <p class="tip">
          "Add rooms, leave items in them, and say what each puzzle needs. Then send in a group to try it."
        </p>
      }
    </div>
    <NextGroup/>
  </div>
}

view GroupCard(run: Run) {
  live heads = Headcount(run.group)
  live stage = if run.group.is_playing() { "turn {run.group.turn()}" } else { "finished" }

  <button
    class="plain group"
    id="group-{run.plan.number}"
    aria-label="Watch group {run.plan.number}"
    aria-pressed={lab.watched?.plan.number == run.plan.number}
    on.click={
      lab.watch(run.plan.number)
      screen.show_players()
    }
  >
    <span class="line">
      <b>"Group {run.plan.number}"</b><small>"version {run.plan.version}"</small>
    </span>
    <StandingBar heads={@heads}/>
    <span class="line">
      <small>"{@heads.of(:won)} of {run.plan.size} won"</small><small>{@stage}</small>
    </span>
  </button>
}

view StandingBar(heads: Headcount) {
  <span class="bar">
    for standing in Standing.all {
      <span class="is-{standing.name}" style.flex-grow={heads.of(standing)}></span>
    }
  </span>
}

view NextGroup() {
  var size: GroupSize = register.usual_group_size

  action send() {
    restart if running

    lab.send_group(@size)
    screen.show_players()
    await next_draw()
    if lab.watched is some(run) { Window.scroll_into_view("group-{run.plan.number}") }
  }

  <div class="next">
    <div class="line">
      <Changes/>
      <button
        class="ghost icon small"
        aria-label="Undo"
        data-tip="Undo"
        disabled={not workshop.can_undo}
        on.click={workshop.undo_edit()}
      >
        <Icon name={icons.undo_2}/>
      </button>
      <button
        class="ghost icon small"
        aria-label="Redo"
        data-tip="Redo"
        disabled={not workshop.can_redo}
        on.click={workshop.redo_edit()}
      >
        <Icon name={icons.redo_2}/>
      </button>
    </div>
    <div class="line">
      <select aria-label="Group size" value={edit @size}>
        for choice in group_sizes { <option value={choice}>"{choice} players"</option> }
      </select>
      <button class="primary" on.click={send()}>
        <Icon name={icons.users}/>"Send in a new group"
      </button>
    </div>
  </div>
}

view Changes() {
  <div class="changes">
    if lab.unplayed_changes.is_empty() {
      <small>
        if lab.runs.is_empty() {
          "No group has been sent in"
        } else {
          "No changes since the last group"
        }
      </small>
    } else {
      <menus.Popover popup_label="Changes for the next group" class="link">
        view label() {
          "{lab.unplayed_changes.size.with_noun("change", "changes")} for the next group"
        }
        <ul class="pending">
          for i, change in lab.unplayed_changes key i { <li>{change}</li> }
        </ul>
        <small>"Those who are already playing keep the version that they started."</small>
      </menus.Popover>
    }
  </div>
}
