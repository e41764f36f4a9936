// Works the page at random, beside a plain model of the draft and the groups.
import random
import test_tabs { BrowserTab, css, open_tab, wait }
import ../pages { expect_crowd, finished_sample, open_saved, register_of, tally }
import ../rules/fixtures { plans_for }
import ../rules/game { Game }
import ../rules/group { Group }
import ../rules/plans { Plan }
import ../rules/traps

with test_tabs

type Step = set_start | set_goal | remedy | undo | redo | send | play | dismiss | reload

data Sent { plan: Plan, group: Group }

type Model {
  draft: Game,
  sent: List<Sent>,
  undone: List<Game> = [],
  done: List<Game> = [],
  highest_dismissed: u32 = 0,
  last_number: u32 = 1,
}

fn started(plan: Plan) -> Sent { Sent { plan, group: plan.start(Limits { risks: 20 }) } }

fn Model.revise(edit self, change: fn(edit Game)) {
  @done.push(@draft)
  @undone.clear()
  change(edit @draft)
}

fn Model.take_step(edit self, tab: BrowserTab, step: Step) {
  match step {
    :set_start => {
      @revise(game => game.start = 1 - game.start)
      tab.click("Design")
      tab.type("Players start in", @draft.rooms[@draft.start].name)
    }
    :set_goal => {
      @revise(game => game.goal = 1 - game.goal)
      tab.click("Design")
      tab.type("And win by", @draft.puzzles[@draft.goal].name)
    }
    :remedy => if @draft.doors[1].is_one_way {
      @revise(game => game.doors[1].is_one_way = false)
      tab.click("Watch group 1")
      tab.click(css(".dead-ends article:first-of-type footer button", text: "Make it two-way"))
    }
    :undo => if @done.pop() is some(earlier) {
      @undone.push(replace(edit @draft, earlier))
      tab.click("Undo")
    }
    :redo => if @undone.pop() is some(later) {
      @done.push(replace(edit @draft, later))
      tab.click("Redo")
    }
    :send => {
      @send()
      tab.type("Group size", "20")
      tab.click("Send in a new group")
      tab.click("Pause")
    }
    :play => if @sent.any(one => one.group.is_playing()) {
      for edit one in @sent { one.group.play_turn() }
      tab.click("Play one turn")
    }
    :dismiss => if @sent.size > 2 {
      number = @sent.remove(1).plan.number
      @highest_dismissed = number
      pages.dismiss(tab, number)
    }
    :reload => if @sent.size > 1 {
      @reload()
      tab.reload()
      tab.click("Pause")
      wait(2s)
    }
  }

  for edit one in @sent { _ = one.group.review(Int.max_value()) }
}

fn Model.send(edit self) {
  @last_number += 1
  new_version = (@sent.map(one => one.plan.version).max() else 0) + 1
  version = @sent.first_where(one => one.plan.game == @draft)?.plan.version else new_version
  @sent.push(started(Plan { number: @last_number, version, size: 20, game: @draft }))
}

fn Model.reload(edit self) {
  @done.clear()
  @undone.clear()
  latest = @sent.remove(@sent.size - 1)
  for edit one in @sent {
    while one.group.is_playing() { one.group.play_turn() }
  }

  @sent.push(started(latest.plan))
}

fn Model.expect_cards(self, tab: BrowserTab) {
  expect tab.stored(:local, "groups") == register_of(@sent.map(one => one.plan), @highest_dismissed)
  expect tab.texts(css(".group small")) == @sent.flat_map(
    one => [
      "version {one.plan.version}",
      "{one.group.players.count(player => player.has_won())} of {one.plan.size} won",
      if one.group.is_playing() { "turn {one.group.turn()}" } else { Text("finished") },
    ].list()
  )
}

test "a new group gets the draft, and no edit, remedy or undo touches those sent before" {
  set_time_limit(120s)
  var rng = random.new(each(0..3))
  first = Plan { number: 1, version: 1, size: 8, game: traps.ferry() }
  var model = Model { draft: first.game, sent: [started(first)] }
  tab = open_saved([first])

  // The first group has to meet its dead end, for there to be a remedy.
  for _ in 0..4 { model.take_step(tab, :play) }

  var steps = Step.all + Step.all.filter(step => step is not :reload) + [:send, :undo, :play, :play]
  rng.shuffle(edit steps)
  for step in steps + [:send, :play] {
    model.take_step(tab, step)
    model.expect_cards(tab)
  }

  for one in model.sent {
    tab.click("Watch group {one.plan.number}")
    expect_crowd(tab, one.group)
  }
}

test "a tab that hears of several changes at once keeps the groups in order" {
  both = plans_for([(traps.ferry(), 4), (traps.goat(), 4)])
  (first, second) = (both[0], both[1])
  tab = open_saved([first])
  tab.store(:local, "groups", register_of([first, second]))
  wait(1s)
  tab.click("Play one turn")
  tab.store(:local, "groups", register_of([Plan { ..first, game: traps.marsh() }, second]))
  wait(1s)
  expect tab.texts(css(".group b")) == ["Group 1", "Group 2"]
  expect stages(tab)[1] == "turn 1"
}

fn stages(tab: BrowserTab) -> List<Text> {
  tab.texts(css(".group .line:last-child small:last-child"))
}

// The attic's searches take many frames, and the goat's hardly any.
test "after a reload, the latest group plays while an earlier one is still being hurried" {
  set_time_limit(120s)
  tab = open_saved(plans_for([(traps.attic(), 8), (traps.goat(), 4)]))
  tab.click("Play one turn")
  expect stages(tab)[0] != "finished" and stages(tab)[1] == "turn 1"
}

// Each leaves a group with searches to make, though it doesn't play by the clock.
type Backlog = after_reload | after_new_look_ahead | from_another_tab

test "the clock only waits for the groups that play by it" {
  set_time_limit(180s)
  all = plans_for([(traps.goat(), 4), (traps.attic(), 8), (traps.goat(), 4)])
  backlog = each(Backlog.all)
  tab = open_saved(if backlog == :from_another_tab { [all[0]] } else { all })
  match backlog {
    :after_reload => {}
    :after_new_look_ahead => {
      wait(20s)
      expect stages(tab)[1] == "finished"
      tab.type("Look ahead", "21")
    }
    :from_another_tab => tab.store(:local, "groups", register_of(all))
  }

  for _ in 0..3 { tab.click("Play one turn") }
  expect stages(tab)[2] == "turn 3"
  if backlog == :from_another_tab { expect stages(tab)[0] == "turn 3" }
}

test "how far to look ahead is remembered" {
  tab = open_tab("/")
  tab.type("Look ahead", "1")
  tab.reload()
  expect tab.value("Look ahead") == "1" and tally(tab) == ["0", "0", "0", "0", "40"]
}

test "a look-ahead that was saved in moves is ignored" {
  tab = open_tab("/")
  tab.store(:local, "look-ahead", each("1", "120"), is_heard: false)
  tab.reload()
  expect tab.value("Look ahead") == "20" and tab.attribute("Look ahead", "max") == "40"
  expect tab.is_visible("Search looks 20 risks ahead") and tally(tab)[1] == "40"
  expect tab.has_text(
    css(".look-ahead small"),
    "A risk is a walk that can’t be taken straight back",
  )
}

test "a tab's findings follow a look-ahead that's set in another" {
  set_time_limit(120s)
  tab = finished_sample()
  other = open_tab("/")
  other.click("Pause")
  other.type("Look ahead", "1")
  wait(2s)
  expect tab.is_visible("Search looks 1 risk ahead") and tab.is_visible("Make 3 remedies")
  expect tab.texts(css(".dead-ends :is(h3, strong)")) == ["Cause not found", "12 players"]
  expect tab.texts(css(".bottlenecks :is(h3, strong)"))[4..] == ["Lure the seal", "7 turns lost"]

  other.type("Look ahead", "2")
  wait(2s)
  expect tab.texts(css(".dead-ends h3")) == ["Feed the cat", "Jetty → Island Beach"]
  expect tab.texts(css(".bottlenecks :is(h3, strong)"))[4..] == ["Lure the seal", "97 turns lost"]
  expect tab.is_visible("Make 5 remedies")
}
