// What the console has found out from a group so far.
import icons { Icon }
import widgets/toasts
import ../rules/findings { Bottleneck, DeadEnd }
import ../rules/game { Game }
import ../rules/group { Group }
import ../rules/names
import ../rules/player
import ../rules/press { Card }
import ../rules/remedies { Remedy }
import ../rules/words
import ../state/lab
import ../state/spotlight
import ../state/workshop

const bottlenecks_shown = 3

pub view Findings(group: Group) {
  var shows_all = false
  live game = group.chart.game
  live untold = findings.count_untold(group)
  live lesser = max(lab.bottlenecks.size - bottlenecks_shown, 0)
  live worst = lab.bottlenecks[..lab.bottlenecks.size - if @shows_all { 0 } else { @lesser }].list()

  // Checking a move takes a search. These are sorted, so that the searches aren't made again at
  // each turn, or when cards change places.
  live candidates =
    lab.dead_ends.flat_map(end => remedies.for_dead_end(end.cause)).sorted_by(remedy => "{remedy}")
  live on_offer = @candidates.filter(remedy => remedy.is_offered(@game.value, workshop.draft))

  live cures = lab.dead_ends.map(
    end => press.card_of(remedies.for_dead_end(end.cause), remedy => @on_offer.has(remedy))
  )
  live errands = @worst.map(bottleneck => bottleneck.action)
  live aids = @errands.map(
    errand => press.card_of(
      remedies.for_bottleneck(errand),
      remedy => remedy.is_offered(@game.value, workshop.draft),
    )
  )

  <MakeAll played={@game.value} cures={@cures} aids={@aids}/>
  <section class="is-doomed dead-ends">
    <h2><Icon name={icons.skull}/>"Dead ends"</h2>
    for i, dead_end in lab.dead_ends {
      <DeadEndCard game={@game.value} dead_end={dead_end} offered={@cures[i].shown}/>
    }
    if lab.dead_ends.is_empty() {
      <NoneFound group={group}>
        if group.is_playing() {
          "Nobody has walked into one yet. Players turn red here long before they’d notice."
        } else {
          "Nobody in this group walked into one."
        }
      </NoneFound>
    }
  </section>
  <section class="is-stuck bottlenecks">
    <h2><Icon name={icons.hourglass}/>"Bottlenecks"</h2>
    for i, bottleneck in @worst {
      <BottleneckCard
        game={@game.value}
        bottleneck={bottleneck}
        offered={@aids[i].shown}
        most_turns={@worst[0].turns_lost}
      />
    }
    if @lesser > 0 {
      <button
        class="small ghost lesser"
        aria-expanded={@shows_all}
        on.click={@shows_all = not @shows_all}
      >
        if @shows_all { "Show just the three worst" } else { "Show {@lesser} more" }
      </button>
    }
    if @worst.is_empty() {
      <NoneFound group={group}>
        "None so far. One shows here when a player who can still win goes {player.stuck_after} turns without progress."
      </NoneFound>
    }
    if @untold > 0 {
      <p class="nothing untold">
        "The search ran out of room before it could tell what holds up {@untold.with_noun("stuck player", "stuck players")}."
      </p>
    }
  </section>
}

// The dead ends' remedies are chosen apart, since that can take a search, and the bottlenecks
// change places from turn to turn.
view MakeAll(played: Game, cures: [Card], aids: [Card]) {
  live first_cures = press.first_of_each(cures, played, workshop.draft)
  live cured = press.all_applied(@first_cures, workshop.draft)
  live chosen = @first_cures + press.first_of_each(aids, played, @cured)

  if @chosen.is_empty() { return }

  batch = @chosen
  counted = batch.size.with_noun("remedy", "remedies")

  <button
    class="make-all"
    on.click={
      if workshop.revise(game => game = press.all_applied(batch, game)) {
        toasts.show("Made {counted}.", kind: :success)
      }
    }
  >
    <Icon name={icons.list_checks}/>"Make {counted}"
  </button>
}

// The children are the good news, which only holds if the search can see how everyone stands.
view NoneFound(group: Group, children: view()) {
  live unknown = group.standings().count(standing => standing == :unknown)

  <p class="nothing">
    if @unknown > 0 {
      "None found, but {@unknown.with_noun("player is", "players are")} beyond what the search can see."
    } else {
      children()
    }
  </p>
}

view DeadEndCard(game: Game, dead_end: DeadEnd, offered: [Remedy]) {
  <article>
    <header>
      <h3>{words.cause_title(game, dead_end.cause)}</h3>
      <strong>{dead_end.players.size.with_noun("player", "players")}</strong>
      <Follow players={dead_end.players}/>
    </header>
    <p>{words.cause_detail(game, dead_end.cause)}</p>
    <footer>
      <Remedies played={game} offered={offered}/>
    </footer>
  </article>
}

view BottleneckCard(game: Game, bottleneck: Bottleneck, offered: [Remedy], most_turns: Int) {
  <article>
    <header>
      <h3>{words.task_title(game, bottleneck.action)}</h3>
      <strong>"{bottleneck.turns_lost.with_noun("turn", "turns")} lost"</strong>
      <Follow players={bottleneck.players}/>
    </header>
    <div class="meter" style.width="{100 * bottleneck.turns_lost / max(most_turns, 1)}%"></div>
    <p>
      {words.difficulty(game, bottleneck.action)}
      if not bottleneck.players.is_empty() { " {bottleneck.players.size} stuck on it." }
    </p>
    <footer>
      <Remedies
        played={game}
        offered={offered}
        subject={words.task_title(game, bottleneck.action)}
      />
    </footer>
  </article>
}

view Remedies(played: Game, offered: [Remedy], subject: Str = "") {
  for remedy in offered key remedy {
    <RemedyButton played={played} remedy={remedy} subject={subject}/>
  }
}

// A remedy changes the draft, and so only reaches groups that are sent in later.
view RemedyButton(played: Game, remedy: Remedy, subject: Str) {
  is_made = remedy.is_in(workshop.draft)
  label = remedy.label(played)

  <button
    class="small"
    class.made={is_made}
    disabled={is_made}
    aria-label={if subject.is_empty() { label } else { "{label}: {subject}" }}
    on.click={workshop.revise(game => remedy.apply(edit game))}
  >
    if is_made { <Icon name={icons.check}/> }
    {label}
  </button>
}

view Follow(players: [Size]) {
  if players.first() is some(index) {
    name = names.of_player(index)
    <button
      class="small ghost icon"
      aria-label="Follow {name}"
      data-tip="Follow {name}, who’s one of them"
      on.click={spotlight.follow(index)}
    >
      <Icon name={icons.user_search}/>
    </button>
  }
}

pub view LookAhead() {
  <label class="look-ahead">
    <span>"Search looks " <b>{lab.look_ahead.with_noun("risk", "risks")}</b> " ahead"</span>
    <input
      type="range"
      aria-label="Look ahead"
      min="0"
      max={lab.furthest_look_ahead}
      value={lab.look_ahead}
      on.input={lab.set_look_ahead(value)}
    />
    <small>
      "A risk is a walk that can’t be taken straight back, or a puzzle, other than the goal, that uses up an item which another unsolved puzzle needs. "
      "A search that’s cut short leaves its player unknown."
    </small>
  </label>
}
