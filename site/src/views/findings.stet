// What the console has found out from a group so far.
import icons { Icon }
import ../rules/cards { Finding, Offers }
import ../rules/findings { Bottleneck, DeadEnd }
import ../rules/game { Game }
import ../rules/group { Group }
import ../rules/headcount { Headcount }
import ../rules/names
import ../rules/player
import ../rules/remedies { Remedy }
import ../rules/words
import ../state/lab
import ../state/spotlight
import ../state/workshop
import ./make_all { MakeAll }

const bottlenecks_shown = 3

pub view Findings(group: Group) {
  var shows_all = false
  live game = group.chart.game
  live untold = findings.count_untold(group)
  live lesser = max(lab.bottlenecks.size - bottlenecks_shown, 0)
  live worst = lab.bottlenecks[..lab.bottlenecks.size - if @shows_all { 0 } else { @lesser }].list()

  // The findings' figures change at each turn, but these seldom do, and so nor do the offers.
  live causes = lab.dead_ends.map(end => end.cause)
  live errands = @worst.map(bottleneck => bottleneck.errand)
  live moves = cards.moves_for(@causes)
  live offers = Offers(@game.value, workshop.draft, @moves)

  <MakeAll offers={@offers} causes={@causes} errands={@errands}/>
  <section class="is-doomed dead-ends">
    <h2><Icon name={icons.skull}/>"Dead ends"</h2>
    for dead_end in lab.dead_ends { <DeadEndCard offers={@offers} dead_end={dead_end}/> }
    if lab.dead_ends.is_empty() {
      <NoneFound group={group}>
        if group.is_playing() {
          "Nobody has walked into one yet. Players turn red here long before they’d notice."
        } else {
          "Nobody in this group walked into one."
        }
      </NoneFound>
    }
  </section>
  <section class="is-stuck bottlenecks">
    <h2><Icon name={icons.hourglass}/>"Bottlenecks"</h2>
    for bottleneck in @worst {
      <BottleneckCard offers={@offers} bottleneck={bottleneck} most_turns={@worst[0].turns_lost}/>
    }
    if @lesser > 0 {
      <button
        class="small ghost lesser"
        aria-expanded={@shows_all}
        on.click={@shows_all = not @shows_all}
      >
        if @shows_all { "Show just the three worst" } else { "Show {@lesser} more" }
      </button>
    }
    if @worst.is_empty() {
      <NoneFound group={group}>
        "None so far. One shows here when a player who can still win goes {player.stuck_after} turns without progress."
      </NoneFound>
    }
    if @untold > 0 {
      <p class="nothing untold">
        "The search ran out of room before it could tell what holds up {@untold.with_noun("stuck player", "stuck players")}."
      </p>
    }
  </section>
}

// The children are the good news, which only holds if the search can see how everyone stands.
view NoneFound(group: Group, children: view()) {
  live unknown = Headcount(group).of(:unknown)

  <p class="nothing">
    if @unknown > 0 {
      "None found, but {@unknown.with_noun("player is", "players are")} beyond what the search can see."
    } else {
      children()
    }
  </p>
}

view DeadEndCard(offers: Offers, dead_end: DeadEnd) {
  <article>
    <header>
      <h3>{words.cause_title(offers.played, dead_end.cause)}</h3>
      <strong>{dead_end.players.size.with_noun("player", "players")}</strong>
      <Follow players={dead_end.players}/>
    </header>
    <p>{words.cause_detail(offers.played, dead_end.cause)}</p>
    <footer>
      <Remedies offers={offers} finding={:dead_end(dead_end.cause)}/>
    </footer>
  </article>
}

view BottleneckCard(offers: Offers, bottleneck: Bottleneck, most_turns: Int) {
  title = words.errand_title(offers.played, bottleneck.errand)

  <article>
    <header>
      <h3>{title}</h3>
      <strong>"{bottleneck.turns_lost.with_noun("turn", "turns")} lost"</strong>
      <Follow players={bottleneck.players}/>
    </header>
    <div class="meter" style.width="{100 * bottleneck.turns_lost / max(most_turns, 1)}%"></div>
    <p>
      {words.difficulty(offers.played, bottleneck.errand)}
      if not bottleneck.players.is_empty() { " {bottleneck.players.size} stuck on it." }
    </p>
    <footer>
      <Remedies offers={offers} finding={:bottleneck(bottleneck.errand)} subject={title}/>
    </footer>
  </article>
}

view Remedies(offers: Offers, finding: Finding, subject: Str = "") {
  for remedy in offers.card(finding).shown key remedy {
    <RemedyButton played={offers.played} remedy={remedy} subject={subject}/>
  }
}

// A remedy changes the draft, and so only reaches groups that are sent in later.
view RemedyButton(played: Game, remedy: Remedy, subject: Str) {
  is_made = remedy.is_in(workshop.draft)
  label = remedy.label(played)

  <button
    class="small"
    class.made={is_made}
    disabled={is_made}
    aria-label={if subject.is_empty() { label } else { "{label}: {subject}" }}
    on.click={workshop.revise(game => remedy.apply(edit game))}
  >
    if is_made { <Icon name={icons.check}/> }
    {label}
  </button>
}

view Follow(players: [Size]) {
  if players.first() is some(index) {
    name = names.of_player(index)
    <button
      class="small ghost icon"
      aria-label="Follow {name}"
      data-tip="Follow {name}, who’s one of them"
      on.click={spotlight.follow(index)}
    >
      <Icon name={icons.user_search}/>
    </button>
  }
}

pub view LookAhead() {
  <label class="look-ahead">
    <span>"Search looks " <b>{lab.look_ahead.with_noun("risk", "risks")}</b> " ahead"</span>
    <input
      type="range"
      aria-label="Look ahead"
      min="0"
      max={lab.furthest_look_ahead}
      value={lab.look_ahead}
      on.input={lab.set_look_ahead(value)}
    />
    <small>
      "A risk is a walk that can’t be taken straight back, or a puzzle, other than the goal, that uses up an item which another unsolved puzzle needs. "
      "A search that’s cut short leaves its player unknown."
    </small>
  </label>
}
