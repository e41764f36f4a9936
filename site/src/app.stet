import icons { Icon }
import widgets/dialog
import widgets/tabs
import widgets/toasts
import widgets/tooltips
import ./state/lab
import ./state/register
import ./state/screen { Screen }
import ./state/unread
import ./state/workshop
import ./views/compare { Compare }
import ./views/crowd { Crowd }
import ./views/design { Design }
import ./views/groups { Groups }
import ./views/rescue { Rescue }
import ./views/roster { Roster }
import ./views/transport { Transport }
import ./views/watch { Watch }

// On every screen, the groups only change by one being sent in with the draft, or by a dismissal
// that the makers have confirmed. So no edit, remedy or undo can touch them.
claim before register.add(game, _) { identical(game, workshop.draft) }
claim never uses register.add except [lab.send_group]
claim before register.dismiss(_) { dialog.confirm returned true }
claim before register.dismiss_all() { dialog.confirm returned true }

// A saved draft that can't be read is only erased once the makers have confirmed it. Whatever
// else writes to storage saves a slot, which keeps a copy of any such text.
claim before unread.erase(_) { dialog.confirm returned true }
claim never uses workshop.save_over_unreadable except [unread.erase]

claim never uses Storage.set except [
  unread.erase,
  workshop.save,
  register.add,
  register.dismiss,
  register.dismiss_all,
  lab.set_look_ahead,
]

view Page() {
  <div class="console dark">
    <header>
      <Icon name={icons.footprints} class="logo"/>
      <hgroup>
        <h1>"Playtesters Who Never Tire"</h1>
        <p>"Who’s merely stuck, and who can no longer win?"</p>
      </hgroup>
      <tabs.Tabs
        id="screens"
        aria-label="Screens"
        items={Screen.all}
        selected={screen.current}
        on.select={screen.show(value)}
      >
        view label(choice) { {choice.label} }
      </tabs.Tabs>
      <Transport/>
    </header>
    <Rescue/>
    <Groups/>
    <main><tabs.Panel id="screens"><CurrentScreen/></tabs.Panel></main>
    <dialog.ConfirmDialog/>
    <toasts.ToastList/>
    <tooltips.Tooltips/>
  </div>
}

view CurrentScreen() {
  match (screen.current, lab.watched) {
    (:design, _) => <Design/>
    (_, none) => <NobodyYet/>
    (:map, some(run)) => <Watch group={run.group}>
      <Crowd key={run.plan.number} group={run.group}/>
    </Watch>
    (:players, some(run)) => <Watch group={run.group}><Roster group={run.group}/></Watch>
    (:compare, _) => <Compare/>
  }
}

view NobodyYet() {
  <div class="panel empty">
    <Icon name={icons.users}/>
    <h2>"Nobody is playing"</h2>
    <p>"Describe your game under Design, and then send in a new group."</p>
  </div>
}
