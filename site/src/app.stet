import icons { Icon }
import widgets/dialog
import widgets/tabs
import widgets/toasts
import widgets/tooltips
import ./state/lab
import ./state/screen { Screen }
import ./views/compare { Compare }
import ./views/crowd { Crowd }
import ./views/groups { Groups }
import ./views/roster { Roster }
import ./views/transport { Transport }
import ./views/watch { Watch }

view Page() {
  <div class="console dark">
    <header>
      <Icon name={icons.footprints} class="logo"/>
      <hgroup>
        <h1>"Playtesters Who Never Tire"</h1>
        <p>"Who’s merely stuck, and who can no longer win?"</p>
      </hgroup>
      <tabs.Tabs
        id="screens"
        aria-label="Screens"
        items={Screen.all}
        selected={screen.current}
        on.select={screen.show(value)}
      >
        view label(choice) { {choice.label} }
      </tabs.Tabs>
      <Transport/>
    </header>
    <Groups/>
    <main><tabs.Panel id="screens"><CurrentScreen/></tabs.Panel></main>
    <dialog.ConfirmDialog/>
    <toasts.ToastList/>
    <tooltips.Tooltips/>
  </div>
}

view CurrentScreen() {
  run = lab.watched else return

  match screen.current {
    :map => <Watch group={run.group}><Crowd key={run.plan.number} group={run.group}/></Watch>
    :players => <Watch group={run.group}><Roster group={run.group}/></Watch>
    :compare => <Compare/>
  }
}
