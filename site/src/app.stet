import icons { Icon }
import widgets/tooltips
import ./state/lab
import ./views/crowd { Crowd }
import ./views/tally { Tally }
import ./views/transport { Transport }

view Page() {
  <div class="console dark">
    <header>
      <Icon name={icons.footprints} class="logo"/>
      <hgroup>
        <h1>"Playtesters Who Never Tire"</h1>
        <p>"Who’s merely stuck, and who can no longer win?"</p>
      </hgroup>
      <Transport/>
    </header>
    <main class="panel">
      <Tally group={lab.group}/>
      <Crowd group={lab.group}/>
    </main>
    <tooltips.Tooltips/>
  </div>
}
