import icons { Icon }
import widgets/tooltips
import ./views/transport { Transport }
import ./views/watch { Watch }

view Page() {
  <div class="console dark">
    <header>
      <Icon name={icons.footprints} class="logo"/>
      <hgroup>
        <h1>"Playtesters Who Never Tire"</h1>
        <p>"Who’s merely stuck, and who can no longer win?"</p>
      </hgroup>
      <Transport/>
    </header>
    <main><Watch/></main>
    <tooltips.Tooltips/>
  </div>
}
