// The console's main screen: a group at play, beside what has been found out from it.
import ../state/lab
import ./crowd { Crowd }
import ./findings { Findings, LookAhead }
import ./tally { Tally }

pub view Watch() {
  <div class="workspace">
    <div class="panel stage">
      <Tally group={lab.group}/>
      <Crowd group={lab.group}/>
    </div>
    <aside class="panel side">
      <div class="scrolls"><Findings group={lab.group}/></div>
      <footer><LookAhead/></footer>
    </aside>
  </div>
}
