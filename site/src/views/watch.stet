// The console's main screen: a group at play, beside what has been found out from it.
import ../state/lab
import ../state/spotlight
import ./crowd { Crowd }
import ./dossier { Dossier }
import ./findings { Findings, LookAhead }
import ./tally { Tally }

pub view Watch() {
  <div class="workspace">
    <div class="panel stage">
      <Tally group={lab.group}/>
      <Crowd group={lab.group}/>
    </div>
    <aside class="panel side">
      if spotlight.player is some(index) {
        <div class="scrolls" key={index}><Dossier group={lab.group} index={index}/></div>
      } else {
        <div class="scrolls"><Findings group={lab.group}/></div>
      }
      <footer><LookAhead/></footer>
    </aside>
  </div>
}
