// The console's main screen: a group at play, beside what has been found out from it.
import ../rules/group { Group }
import ../state/spotlight
import ./dossier { Dossier }
import ./findings { Findings, LookAhead }
import ./tally { Tally }

// The children show the players, as a map or as a table.
pub view Watch(group: Group, children: view()) {
  <div class="workspace">
    <div class="panel stage">
      <Tally group={group}/>
      children()
    </div>
    <aside class="panel side" tabindex="-1">
      if spotlight.player is some(index) {
        <div class="scrolls" key={index}><Dossier group={group} index={index}/></div>
      } else {
        <div class="scrolls"><Findings group={group}/></div>
      }
      <footer><LookAhead/></footer>
    </aside>
  </div>
}
