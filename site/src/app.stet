import widgets/tabs
import ./state/grip
import ./state/planner
import ./views/chart { Chart }
import ./views/gazette { Gazette }
import ./views/harbor_tabs { HarborTabs }
import ./views/ledger { Ledger }
import ./views/threads { Threads }
import ./views/transport { Transport }

view Page() {
  <main class="light" on.keydown.escape={grip.cancel()}>
    <header>
      <h1>"Moorings " <i>"for a Drifting City"</i></h1>
      <HarborTabs/>
    </header>
    <tabs.Panel id="harbors"><Desk key={planner.harbor_index}/></tabs.Panel>
  </main>
}

view Desk() {
  <div class="desk">
    <div class="stack"><Chart/><Transport/></div>
    <Ledger/>
    <Threads/>
    <Gazette/>
  </div>
}
