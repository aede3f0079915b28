import ./state/grip
import ./views/chart { Chart }
import ./views/gazette { Gazette }
import ./views/ledger { Ledger }
import ./views/threads { Threads }
import ./views/transport { Transport }

view Page() {
  <main class="light" on.keydown.escape={grip.cancel()}>
    <header><h1>"Moorings " <i>"for a Drifting City"</i></h1></header>
    <div class="desk">
      <div class="stack"><Chart/><Transport/></div>
      <Ledger/>
    </div>
    <Threads/>
    <Gazette/>
  </main>
}
