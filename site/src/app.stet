import ./state/planner
import ./views/chart { Chart }
import ./views/transport { Transport }

view Page() {
  <main class="light">
    <header><h1>"Moorings " <i>"for a Drifting City"</i></h1></header>
    <div class="desk">
      <div class="stack"><Chart/><Transport/></div>
      <aside><h2>{planner.harbor.name}</h2><p>{planner.harbor.brief}</p></aside>
    </div>
  </main>
}
