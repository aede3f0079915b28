// Each resident's journey, drawn as a thread through time. The parts are in threads/.
import ../state/following
import ../state/planner
import ./diary_page { DiaryPage }
import ./loom { Loom }
import ./people { NameTag }
import ./threads/journeys { Thread, WatchedStep }
import ./threads/lanes { Deadlines, Hours, Lanes }
import ./threads/legend { Legend }
import ./threads/meetings { Meetings, Partners }
import ./threads/scrubber { Now, Scrubber }

pub view Threads() {
  live loom = Loom {
    rafts: planner.harbor.districts.size,
    residents: planner.harbor.residents.size,
  }

  <section class="sheet">
    <header>
      <h2>"Threads through time"</h2>
      <span class="muted">"Follow"</span>
      for index in 0..planner.harbor.residents.size { <NameTag index={index}/> }
    </header>
    <div class="scroller">
      <Scrubber loom={@loom} role="img" aria-label="Each resident's journey from raft to raft">
        <Hours loom={@loom}/>
        <Lanes loom={@loom}/>
        <Meetings loom={@loom}/>
        <Deadlines loom={@loom}/>
        for index, journey in planner.forecast.journeys key index {
          <Thread loom={@loom} index={index} journey={journey}/>
        }
        <Now loom={@loom}/>
        <Partners loom={@loom}/>

        // This goes over the line for the time, which starts out in the same place.
        <WatchedStep loom={@loom}/>
      </Scrubber>
    </div>
    <Legend/>
    if following.resident is some(resident) { <DiaryPage resident={resident}/> }
  </section>
}
