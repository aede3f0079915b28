// The choice of harbor, with a mark on each that has been solved.
import icons { Icon }
import widgets/tabs
import ../rules/harbors { harbors }
import ../state/grip
import ../state/planner
import ../state/playback
import ../state/watch

pub fn sail_to(index: Size) {
  if index == planner.harbor_index { return }
  grip.forget()
  playback.rewind()
  watch.stop()
  planner.open_harbor(index)
}

pub view HarborTabs() {
  <tabs.Tabs
    id="harbors"
    aria-label="Harbors"
    items={List.filled_by(harbors.size, index => Size(index))}
    selected={planner.harbor_index}
    on.select={sail_to(value)}
  >
    view label(index) {
      {harbors[index].name}
      if planner.bests[index] is not none {
        <span class="medal" role="img" aria-label="solved"><Icon name={icons.check}/></span>
      }
    }
  </tabs.Tabs>
}
