// What each symbol among the threads means.
import ../../state/watch
import ./meetings { SampleMeeting }
import ./symbols { Cross, Flag, Line, Moon, Ring, Shortfall, Stay }

pub view Legend() {
  <ul>
    <Key label="Decks touch"><SampleMeeting/></Key>
    <Key label="Aboard"><Line d="M 0 10 H 20"/></Key>
    <Key label="Busy there"><Stay from={2} to={18} y={10}/></Key>
    <Key label="Due by"><Flag x={10} y={7}/></Key>
    <Key label="Late"><Ring x={10} y={10}/></Key>
    <Key label="Never came"><Cross x={10} y={10}/></Key>
    <Key label="Stranded overnight"><Moon x={10} y={10}/></Key>
    if watch.trip is not none {
      <Key label="Near miss"><Shortfall x={10} from={4} to={16}/></Key>
    }
  </ul>
}

view Key(label: Str, children: view()) {
  <li><svg viewBox="0 0 20 20" width="18" aria-hidden="true">children()</svg>{label}</li>
}
