// A harbor is one puzzle: a tide, some districts to moor, and the people who live on them.
import ./drift { Mooring, Radius }
import ./resident { Resident }
import ./tide { Tide }

pub type Kind = cottages | terraces | office | works | school | market | tavern | ferry

// `start` is how the player finds it moored, and a district that's fixed has to stay that way.
pub data District { name: Text, kind: Kind, radius: Radius, start: Mooring, is_fixed: Bool = false }

// A round patch of seabed where no anchor may be dropped. Rafts can still float over it.
pub data Reserve { name: Text, x: Int, y: Int, radius: Int }

// `pilots_plan` is one way to moor the districts that gives everyone two good days.
pub data Harbor {
  key id: Text,
  name: Text,
  brief: Text,
  tide: Tide,
  districts: List<District>,
  reserves: List<Reserve> = [],
  residents: List<Resident>,
  pilots_plan: List<Mooring>,
}
