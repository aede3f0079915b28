// The resident whom the player has picked out. It's a name, so it means nobody in another harbor.
import ./planner

var name: Text? = none

pub live resident = planner.harbor.residents.find_where(it => it.name == @name)

pub fn toggle(chosen: Str) {
  @name = if @name == chosen { none } else { chosen }
}
