// How deep the sand lies, in feet. The only way to change that is to move a foot somewhere else.
import server/store
import ./grid { Spot }

pub type Sand { pub readonly depths: List<Size> } where depths.size == grid.area

pub Sand is store.Row

pub fn Sand.new(take depths: List<Size>) -> Sand {
  require depths.size == grid.area

  Sand { depths }
}

pub fn Sand.depth(self, spot: Spot) -> Size { @depths[spot.index()] }

pub spec fn Sand.total(self) -> Int { @depths.sum() }

pub fn Sand.move_foot(edit self, from: Spot, to: Spot) {
  require @depth(from) > 0
  claim @total() == old @total()

  @depths[from.index()] -= 1
  @depths[to.index()] += 1
}
