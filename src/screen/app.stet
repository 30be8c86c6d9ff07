// The state of the interface.
import /src/design { Design }
import /src/grid { Place }
import /src/voyage { Voyage }
import ./flight { Helm }

pub data App {
  design: Design = Design.starter(),
  voyage: Voyage? = none,
  helm: Helm = Helm {},
  cursor: Place = grid.named("C6"),
  // The designs that undoing goes back to, the latest last.
  earlier_designs: List<Design> = [],
}

pub fn App.redesign(edit self, change: fn(edit Design)) {
  before = @design
  change(edit @design)
  if @design != before { @earlier_designs.push(before) }
}

pub fn App.undo(edit self) {
  if @earlier_designs.pop() is some(earlier) { @design = earlier }
}
