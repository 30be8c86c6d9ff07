// The state of the interface.
import /src/design { Design }
import /src/voyage { Voyage }
import ./desk { Desk }

pub data App {
  design: Design = Design.starter(),
  voyage: Voyage? = none,
  desk: Desk = Desk {},
  // The designs that undoing goes back to, the latest last.
  earlier_designs: List<Design> = [],
}

pub fn App.redesign(edit self, change: fn(edit Design)) {
  before = @design
  change(edit @design)
  if @design != before { @earlier_designs.push(before) }
}

pub fn App.undo(edit self) {
  if @earlier_designs.pop() is some(earlier) { @design = earlier }
}
