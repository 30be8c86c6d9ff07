// The state of the interface.
import /src/company { Company }
import /src/design { Design }
import ./desk { Desk }

pub data App {
  company: Company,
  desk: Desk,
  // The designs that undoing goes back to, the latest last.
  earlier_designs: List<Design> = [],
}

// A voyage that's picked up again starts paused.
pub fn App.new(take company: Company) -> App { App { company, desk: Desk { is_paused: true } } }

pub fn App.redesign(edit self, change: fn(edit Design)) {
  before = @company.design
  change(edit @company.design)
  if @company.design != before { @earlier_designs.push(before) }
}

pub fn App.undo(edit self) {
  if @earlier_designs.pop() is some(earlier) { @company.design = earlier }
}
