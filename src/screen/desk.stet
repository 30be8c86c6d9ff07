// What the player has in front of them on any screen, apart from the game itself.
import extra/term_ui as ui
import /src/grid { Place }
import ./dialogs { Dialog }
import ./styles { Notice }

const notice_time = 4s

pub data Desk {
  cursor: Place = grid.named("C6"),
  is_paused: Bool = false,
  notice: Notice? = none,
  dialog: Dialog? = none,
}

pub fn Desk.is_time_running(self) -> Bool { not @is_paused and @dialog is none }

// The row that describes what's under the cursor, which a notice takes over for a few seconds.
pub fn Desk.show_notice_or(edit self, description: Str) {
  notice = @notice else return ui.label(" {grid.name_of(@cursor)}: {description}")
  notice.show()
  if ui.after(notice.text, notice_time) { @notice = none }
}
