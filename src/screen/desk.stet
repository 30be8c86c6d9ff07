// What the player has in front of them on any screen, apart from the game itself.
import extra/term_ui as ui
import /src/grid { Place }
import ./dialogs { Dialog }
import ./styles { Notice }

const notice_time = 4s

pub data Desk {
  cursor: Place = grid.named("C6"),
  is_paused: Bool = false,
  // The answer to the last key, and news that no key asked for, which waits until that has gone.
  notice: Notice? = none,
  alert: Notice? = none,
  keys_pressed: Size = 0,
  dialog: Dialog? = none,
}

pub fn Desk.is_time_running(self) -> Bool { not @is_paused and @dialog is none }

// A notice is about the last key, so any new key clears it.
pub fn Desk.note_key(edit self) {
  @dismiss()
  @keys_pressed += 1
}

fn Desk.dismiss(edit self) {
  if @notice is none { @alert = none } else { @notice = none }
}

// The row that describes what's under the cursor, which a notice takes over for a few seconds.
pub fn Desk.show_notice_or(edit self, description: Str) {
  notice = @notice else @alert else return ui.label(" {grid.name_of(@cursor)}: {description}")
  notice.show()

  // Each key has a timer of its own, even if it's answered in the same words as the last.
  if ui.after("{@keys_pressed} {notice.text}", notice_time) { @dismiss() }
}
