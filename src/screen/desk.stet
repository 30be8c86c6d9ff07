// What the player has in front of them on any screen, apart from the game itself.
import extra/term_ui as ui
import /src/grid { Place }
import ./dialogs { Dialog }
import ./styles { Notice }

const notice_time = 4s

pub data Desk {
  cursor: Place = grid.named("C6"),
  is_paused: Bool = false,
  // There are two notices: the answer to the last key, and behind it, news that no key asked for.
  answer: Notice? = none,
  alert: Notice? = none,
  keys_pressed: Size = 0,
  dialog: Dialog? = none,
}

pub fn Desk.is_time_running(self) -> Bool { not @is_paused and @dialog is none }

pub fn Desk.note_key(edit self) {
  @clear_front_notice()
  @keys_pressed += 1
}

// A key or a timer only clears the notice in front, so an alert that's behind an answer still gets
// its turn.
fn Desk.clear_front_notice(edit self) {
  if @answer is not none { @answer = none } else { @alert = none }
}

// The row that describes what's under the cursor, which the notice in front takes over for a few
// seconds.
pub fn Desk.show_notice_or(edit self, description: Str) {
  notice = @answer else @alert else return ui.label(" {grid.name_of(@cursor)}: {description}")
  notice.show()

  // Each key has a timer of its own, even if it's answered in the same words as the last.
  if ui.after("{@keys_pressed} {notice.text}", notice_time) { @clear_front_notice() }
}

// This is for a screen with no cursor, where no row has to be shared or given back. So each notice
// has a row of its own, and stays until a key clears it.
pub fn Desk.show_lasting_notices(self) {
  if @answer is some(answer) { answer.show() }
  if @alert is some(alert) { alert.show() }
}
