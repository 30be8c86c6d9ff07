// Chooses the screen to show, and handles the keys that work on all of them.
import extra/term_ui as ui
import extra/tui { Key }
import /src/grid { Direction }
import /src/shelf { Shelf }
import ./app { App }
import ./debrief
import ./dialogs
import ./flight
import ./hangar

const min_columns = 80
const min_rows = 24

const arrows: List<(Key, Direction)> = [
  (:left, :aft),
  (:right, :forward),
  (:up, :up),
  (:down, :down),
]

pub fn show(edit app: App, shelf: Shelf) {
  ui.intercept_keys(_ => {
    app.desk.note_key()
    false
  })

  ui.with_size((columns, rows) => {
    if columns < min_columns or rows < min_rows {
      ui.text(
        "The game waits until the terminal is {min_columns} by {min_rows} or larger. Press q to quit."
      )
    } else {
      show_stage(edit app, rows)
      dialogs.handle_keys(edit app, shelf)
      dialogs.show(edit app, shelf)
    }
  })

  if ui.is_pressed(:char('q')) { ui.quit() }
}

fn show_stage(edit app: App, rows: Size) {
  if app.company.voyage is some(voyage) and voyage.ending is some(ending) {
    debrief.show(app.company, voyage, ending, app.desk, rows)
    return debrief.handle_keys(edit app.company)
  }

  if edit app.company.voyage is some(voyage) {
    flight.show(edit voyage, edit app.desk, rows)
  } else {
    hangar.show(edit app)
  }

  move_cursor(edit app)
}

fn move_cursor(edit app: App) {
  for (key, direction) in arrows {
    if ui.is_pressed(key) {
      app.desk.cursor = grid.step(app.desk.cursor, direction) else app.desk.cursor
    }
  }
}
