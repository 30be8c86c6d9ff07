// The dialogs for help, the log, saving and opening. Time stands still while one is open.
import extra/term_ui as ui
import /src/company { Company }
import /src/design { Design }
import /src/shelf { Entry, Shelf }
import ./app { App }
import ./flight
import ./manual
import ./styles { Notice }

// Something that can be opened.
pub type Choice = saved(Entry) | starter_ship | new_company

pub type Dialog =
  | help
  | log
  | save(Entry)
  | confirm_save(Entry)
  | open(choices: List<Choice>, selected: Size)
  | confirm_open(Choice)

const width = ui.Length.fixed(64)

// `s` saves the design in the hangar, and otherwise the voyage.
pub fn handle_keys(edit app: App, shelf: Shelf) {
  is_in_hangar = app.company.voyage is none
  if ui.is_pressed(:char('?')) { app.desk.dialog = :help }
  if not is_in_hangar and ui.is_pressed(:char('l')) { app.desk.dialog = :log }
  if ui.is_pressed(:char('s')) {
    app.desk.dialog = :save(Entry { kind: if is_in_hangar { :design } else { :voyage }, name: "" })
  }

  if ui.is_pressed(:char('o')) {
    entries = shelf.entries() catch e { return report(edit app, "Can't list the saves: {e}") }
    choices = entries.map(entry => Choice.saved(entry)) + [:starter_ship, :new_company]
    app.desk.dialog = :open(choices.filter(choice => is_in_hangar or replaces_company(choice)), 0)
  }
}

pub fn show(edit app: App, shelf: Shelf) {
  dialog = app.desk.dialog else return
  match dialog {
    :help => show_page(edit app, "How to play", show_help)
    :log => show_page(edit app, "Ship's log", show_log)
    :save(entry) => ask_name(edit app, shelf, entry)
    :confirm_save(entry) => {
      if confirm(edit app, "Replace the saved {entry.kind.name} \"{entry.name}\"?") {
        save(edit app, shelf, entry)
      }
    }
    :open(choices, selected) => offer(edit app, shelf, choices, selected)
    :confirm_open(choice) => {
      question = "This replaces your ship, your money and any voyage that's under way. Go on?"
      if confirm(edit app, question) { open(edit app, shelf, choice) }
    }
  }
}

fn show_page(edit app: App, title: Str, contents: fn(Company)) {
  ui.dialog("page", title, width: :fixed(78), height: :percent(96), () => {
    contents(app.company)
    styles.key_row([("↑ ↓", "scroll"), ("esc", "close")])
    if ui.is_pressed(:escape) { app.desk.dialog = none }
  })
}

fn show_help(company: Company) {
  ui.scroll("help", () => {
    if company.voyage is none { manual.show_hangar_page() } else { manual.show_flight_page() }
  })
}

fn show_log(company: Company) {
  voyage = company.voyage else return
  events = voyage.journal.events
  ui.scroll_list(
    "log",
    events.size,
    follows_end: true,
    id => styles.line(flight.log_line(events[id])),
  )
}

fn report(edit app: App, problem: Str) { app.desk.answer = Notice.problem(problem) }

fn ask_name(edit app: App, shelf: Shelf, entry: Entry) {
  ui.dialog("save", "Save this {entry.kind.name} as", width: width, () => {
    var name = entry.name
    is_done = ui.text_input("name", edit name, placeholder: "a name")
    app.desk.dialog = :save(Entry { ..entry, name })
    styles.key_row([("enter", "save"), ("esc", "cancel")])
    if is_done and not name.is_blank() {
      save_if_new(edit app, shelf, Entry { ..entry, name: name.trim() })
    }

    if ui.is_pressed(:escape) { app.desk.dialog = none }
  })
}

fn save_if_new(edit app: App, shelf: Shelf, entry: Entry) {
  app.desk.dialog = none
  if entry.name.has('/') {
    return report(edit app, "Not saved: a name can't have a / in it.")
  }

  is_taken = shelf.has(entry) catch e { return report(edit app, "Not saved: {e}") }
  if is_taken { app.desk.dialog = :confirm_save(entry) } else { save(edit app, shelf, entry) }
}

fn save(edit app: App, shelf: Shelf, entry: Entry) {
  match entry.kind {
    :design => shelf.save_design(entry.name, app.company.design)
    :voyage => shelf.save_voyage(entry.name, app.company)
  } catch e {
    return report(edit app, "Not saved: {e}")
  }

  app.desk.answer = Notice.news("Saved \"{entry.name}\".")
}

// Returns true at y. Any answer closes the dialog.
fn confirm(edit app: App, question: Str) -> Bool {
  var is_agreed = false
  ui.dialog("confirm", "Are you sure?", width: width, () => {
    ui.text(question)
    styles.key_row([("y", "yes"), ("n", "no")])
    is_agreed = ui.is_pressed(:char('y'))
    if is_agreed or ui.is_pressed(:char('n')) or ui.is_pressed(:escape) { app.desk.dialog = none }
  })

  is_agreed
}

fn replaces_company(choice: Choice) -> Bool {
  choice is :new_company | :saved(Entry { kind: :voyage, .. })
}

fn title_of(choice: Choice) -> Text {
  match choice {
    :saved(entry) => "{entry.kind.name}  {entry.name}"
    :starter_ship => "Go back to the starter ship"
    :new_company => "Start a new company"
  }
}

fn offer(edit app: App, shelf: Shelf, choices: [Choice], selected: Size) {
  ui.dialog("open", "Open", width: width, () => {
    height = ui.Length.fixed(min(choices.size, 14))
    at = ui.list(
      "choices",
      choices.size,
      selected,
      height: height,
      row => ui.label(title_of(choices[row])),
    )
    app.desk.dialog = :open(choices, at)
    styles.key_row([("enter", "open"), ("esc", "cancel")])
    if ui.is_pressed(:escape) { app.desk.dialog = none }
    if ui.is_pressed(:enter) {
      choice = choices[at]
      app.desk.dialog = if replaces_company(choice) { :confirm_open(choice) } else { none }
      if not replaces_company(choice) { open(edit app, shelf, choice) }
    }
  })
}

fn open(edit app: App, shelf: Shelf, choice: Choice) {
  match choice {
    :starter_ship => app.redesign(design => design = Design.starter())
    :new_company => app = App.new(Company.new())
    :saved(Entry { kind: :voyage, name }) => app = App.new(shelf.load_voyage(name))
    :saved(Entry { kind: :design, name }) => {
      saved = shelf.load_design(name)
      app.redesign(design => design = saved)
    }
  } catch e {
    report(edit app, "Can't open it: {e}")
  }
}
