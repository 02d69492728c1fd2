// The lines of words at the foot of the screen.
import extra/term_ui as ui
import extra/tui { Style }
import ./app { App }

pub fn show_storage_trouble(app: App) {
  trouble = match app.storage {
    :up_to_date | :save_due => return
    :unreadable(reason) => "Can't read the ghosts: {reason}"
    :damaged(path) =>
      "Your ghost file is damaged, and will be set aside at your next best escape:\n{path}"
    :not_saved(reason) => "Can't save your ghost: {reason}"
  }

  ui.text(trouble, style: Style { color: :red }, align: :center)
}
