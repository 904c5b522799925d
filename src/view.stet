// What the screen shows, and what each key does.
import extra/term_ui as ui
import ./app { App }

const file_columns = [
  ui.TableColumn { title: "File" },
  ui.TableColumn { title: "Kind", width: :fixed(11) },
]

// This runs again after every key, so change the state only inside a handler.
pub fn show(edit app: App) {
  files = app.files.value
  selected = ui.table_list("files", file_columns, files.size, app.selected, (row, column) => {
    ui.label(if column == 0 { files[row].path[..] } else { files[row].kind.label })
  })

  app.selected = selected
  if ui.is_pressed(:char('q'), help: "quit") { ui.quit() }
  ui.key_help()
}
