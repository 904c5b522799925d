// What the screen shows, and what each key does.
import extra/term_ui as ui
import ./app { App }

const file_columns = [
  ui.TableColumn { title: "File" },
  ui.TableColumn { title: "Kind", width: :fixed(11) },
  ui.TableColumn { title: "In", width: :fixed(5), align: :right },
  ui.TableColumn { title: "Out", width: :fixed(5), align: :right },
  ui.TableColumn { title: "Clicks", width: :fixed(6), align: :right },
]

// This runs again after every key, so change the state only inside a handler.
pub fn show(edit app: App) {
  files = app.site.files
  selected = ui.table_list("files", file_columns, files.size, app.selected, (row, column) => {
    match column {
      0 => ui.label(files[row].path)
      1 => ui.label(files[row].kind.label)
      2 => ui.label("{files[row].links_in.size}", align: :right)
      3 => ui.label("{files[row].links_out.size}", align: :right)
      else => {
        clicks = app.site.trails.clicks_to(row)
        ui.label(if clicks is some(count) { "{count}" } else { "-" }, align: :right)
      }
    }
  })

  app.selected = selected
  if ui.is_pressed(:char('q'), help: "quit") { ui.quit() }
  ui.key_help()
}
