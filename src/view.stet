// What the screen shows, and what each key does.
import extra/term_ui as ui
import ./airspace { Sector }
import ./app { App }

pub fn show(app: App) {
  ui.panel("Airspace Workload Outlook", height: :fill, () => {
    for sector in Sector.all { ui.label("{sector.code} {app.open.block_of(sector).title}") }
  })

  if ui.is_pressed(:char('q'), help: "quit") { ui.quit() }
  ui.key_help()
}
