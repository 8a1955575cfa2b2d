// The state of the display, and what the manager can do to it.
import ./watch { Watch }

pub type App { pub readonly watch: Watch, pub is_paused: Bool = false }

pub fn App.new(take watch: Watch) -> App { App { watch } }

pub fn App.advance(edit self) { @watch.advance() }
