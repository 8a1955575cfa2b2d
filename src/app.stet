// The state of the display, and what the manager can do to it.
import ./airspace { Grouping }

pub type App { pub readonly open: Grouping = :combined }

pub fn App.new() -> App { App {} }
