// The display's colors. Nothing is told by color alone, apart from a block that's nearly full.
import extra/tui { Style }

pub const plain = Style {}
pub const calm = Style { color: :green }
pub const busy = Style { color: :yellow }
pub const overloaded = Style { color: :red }
pub const alarm = Style { color: :red, bold: true }
pub const unavoidable = Style { color: :red, bold: true, reverse: true }
pub const cursor = Style { color: :cyan, bold: true }
pub const preview = Style { color: :magenta, bold: true }
pub const muted = Style { dim: true }
pub const heading = Style { bold: true }
