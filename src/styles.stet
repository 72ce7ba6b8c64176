// The colors of the screen. Nothing is said by color alone.
import extra/tui { Style }

pub const plain = Style {}
pub const strong = Style { bold: true }
pub const faint = Style { dim: true }
pub const good = Style { color: :green }
pub const doubtful = Style { color: :yellow }
pub const bad = Style { color: :red, bold: true }
