// The styles of the text around the garden.
import extra/tui { Style }

pub const plain = Style {}
pub const faint = Style { dim: true }
pub const strong = Style { bold: true }
pub const red = Style { color: :red }
pub const yellow = Style { color: :yellow }
pub const green = Style { color: :green, bold: true }
