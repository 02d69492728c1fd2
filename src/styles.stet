// The styles of the words on the screen.
import extra/tui { Style }

pub const title_style = Style { color: :magenta, bold: true }
pub const quiet = Style { dim: true }
pub const loud = Style { color: :yellow, bold: true }
