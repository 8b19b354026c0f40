// The styles that several parts of the screen share.
import extra/tui { Style }

pub const value_style = Style { bold: true }
pub const success_style = Style { color: :green, bold: true }
pub const failure_style = Style { color: :red, bold: true }
pub const key_style = Style { color: :cyan }
pub const selected_style = Style { color: :yellow, bold: true }
