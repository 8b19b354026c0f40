// The styles that several parts of the screen share.
import extra/tui

pub const value_style = tui.Style { bold: true }
pub const success_style = tui.Style { color: :green, bold: true }
pub const failure_style = tui.Style { color: :red, bold: true }

pub const key_style = tui.Style { color: :cyan }

pub const selected_style = tui.Style { color: :yellow, bold: true }
