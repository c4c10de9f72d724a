// Which screen is showing.

pub table Screen | label: Str {
  board          | "Board"
  plan           | "Plan"
  diagnosis      | "Diagnosis"
  setup          | "Setup"
}

pub var shown = Screen.board

pub fn show(screen: Screen) { @shown = screen }
