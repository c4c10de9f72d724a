// Which screen is showing.

pub table Screen | label: Str {
  board          | "Board"
  plan           | "Plan"
  diagnosis      | "Diagnosis"
  history        | "History"
  setup          | "Setup"
}

pub var shown = Screen.board

pub fn show(screen: Screen) { @shown = screen }
