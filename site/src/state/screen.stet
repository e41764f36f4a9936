// Which of the console's screens is showing.

pub table Screen | label: Str {
  map            | "Map"
  players        | "Players"
}

pub var current = Screen.map

pub fn show(screen: Screen) { @current = screen }
