// Which of the console's screens is showing.

pub table Screen | label: Str {
  map            | "Map"
  players        | "Players"
  compare        | "Compare"
  design         | "Design"
}

pub var current = Screen.map

pub fn show(screen: Screen) { @current = screen }

// Goes to the map, unless the players are already in view.
pub fn show_players() {
  if @current != :players { @current = :map }
}
