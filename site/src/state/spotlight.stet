// The player who's being followed, and the moment of their history that's shown.

pub var player: Size? = none

// How many steps they had taken. While it's none, the console keeps up with them.
pub var rewound_to: Size? = none

// How many of a player's steps are shown. Only the one who's followed is ever rewound.
pub fn steps_shown(index: Size, steps_taken: Size) -> Size {
  if @player == index and @rewound_to is some(rewound_to) {
    min(rewound_to, steps_taken)
  } else {
    steps_taken
  }
}

pub fn follow(index: Size) {
  @player = index
  @rewound_to = none
}

pub fn rewind_to(steps_taken: Size) { @rewound_to = steps_taken }

pub fn catch_up() { @rewound_to = none }

pub fn clear() {
  @player = none
  @rewound_to = none
}
