// The player who's being followed, and the moment of their history that's shown.

pub var player: Size? = none

// How many steps they had taken. While it's none, the console keeps up with them.
pub var rewound_to: Size? = none

pub fn follow(index: Size) {
  @player = index
  @rewound_to = none
}

pub fn rewind_to(steps_taken: Size) { @rewound_to = steps_taken }

pub fn catch_up() { @rewound_to = none }

pub fn clear() {
  @player = none
  @rewound_to = none
}
