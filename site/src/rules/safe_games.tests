// Small games in which players get stuck, but nobody can lose.
import ./fixtures { game_of }
import ./game { Door, Game, Item, Puzzle }

// Players get stuck on the key and on the desk, and each has a hint.
pub fn study() -> Game {
  game_of(
    ["Study"],
    [],
    [Item { name: "key", room: 0, visibility: :hidden, has_hint: true }],
    [Puzzle { name: "Open the desk", room: 0, clue: :obscure, needs: [0], has_hint: true }],
  )
}

// The only risk is the last step.
pub fn vault() -> Game {
  (hall, inside, stairs, landing, upstairs) = (0, 1, 2, 3, 4)
  (pin, pick_the_lock) = (0, 0)
  game_of(
    ["Hall", "Vault", "Stairs", "Landing", "Study"],
    [
      Door { from: hall, to: inside, is_one_way: true, opened_by: pick_the_lock },
      Door { from: hall, to: stairs },
      Door { from: stairs, to: landing },
      Door { from: landing, to: upstairs },
    ],
    [Item { name: "pin", room: upstairs, visibility: :hidden }],
    [
      Puzzle { name: "Pick the lock", room: hall, clue: :obscure, needs: [pin] },
      Puzzle { name: "Take the gold", room: inside, clue: :obvious },
    ],
  )
}
