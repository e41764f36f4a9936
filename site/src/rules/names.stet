// What a group's players are called. The same place in every group has the same name.

const names: List<Text> = [
  "Ada", "Bram", "Cleo", "Dev", "Elke", "Femi", "Gus", "Hana", "Ivo", "Juno", "Kit", "Lena", "Milo",
  "Nia", "Otto", "Pia", "Quin", "Rosa", "Sami", "Tove", "Uma", "Vik", "Wren", "Xia", "Yuri", "Zola",
  "Arlo", "Bea", "Cyrus", "Dara", "Ezra", "Faye", "Gita", "Hugo", "Ines", "Joss", "Kofi", "Lars",
  "Mei", "Noor",
]

pub fn of_player(index: Size) -> Text {
  name = names[index % names.size]
  if index < names.size { name } else { "{name} {index / names.size + 1}" }
}

expect of_player(0) == "Ada" and of_player(39) == "Noor" and of_player(41) == "Bram 2"
