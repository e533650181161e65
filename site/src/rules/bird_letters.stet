// A bird is known on its plate by the letter of its position, from A on.

pub fn letter(position: Int) -> Text { "{Char(u8(65 + position))}" }

pub fn letters(positions: [Size]) -> Text { positions.map(position => letter(position)).join(", ") }
