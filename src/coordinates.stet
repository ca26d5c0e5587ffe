// Reads a card's reals as floats. Only a card that has to be worked out is read this way.
import vectors { Vec3 }
import ./cards { Card }
import ./geometry { Vector }
import ./numbers
import ./reading { Problem }

pub fn vector(card: Card, first: Size) -> Vector {
  Vec3 { x: real(card, first), y: real(card, first + 1), z: real(card, first + 2) }
}

pub fn real(card: Card, at: Size) -> F64 {
  if card.value(at).is_empty() { return 0.0 }
  number = numbers.parse(card.value(at)) else panic("a coordinate's slot only takes numbers")
  number.to_float() else fail too_large(card)
}

pub fn too_large(card: Card) -> Problem { problem(card, "has a coordinate that's too large") }

pub fn problem(card: Card, what: Str) -> Problem {
  Problem { line: card.line, message: "{card.id.describe()} {what}" }
}
