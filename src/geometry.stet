// Lengths of vectors, and the distances and angles between them.
import printf
import vectors { Vec3 }

pub type Vector = Vec3<F64>

pub fn distance(a: Vector, b: Vector) -> F64 { (a - b).length() }

// Unlike `length`, this holds for parts whose squares are too large or too small for a float.
pub fn magnitude(vector: Vector) -> F64 { vector.x.hypot(vector.y).hypot(vector.z) }

pub fn degrees_between(a: Vector, b: Vector) -> F64 {
  a.cross(b).length().atan2(a.dot(b)).to_degrees()
}

const max_turn_degrees = 1.0

pub fn are_aligned(a: Vector, b: Vector) -> Bool { degrees_between(a, b) <= max_turn_degrees }

// The two halves are one condition, since `a - b` is exactly `-(b - a)`, but the prover can't tell.
pub spec fn coincide(a: Vector, b: Vector, tolerance: F64) -> Bool {
  is_near(a, b, tolerance) and is_near(b, a, tolerance)
}

// With exact arithmetic the distance would be enough, but a gap under about 1e-154 loses digits
// when it's squared.
spec fn is_near(a: Vector, b: Vector, tolerance: F64) -> Bool {
  distance(a, b) <= tolerance
    and -tolerance <= a.x - b.x <= tolerance
    and -tolerance <= a.y - b.y <= tolerance
    and -tolerance <= a.z - b.z <= tolerance
}

// Four significant digits hide the noise of binary floats.
pub fn show_length(length: F64) -> Text { printf.format_double(length, 'g', 4) }
