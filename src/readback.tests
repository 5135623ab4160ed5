// Reads numbers and points back out of an SVG's text, for tests. Each panics if it can't.
import vectors { Vec2, vec2 }

fn number(text: Str) -> F64 { text.to_float() else panic("not a number") }

fn point(text: Str) -> Vec2<F64> {
  [x, y] = text.words().map(number) else panic("not a point")
  vec2(x, y)
}

// What follows the first `before`, up to the next `after`.
fn between(text: Str, before: Str, after: Str) -> Str {
  rest = text.cut_text(before).1 else panic("it isn't there")
  rest.cut_text(after).0
}

pub fn number_between(text: Str, before: Str, after: Str) -> F64 {
  number(between(text, before, after))
}

// Where the first `translate` moves to.
pub fn translation(text: Str) -> Vec2<F64> { point(between(text, "translate(", ")")) }

// The corners of one part of a path, such as "0 0L10 5", without its M or Z.
pub fn corners(path: Str) -> List<Vec2<F64>> { path.split('L').map(point) }
