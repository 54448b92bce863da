// Capital letters in felt-tip, so that the picture needs no font.
import ./colors { ink }
import ./motion { Point, noise }
import ./pen { Pen }

data Stroke { points: List<Point>, is_curved: Bool }
data Glyph { strokes: List<Stroke>, advance: F64 }

// Each word is a stroke, which is curved if it starts with "~". Each pair of digits is a point, on
// a grid that's 4 across and 6 down.
table recipe_for(letter: u8) -> Str {
  'A'  => "062046 1434"
  'B'  => "0006 ~00303213 ~13443606"
  'C'  => "~4120031645"
  'D'  => "0006 ~0031433506"
  'E'  => "30000636 0323"
  'F'  => "300006 0323"
  'G'  => "~412003163643 2343"
  'H'  => "0006 4046 0343"
  'I'  => "0006"
  'J'  => "~30342605"
  'K'  => "0006 400346"
  'L'  => "000636"
  'M'  => "0600245056"
  'N'  => "06004640"
  'O'  => "~3010031636433010"
  'P'  => "0006 ~00304204"
  'Q'  => "~3010031636433010 2446"
  'R'  => "0006 ~00304203 1346"
  'S'  => "~31100123351605"
  'T'  => "0040 2026"
  'U'  => "~000416364440"
  'V'  => "002640"
  'W'  => "0016325660"
  'X'  => "0046 4006"
  'Y'  => "002340 2326"
  'Z'  => "00400646"
  '!'  => "0004 06"
  '.'  => "06"
  ','  => "1607"
  '-'  => "0323"
  else => ""
}

const glyphs: List<Glyph> = List.filled_by(128, code => read_glyph(recipe_for(u8(code))))

fn read_glyph(recipe: Str) -> Glyph {
  strokes = recipe.words().list().map(word => read_stroke(word))
  if strokes.is_empty() { return Glyph { strokes, advance: 3.4 } }
  var across = 0.0
  for stroke in strokes {
    for point in stroke.points { across = max(across, point.0) }
  }

  Glyph { strokes, advance: across + 2.0 }
}

fn read_stroke(word: Str) -> Stroke {
  digits = word.strip_prefix("~") else word
  points =
    List.filled_by(digits.size / 2, i => (F64(digits[2 * i] - '0'), F64(digits[2 * i + 1] - '0')))
  Stroke { points, is_curved: digits.size < word.size }
}

// Text has to be ASCII, here and below.
pub fn width_of(text: Str, height: F64) -> F64 {
  text.upper_ascii().bytes.sum(letter => glyphs[letter].advance) * height / 6.0
}

// Letters of any color but ink get an outline.
pub fn letter(pen: Pen, text: Str, center: Point, height: F64, color: Str = ink) {
  unit = height / 6.0
  corner = (center.0 - width_of(text, height) / 2.0 + unit, center.1 - height / 2.0)
  pen.at(corner, scale: unit, () => {
    if color != ink { draw_glyphs(pen, text, ink, 1.9) }
    draw_glyphs(pen, text, color, 1.0)
  })
}

fn draw_glyphs(pen: Pen, text: Str, color: Str, width: F64) {
  var x = 0.0
  for letter in text.upper_ascii().bytes {
    tremble = noise(x + F64(letter)) - 0.5
    pen.at((x, tremble * 0.5), turn: tremble * 0.12, () => {
      for stroke in glyphs[letter].strokes {
        if stroke.points is [point] {
          pen.dot(point, width * 0.6, color: color)
        } else if stroke.is_curved {
          pen.curve(stroke.points, color: color, width: width)
        } else {
          pen.line(stroke.points, color: color, width: width)
        }
      }
    })

    x += glyphs[letter].advance
  }
}
