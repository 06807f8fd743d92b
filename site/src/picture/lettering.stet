// Capitals as someone would write them on a blackboard, since no font that's sure to be installed
// looks like that. A letter stands in a box that's 14 tall, with its top left corner at the origin.
import ../rules/hail { scatter }
import ./chalk { Chalk, Color }

pub const letter_height = 14.0

table strokes_of(letter: Char) -> Str {
  'A'  => "M0 14 L4.6 0 L9 14 M1.2 9.6 L8 8.8"
  'B'  => "M1 14 L0.6 0 C10 -0.6 9 6 2.6 6.4 C11.4 6 11 14.6 0.4 13.8"
  'C'  => "M8.6 1.8 C-2.6 -5 -3 19.4 9 12"
  'D'  => "M1.2 0 L1 14 M0 0.4 C12 -0.4 12 14 0.2 13.8"
  'E'  => "M8.6 0 L1 0.4 L0.8 14 L9 13.6 M1 7 L7 6.6"
  'F'  => "M9 0 L1 0.4 L1.2 14 M1 7 L7 6.6"
  'G'  => "M8.4 1.6 C-1 -4 -3 15 5 14 Q9 13.4 8.8 7.8 L4.8 8.2"
  'H'  => "M0.8 0 L0.6 14 M8.2 0 L8.6 14 M0 7.4 L9 6.8"
  'I'  => "M1.6 0 L1.4 14"
  'J'  => "M7.6 0 L7.6 9 C7.6 16 0 15 0.4 10"
  'K'  => "M1 0 L0.8 14 M8.4 0.2 L1.2 7.4 L9 14"
  'L'  => "M1.2 0 L0.8 14 L8.6 13.6"
  'M'  => "M0 14 L1.2 0 L5.6 9.4 L10 0 L11.2 14"
  'N'  => "M0.6 14 L0.8 0 L8.4 14 L8.6 0"
  'ñ'  => "M0.6 14 L0.8 1 L8.4 14 L8.6 1 M1.6 -2 q2 -2 3 -0.6 t3 -0.6"
  'O'  => "M5 0 C-2 0 -1.6 14 4.4 14 C10.6 14 11 0.6 3.6 0.4"
  'P'  => "M1.2 14 L0.8 0.2 C11.6 -1 11 8.6 1 8"
  'Q'  => "M5 0 C-2 0 -1.6 14 4.4 14 C10.6 14 11 0.6 3.6 0.4 M5.4 10 L9.8 15"
  'R'  => "M1 14 L0.8 0.2 C11 -1 10.6 7.6 1.6 7.4 L9 14"
  'S'  => "M8.2 1.4 C1 -3 -2 5 4.4 6.8 C12 9 8 17.4 0.2 12.4"
  'T'  => "M-0.4 0.5 L9.4 0 M4.6 0.4 L4.4 14"
  'U'  => "M0.6 0 L0.6 8 C0.6 16 8.4 16 8.4 8 L8.6 0"
  'V'  => "M0 0 L4.6 14 L9 0"
  'W'  => "M-0.4 0 L2.6 14 L5.6 4.6 L8.6 14 L11.6 0"
  'X'  => "M0.4 0 L8.8 14 M8.6 0 L0.2 14"
  'Y'  => "M0 0 L4.6 7.4 M9 0 L4.6 7.4 L4.2 14"
  'Z'  => "M0.4 0.4 L8.6 0 L0.4 14 L9 13.6"
  '0'  => "M4.8 0 C-0.6 0 -0.4 14 4.4 14 C9.4 14 9.6 0.4 3.8 0.4"
  '1'  => "M2 3 L5.4 0 L5.2 14"
  '2'  => "M0.8 3 C3 -3 13 1 5 8.6 L0.4 14 L9 13.6"
  '3'  => "M0.8 1.4 C9 -3 10.6 6 3.4 6.4 C12 6.4 9.6 17.6 0.4 12.6"
  '4'  => "M6.8 14 L6.6 0 L0 10 L9.4 9.6"
  '5'  => "M8.4 0 L1.8 0.4 L1 6.2 C11.6 2.6 11 17.6 0.4 12.8"
  '6'  => "M7.6 0.4 C-1 0 -1.6 14 4.6 14 C10.6 14 10.4 3.6 1 8"
  '7'  => "M0.2 0.4 L9 0 L3.4 14"
  '8'  => "M4.6 6.4 C-2 3 2 0 4.6 0 C8 0 10.6 3.4 4.6 6.4 C-2.6 10 1 14 4.6 14 C9 14 11.4 9.6 4.6 6.4"
  '9'  => "M8.2 6 C-1.6 10.6 -1 0 4.6 0 C10.6 0 10 14.6 1.4 13.6"
  '.'  => "M1.3 13.6 L1.4 14"
  '\'' => "M2 -0.4 L1.2 4"
  '!'  => "M1.8 0 L1.4 9.4 M1.3 13.6 L1.4 14"
  '¡'  => "M1.4 14 L1.8 4.6 M1.8 0 L1.9 0.4"
  else => ""
}

table advance_of(letter: Char) -> F64 {
  'I' or '!' or '¡' or '.' or '\'' or ' ' => 6.4
  'M' or 'W'                              => 14.4
  else                                    => 12.2
}

pub data Letter { strokes: Text, x: F64, y: F64 }
pub data Writing { letters: List<Letter>, width: F64 }

pub fn lay_out(text: Str) -> Writing {
  var letters = List<Letter>(), x = 0.0
  for letter in text.upper_ascii().chars {
    wobble = F64(scatter(letters.size, text.size, 11) - 5) * 0.1
    letters.push(Letter { strokes: strokes_of(letter), x, y: wobble })
    x += advance_of(letter)
  }

  Writing { letters, width: x - 3.0 }
}

// Writes a line of text that's centered on `x`, with its top at `y`.
pub fn write(chalk: Chalk, text: Str, x: F64, y: F64, height: F64, color: Color) {
  writing = lay_out(text)
  size = height / letter_height
  for letter in writing.letters {
    chalk.at(x + (letter.x - writing.width / 2.0) * size, y + letter.y * size, size: size, () => {
      chalk.stroke(letter.strokes, color, width: 1.9)
    })
  }
}

expect lay_out("Hi M").letters.map(letter => letter.x.round()) == [0.0, 12.0, 19.0, 25.0]
expect lay_out("abcdefghijklmnopqrstuvwxyz0123456789.'").letters.all(letter => letter.strokes != "")
