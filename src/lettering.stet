// Capital letters of five dots by seven, for the frames' captions.
import shading { Rgb }
import ./canvas { Area, Canvas }

// Each letter has a blank column after it and a blank row below it.
pub const letter_width = 6
pub const letter_height = 8

const letters = "ABCDEFGHIJKLMNOPQRSTUVWXYZ./-_0123456789? "
const letters_per_band = 15

const dots: List<Text> = """
  .###. ####. .###. ####. ##### ##### .###. #...# .###. ..### #...# #.... #...# #...# .###.
  #...# #...# #...# #...# #.... #.... #...# #...# ..#.. ...#. #..#. #.... ##.## ##..# #...#
  #...# #...# #.... #...# #.... #.... #.... #...# ..#.. ...#. #.#.. #.... #.#.# #.#.# #...#
  ##### ####. #.... #...# ####. ####. #.### ##### ..#.. ...#. ##... #.... #.#.# #..## #...#
  #...# #...# #.... #...# #.... #.... #...# #...# ..#.. ...#. #.#.. #.... #...# #...# #...#
  #...# #...# #...# #...# #.... #.... #...# #...# ..#.. #..#. #..#. #.... #...# #...# #...#
  #...# ####. .###. ####. ##### #.... .#### #...# .###. .##.. #...# ##### #...# #...# .###.

  ####. .###. ####. .#### ##### #...# #...# #...# #...# #...# ##### ..... ....# ..... .....
  #...# #...# #...# #.... ..#.. #...# #...# #...# #...# #...# ....# ..... ....# ..... .....
  #...# #...# #...# #.... ..#.. #...# #...# #...# .#.#. .#.#. ...#. ..... ...#. ..... .....
  ####. #...# ####. .###. ..#.. #...# #...# #.#.# ..#.. ..#.. ..#.. ..... ..#.. .###. .....
  #.... #.#.# #.#.. ....# ..#.. #...# #...# #.#.# .#.#. ..#.. .#... ..... .#... ..... .....
  #.... #..#. #..#. ....# ..#.. #...# .#.#. ##.## #...# ..#.. #.... .##.. #.... ..... .....
  #.... .##.# #...# ####. ..#.. .###. ..#.. #...# #...# ..#.. ##### .##.. #.... ..... #####

  .###. ..#.. .###. ####. ...#. ##### ..##. ##### .###. .###. .###. .....
  #...# .##.. #...# ....# ..##. #.... .#... ....# #...# #...# #...# .....
  #..## ..#.. ....# ....# .#.#. ####. #.... ...#. #...# #...# ....# .....
  #.#.# ..#.. ...#. .###. #..#. ....# ####. ..#.. .###. .#### ...#. .....
  ##..# ..#.. ..#.. ....# ##### ....# #...# .#... #...# ....# ..#.. .....
  #...# ..#.. .#... ....# ...#. #...# #...# .#... #...# ...#. ..... .....
  .###. .###. ##### ####. ...#. .###. .###. .#... .###. .##.. ..#.. .....
  """.lines()
  .map(line => "{line}")

// Each dot is `scale` pixels wide. A character that has no letter is drawn as a question mark.
pub fn write(edit page: Canvas, text: Str, left: F64, top: F64, scale: F64, color: Rgb) {
  for at, character in text.upper_ascii().char_list() {
    letter = letters.char_list().find(character) else letters.find('?') else panic("? is a letter")
    for row in 0..letter_height - 1 {
      line = dots[letter / letters_per_band * letter_height + row]
      for column in 0..letter_width - 1 {
        if line[letter % letters_per_band * letter_width + column] != '#' { continue }

        x = left + F64(at * letter_width + column) * scale
        y = top + F64(row) * scale
        page.fill(Area { left: x, top: y, right: x + scale, bottom: y + scale }, color)
      }
    }
  }
}

pub fn width(text: Str, scale: F64) -> F64 { F64(text.char_count() * letter_width) * scale }
