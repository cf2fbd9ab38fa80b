// Reads one line of a scene: its words, its numbers and their units.
import ./fraction { Fraction }

// Something wrong with a scene, in words for its author.
pub data Mistake { message: Text, line_number: Int? = none }

pub type Kind = time | angle | length | speed | percentage

// A unit's size is `top / bottom` seconds, degrees, meters, meters per second or percent.
pub table Unit        | symbol: Str | kind: Kind | top: Int = 1 | bottom: Int = 1 {
  seconds             | "s"         | :time
  milliseconds        | "ms"        | :time      | 1            | 1000
  degrees             | "deg"       | :angle
  meters              | "m"         | :length
  centimeters         | "cm"        | :length    | 1            | 100
  millimeters         | "mm"        | :length    | 1            | 1000
  inches              | "in"        | :length    | 127          | 5000
  feet                | "ft"        | :length    | 381          | 1250
  meters_per_second   | "m/s"       | :speed
  kilometers_per_hour | "km/h"      | :speed     | 5            | 18
  miles_per_hour      | "mph"       | :speed     | 1397         | 3125
  percent             | "%"         | :percentage
}

pub fn Unit.size(self) -> Fraction { Fraction(@top, @bottom) }

pub data Quantity { amount: Fraction, unit: Unit }

pub fn Quantity.in_base_units(self) -> Fraction { @amount.times(@unit.size()) }

// The words of a line that haven't been read yet.
pub type Words { left: Deque<Text> }

// Leaves out a comment, which starts at #.
pub fn Words.new(line: Str) -> Words {
  var left = Deque<Text>()
  for word in line.cut('#').0.words() { left.push_back(word) }
  Words { left }
}

pub fn Words.is_empty(self) -> Bool { @left.is_empty() }

// `wanted` describes the word, for the message if it's missing.
pub fn Words.word(edit self, wanted: Str) -> Text {
  @left.pop_front() else fail Mistake { message: "expected {wanted}, but the line ends" }
}

pub fn Words.keyword(edit self, choices: [Str]) -> Text {
  wanted = either(choices)
  word = @word(wanted)
  if not choices.has(word) { fail unexpected(wanted, word) }
  word
}

pub fn Words.number(edit self) -> Fraction { parse_number(@word("a number")) }

// Reads "10 km/h" or "10km/h".
pub fn Words.quantity(edit self, kinds: [Kind]) -> Quantity {
  word = @word("a number")
  unit_at = word.bytes.skip(0, number_bytes)
  if unit_at == 0 { fail unexpected(a_number, word) }
  amount = parse_number(word[..unit_at])

  units = Unit.all.filter(unit => kinds.has(unit.kind))
  wanted = "a unit ({either(units.map(unit => unit.symbol))})"
  symbol: Text = if unit_at < word.size { word[unit_at..] } else { @word(wanted) }
  unit = units.first_where(each => each.symbol == symbol) else fail unexpected(wanted, symbol)
  Quantity { amount, unit }
}

pub fn Words.end(self) {
  if @left.first() is some(word) { fail unexpected("the end of the line", word) }
}

const number_bytes = ascii_set("0123456789./")
const a_number = "a number such as 12, 0.75 or 1/48"

fn parse_number(word: Str) -> Fraction { fraction.parse(word) else fail unexpected(a_number, word) }

fn unexpected(wanted: Str, found: Str) -> Mistake {
  Mistake { message: "expected {wanted}, but found '{found}'" }
}

// Returns "a, b or c".
fn either(choices: [Str]) -> Text {
  last = choices.size - 1
  if last == 0 { choices[0] } else { "{choices[..last].join(", ")} or {choices[last]}" }
}
