fn drawn(text: Str) -> List<Text> {
  var page = Canvas(text.char_count() * letter_width, 7, shading.black)
  write(edit page, text, 0.0, 0.0, 1.0, shading.white)
  List.filled_by(
    7,
    y => List.filled_by(page.width, x => if page.at(x, y).r > 0.5 { "#" } else { " " }).join(""),
  )
}

test "letters are drawn as capitals, and unknown ones as question marks" {
  expect drawn("t7é") == [
    "##### #####  ###  ",
    "  #       # #   # ",
    "  #      #      # ",
    "  #     #      #  ",
    "  #    #      #   ",
    "  #    #          ",
    "  #    #      #   ",
  ]
}

test "no two letters look the same" {
  expect Set.of(letters.char_list().map(letter => drawn("{letter}"))).size == letters.size
}
