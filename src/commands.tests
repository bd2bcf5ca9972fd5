test "each command is read" {
  for word, command in Map<Text, Command>.of_pairs([
    ("undo", :undo),
    ("hint", :hint),
    ("step", :step),
    ("moves", :moves),
    ("show", :show),
    ("help", :help),
    ("quit", :quit),
  ]) {
    expect parse(word) == command
    expect parse("{word} 1") is none
  }
}

test "rows and columns each have three names" {
  axis = each(Axis.all)
  name = each(axis.name, "{axis.name}s", axis.name[..1])
  expect parse("swap {name} 4 3") == :attempt(:swap(axis, 4, 3))
  expect parse("slide {name} 6 2") == :attempt(:slide(axis, 6, 2))
  expect parse("shift {name} 2") == :attempt(:shift(axis, 2))
  expect parse("shift {name}") == :attempt(:shift(axis, 1))
  expect parse("remove {name} 3") == :attempt(:remove(axis, 3))
}

test "white space and comments are ignored" {
  expect parse(each("", " \t\r", "# undo", "  #")) == :blank
  expect parse("\t swap   c 5\t4  # they don't overlap\r") == :attempt(:swap(:column, 5, 4))
  expect parse("undo#twice") == :undo
  expect parse(concat(["undo # ", [0xff]])) == :undo
}

test "a number is digits, of any length" {
  expect parse("remove r {"0".repeat(5000)}3") == :attempt(:remove(:row, 3))
  expect parse("remove r {each("18446744073709551617", "9".repeat(5000))}")
    == :attempt(:remove(:row, Size.largest()))
  expect parse(
    "remove r {each("-1", "+1", "1.0", "1,000", "1_0", "0x1", "３", "{"9".repeat(30)}x")}"
  ) is none
}

test "a line with a wrong, missing or extra word isn't a command" {
  expect parse(each("jump", "Undo", "swap rows 3", "swap 3 4", "swap rows 3 4 5", "shift")) is none
  expect parse(each("shift 2", "shift r 1 2", "remove row", "remove col 1", "remove r 1 2")) is none
  expect parse(each("slide", "slide r", "slide r 1", "slide r 1 2 3", "slide r 1 -2")) is none
  expect parse([0xff]) is none
}

test written {
  :swap(:row, 2)           => "swap rows 3 4"
  :shift(:column, 1)       => "shift columns 1"
  :shift(:row, 1200)       => "shift rows 1200"
  :remove_kink(:row, 2)    => "remove row 3"
  :remove_kink(:column, 0) => "remove column 1"
}
