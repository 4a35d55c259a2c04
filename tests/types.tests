import conflicts { Search }

test "the lines of a text can be the requirements" {
  order: Text = "ham\nolives\nvegan"
  var search = Search.new(order.lines())
  found = search.next(lines => not (lines.has("ham") and lines.has("vegan")))
  expect found?.members == ["ham", "vegan"]
}
