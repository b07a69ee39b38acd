import ./reading { Screen }

fn picture(opened: [Prize]) -> List<Text> {
  var queues = Lines.new(:dot), frame = Frame.new((80, 24))
  for move in [lines.Move.join(:b), :wait, :join(:b)] { queues.play(move) }
  draw(edit frame, queues, odds.even, opened)
  draw_roster(edit frame, queues, [60; 6], :gus)
  frame.text().lines().map(line => "{line}")
}

test "people stand at their door in order, above what their places pay" {
  rows = picture([])
  expect rows[6].contains("33%  Dot  Flo") and rows[9].contains("+16──+12──+9")
  expect rows[9].contains(" B ") and rows[10].contains("You   Ezra  Gus")
}

test "the roster marks the mover, and has fees taken off" {
  rows = picture([])
  expect rows[2].contains("Dot  hasty     59") and rows[5].contains("> Gus  stubborn  60")
}

test "a purse of three digits doesn't run into Gus's temperament" {
  var frame = Frame.new((80, 24))
  draw_roster(edit frame, Lines.new(:gus), [68, 60, 59, 59, 108, 61], none)
  expect frame.text().contains("Gus  stubborn 108")
}

test "only the doors that are open show their prizes" {
  rows = picture([:nothing, :tax])
  expect rows[2].contains("NOTHING") and rows[6].contains("TAX") and rows[9].contains("-6───-6")
  expect rows[11].contains("?") and not rows.any(row => row.contains("CAKE"))
}

test "with the cake found at A, the heading doesn't promise cake at B and C" {
  expect picture([:cake])[1].contains("Each place pays, if it's cake")
}

// Nobody can have less than nothing, or more than 60 coins and six first slices.
test "each row of the roster reads as separate words, whatever the purse" {
  opener = each(Person.all)
  for coins in 0..=156 {
    screen =
      Screen.of((edit frame) => draw_roster(edit frame, Lines.new(opener), [coins; 6], opener))
    words = [">", opener.title, opener.nature, "{coins}"].filter(word => not word.is_empty())
    expect screen.at(2) == words.join(" ")
  }
}
