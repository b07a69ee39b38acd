import ./lines { Move }
import ./playing

test "everyone opens once, and a seed deals the same days however they're played" (
  seed: Int,
  wanted: [Move; 4],
) {
  var week = Week.new(seed), openers = List<Person>()
  while not week.is_over() {
    openers.push(week.today.street.lines.opener)
    playing.play_today(edit week, wanted)

    var rng = random.stream(seed, week.days_settled)
    expect week.today.revealed() == Secrets.deal(edit rng)
    week.settle()
  }

  expect openers == [:dot, :ezra, :flo, :gus, :ivy, :you]
}

test "someone who never queues keeps their purse" {
  var week = Week.new(3)
  while not week.is_over() {
    playing.play_today(edit week, [:wait; 4])
    week.settle()
  }

  expect week.purses[0] == 60
}

test "equal purses share a rank" {
  week = Week { ..Week.new(1), purses: [70, 80, 70, 60, 80, 65] }
  expect Person.all.map(person => week.rank(person)) == [3, 1, 3, 6, 1, 5]
}

test "unused free questions carry to the next day, and cards that were face up don't" {
  var week = Week.new(1), left = List<Int>()
  while not week.is_over() {
    expect Person.all.all(person => week.today.street.shown_by(person).is_empty())
    left.push(week.today.questions_left)
    playing.play_today(edit week, [:wait; 4], [:dot, :dot, none, :ivy])
    week.settle()
  }

  // Dot can't be asked twice, and on Monday the town has asked her first.
  expect left == [6, 5, 3, 1, 0, 0] and week.purses[0] == 55
}
