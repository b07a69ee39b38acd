import ./doors
import ./lines { Move }
import ./playing

// A week that starts with this day, on which the player can afford a question on every turn.
pub fn with_coins_to_spare(monday: Day) -> Week {
  Week { seed: 0, today: monday, purses: [starting_purse + round_count; head_count] }
}

test "everyone opens once, and a seed deals the same days however they're played" (
  seed: Int,
  wanted: [Move; 4],
) {
  var week = Week.new(seed), openers = List<Person>()
  while not week.is_over() {
    openers.push(week.today.street.lines.opener)
    playing.play_today(edit week, wanted)

    var rng = random.stream(seed, week.days_settled)
    expect week.today.revealed() == Secrets.deal(edit rng)
    week.settle()
  }

  expect openers == [:dot, :ezra, :flo, :gus, :ivy, :you]
}

test "someone who never queues keeps their purse" {
  var week = Week.new(3)
  while not week.is_over() {
    playing.play_today(edit week, [:wait; 4])
    week.settle()
  }

  expect week.purses[0] == 60
}

test "equal purses share a rank" {
  week = Week { ..Week.new(1), purses: [70, 80, 70, 60, 80, 65] }
  expect Person.all.map(person => week.rank(person)) == [3, 1, 3, 6, 1, 5]
}

test "unused free questions carry to the next day, and cards that were face up don't" {
  var week = Week.new(1), left = List<Int>()
  while not week.is_over() {
    expect Person.all.all(person => week.today.street.shown_by(person).is_empty())
    left.push(week.today.questions_left)
    playing.play_today(edit week, [:wait; 4], [:dot, :dot, none, :ivy])
    week.settle()
  }

  // Dot can't be asked twice, and on Monday the town has asked her first.
  expect left == [6, 5, 3, 1, 0, 0] and week.purses[0] == 55
}

// Plays the worst that a day can be, but for waiting out its first `waits` rounds, and tries to ask
// on every turn.
fn squander(edit week: Week, waits: Int) {
  var rng = random.stream(week.seed, week.days_settled)
  layout = Secrets.deal(edit rng).layout
  tax = doors.Door.all.first_where(door => layout.behind(door) is :tax) else panic("no tax office")
  while not week.today.is_over() {
    if week.today.is_towns_turn() {
      week.advance_town()
      continue
    }

    if Person.all[1..].first_where(person => week.refusal(person) is none) is some(person) {
      week.ask_yours(person)
    }

    round = week.today.street.lines.round()
    week.play_yours(if round < waits { :wait } else if round == waits { :join(tax) } else { :hold })
  }
}

test "in the worst of weeks I'm sold every question that I can spare a coin for, and no more" {
  (seed, waits, thrifty_day) = (each(0..2), each(0..4), each(0..5))
  var week = Week.new(seed), asked = 0
  for number in 0..6 {
    squander(edit week, if number == thrifty_day { waits } else { 0 })
    asked += week.today.questions.count(question => question.asker() is :you)
    week.settle()
  }

  // Each wait saved a coin, and each of those bought a question.
  expect asked == 6 + waits and week.purses[0] == 0
}
