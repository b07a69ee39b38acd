// A whole game: six days, so that everyone moves first once, and a purse for each person.
import random
import ./day { Day, Secrets }
import ./doors { tax_bill }
import ./lines { Move, question_price, round_count, worst_loss }
import ./people { Person, head_count }
import ./questions { Refusal, questions_per_week }

pub const day_names: List<Text> = [
  "Monday", "Tuesday", "Wednesday", "Thursday", "Friday", "Saturday",
]

pub const day_count = 6
pub const starting_purse = 60

// `purses` leaves out today's fees and winnings until `settle` adds them.
pub type Week {
  pub readonly seed: Int,
  pub readonly today: Day,
  pub readonly days_settled: Size = 0,
  pub readonly purses: [Int; head_count] = [starting_purse; head_count],
}
  claim @days_settled <= day_count
  // Everyone can afford the worst that the days to come could do to them.
  claim every purse in @purses { purse >= worst_loss * (day_count - @days_settled) }
  // That goes for the player's questions too, however many they've bought today.
  claim if @days_settled < day_count {
    @purses[Int(Person.you)] - @today.street.lines.most_you_can_lose()
      >= worst_loss * (day_count - @days_settled - 1)
  }

// Each day has its own random stream, so how one is played can't change the next one's deal. The
// player moves last on Monday, and sees how it's done.
fn deal_day(seed: Int, number: Size, questions_left: Size) -> Day {
  // The day is played with what was dealt, and the deal has no say in who moves first.
  claim Secrets.deal.calls.size == 1
  claim last Secrets.deal(_) returned dealt and result.is_fresh(dealt, Person.all[(number + 1) % 6])
  claim result.questions_left == questions_left

  var rng = random.stream(seed, number)
  Day.new(Secrets.deal(edit rng), Person.all[(number + 1) % head_count], questions_left)
}

pub fn Week.new(seed: Int) -> Week {
  claim result.today.questions_left == 6

  Week.starting_with(seed, deal_day(seed, 0, questions_per_week))
}

// The seed deals the days after Monday.
pub fn Week.starting_with(seed: Int, take monday: Day) -> Week {
  require monday.turns.is_empty() and monday.street.lines.question_fees == 0

  Week { seed, today: monday }
}

pub fn Week.is_over(self) -> Bool { @days_settled == day_count }

// Whether the player can't tell the two games apart. Their seeds may differ.
pub spec fn Week.looks_like(self, other: Week) -> Bool {
  @days_settled == other.days_settled
    and @purses == other.purses
    and @today.looks_like(other.today, :you)
}

pub fn Week.play_yours(edit self, move: Move) { @today.play_yours(move) }

// On the player's turn, what they'd end the week with if they paid for every move from this one on,
// and for the tax office every day.
fn Week.worst_ending(self) -> Int {
  queues = @today.street.lines
  rest_of_today = round_count - queues.round() + tax_bill
  later_days = worst_loss * (day_count - @days_settled - 1)
  @purses[Int(Person.you)] - queues.fees_of(:you) - rest_of_today - later_days
}

// Why the player can't ask this person on this turn, or none if they can.
pub fn Week.refusal(self, answerer: Person) -> Refusal? {
  // The purse stands in the way only of a question that's bought, and could end the week in debt.
  claim if @today.is_your_turn() and @today.refusal(answerer) is none {
    (result is not none)
      == (@today.questions_left == 0
        and @purses[0] - 1 - @today.street.lines.most_you_can_lose() - 10 * (5 - @days_settled) < 0)
  }

  if @today.refusal(answerer) is some(reason) { return reason }
  if @today.questions_left == 0 and @worst_ending() < question_price {
    :no_coin_to_spare
  } else {
    none
  }
}

pub fn Week.ask_yours(edit self, answerer: Person) {
  require @refusal(answerer) is none

  // The coin is one of today's fees, and isn't taken from the purse as well.
  claim @today.records_answer(
    old @today,
    answerer,
    if (old @today).questions_left > 0 { 0 } else { 1 },
  )
  claim @purses == old @purses

  @today.ask_yours(answerer)
}

pub fn Week.advance_town(edit self) { @today.advance_town() }

// Pays everyone for today, and starts the next day if there is one.
pub fn Week.settle(edit self) {
  require @today.is_over() and not @is_over()

  claim @days_settled == old @days_settled + 1 and (@is_over() or @today.turns.is_empty())
  claim @today.questions_left == (old @today).questions_left
  claim (old @today).revealed() is some(secrets) and every seat in 0..head_count {
    @purses[seat]
      == (old @purses)[seat] + (old @today).street.lines.winnings(Person.all[seat], secrets.layout)
  }

  layout = @today.revealed()?.layout else panic("a finished day has no secrets")
  var purses = @purses
  for seat, person in Person.all { purses[seat] += @today.street.lines.winnings(person, layout) }
  @purses = purses
  @days_settled += 1
  if @days_settled < day_count {
    @today = deal_day(@seed, @days_settled, @today.questions_left)
  }
}

pub proof fn nobody_runs_out(game: Week, person: Person) {
  claim game.purses[Int(person)] >= 0
  claim game.is_over() or game.purses[Int(person)] >= game.today.street.lines.fees_of(person)
}

pub proof fn a_refusal_says_nothing(one: Week, other: Week, answerer: Person) {
  require one.looks_like(other)

  claim one.refusal(answerer) == other.refusal(answerer)
}

// 1 is the richest, and equal purses share a rank.
pub fn Week.rank(self, person: Person) -> Int {
  1 + @purses.count(purse => purse > @purses[Int(person)])
}
