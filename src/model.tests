// The rules as README.md and NOTES.md state them, for tests to compare the game with.
//
// It takes only types and the table of layouts from the game. If it called the game's reasoning or
// read its numbers, a slip there would be here too.
import ./clues { Card, Hand }
import ./day { Secrets }
import ./doors { Door, Layout, Prize }
import ./lines { Move }
import ./people { Person }
import ./replay { Verdict }
import ./street { Fit }

pub fn stated_copies(card: Card, layout: Layout) -> Int {
  match card {
    :gossip => 5
    :sign(prize, door) => if layout.behind(door) == prize { 3 } else { 1 }
  }
}

fn every_hand() -> List<Hand> {
  signs = Prize.all.flat_map(prize => Door.all.map(door => Card.sign(prize, door)))
  cards = signs + [Card.gossip]
  cards.flat_map(first => cards.map(second => Hand { first, second }))
}

// Rounds count from 1 here, as they do on the screen.
pub fn cards_by(round: Int, hand: Hand) -> List<Card> {
  if round < 3 { [hand.first] } else { [hand.first, hand.second] }
}

// In how many ways these cards can be drawn from this layout's mix.
pub fn ways_to_draw(cards: [Card], layout: Layout) -> Int {
  var ways = 1
  for card in cards { ways *= stated_copies(card, layout) }
  ways
}

// Odds in their lowest terms, since only their ratios matter.
pub fn reduced(weights: [Int]) -> List<Int> {
  var divisor = 0
  for weight in weights { divisor = divisor.gcd(weight) }
  weights.map(weight => weight / divisor)
}

fn coins(prize: Prize, place: Int) -> Int {
  match prize {
    :cake => [16, 12, 9, 6, 4, 2][place]
    :tax => -6
    :nothing => 0
  }
}

// A person's patience, loyalty and dread, and the doors in the order that they break ties. The
// player's order decides nothing.
table tastes(person: Person) -> (Int, Int, Int, [Door; 3]) {
  :you  => (2, 0, 0, [:a, :b, :c])
  :dot  => (-4, 0, 0, [:b, :c, :a])
  :ezra => (7, 0, 0, [:c, :a, :b])
  :flo  => (0, -10, 0, [:a, :b, :c])
  :gus  => (2, 25, 0, [:b, :c, :a])
  :ivy  => (2, 0, 50, [:c, :a, :b])
}

// A day as an onlooker sees it. `suspects` has the hands that explain each person's moves so far.
pub data Town {
  opener: Person,
  turn: Int = 0,
  queues: List<List<Person>> = [[], [], []],
  paid: [Int; 6] = [0; 6],
  suspects: List<List<Hand>>,
  face_up: List<List<Card>> = [[], [], [], [], [], []],
  has_asked: Bool = false,
  free_questions: Int,
  your_patience: Int = tastes(:you).0,
}

pub fn Town.new(opener: Person, free_questions: Int = 6) -> Town {
  Town { opener, suspects: List.filled(6, every_hand()), free_questions }
}

pub fn Town.mover(self) -> Person { Person.all[(Int(@opener) + @turn) % 6] }

pub fn Town.round(self) -> Int { 1 + @turn / 6 }

pub fn Town.door_of(self, person: Person) -> Door? {
  Door.all.first_where(door => @queues[Int(door)].has(person))
}

// Bayes' rule, for the moves and answers of everyone but `ignored`.
pub fn Town.weights(self, ignored: Person? = none) -> List<Int> {
  reduced(Layout.all.map(layout => {
    var weight = 1
    for person in Person.all {
      if some(person) == ignored { continue }
      weight *= @suspects[Int(person)].sum(hand => ways_to_draw([hand.first, hand.second], layout))
    }

    weight
  }))
}

// The mover's legal moves, in the order that a townsperson breaks ties.
pub fn Town.options(self) -> List<Move> {
  current = @door_of(@mover())
  stays: List<Move> = if current is none { [:wait] } else { [:hold, :leave] }
  stays + tastes(@mover()).3.filter(door => some(door) != current).map(door => Move.join(door))
}

// How the mover would feel, in tenths of a coin, if they then stayed put and this were the layout.
fn Town.feeling(self, move: Move, layout: Layout) -> Int {
  (usual_patience, loyalty, dread, _) = tastes(@mover())
  patience = if @mover() is :you { @your_patience } else { usual_patience }
  rounds_to_come = 4 - @round()
  door = match move {
    :join(joined) => joined
    :hold => @door_of(@mover()) else panic("only someone in a line can hold")
    :leave | :wait => return patience * rounds_to_come
  }

  queue = @queues[Int(door)]
  prize = layout.behind(door)
  var feeling = 10 * (coins(prize, queue.find(@mover()) else queue.size) - 1 - rounds_to_come)
  if prize is :tax { feeling -= dread }
  if move is :hold { feeling += loyalty }
  feeling
}

// The moves that fit this hand: all of the player's best, or the first of a townsperson's.
fn Town.fitting_moves(self, hand: Hand, crowd: [Int]) -> List<Move> {
  cards = cards_by(@round(), hand)
  belief = Layout.all.map(layout => crowd[Int(layout)] * ways_to_draw(cards, layout))
  rated = @options()
    .map(move => (move, Layout.all.sum(layout => belief[Int(layout)] * @feeling(move, layout))))
  most = rated.map(((_, worth)) => worth).max()
  best = rated.filter(((_, worth)) => worth == most).map(((move, _)) => move)
  if @mover() is :you { best } else { [best[0]] }
}

pub fn Town.choices(self, hand: Hand) -> List<Move> {
  @fitting_moves(hand, @weights(ignored: @mover()))
}

// `pick` breaks the player's ties.
pub fn Town.choice(self, hand: Hand, pick: u8 = 0) -> Move {
  moves = @choices(hand)
  moves[Int(pick) % moves.size]
}

fn Town.play(edit self, move: Move) -> Fit {
  mover = @mover()
  crowd = @weights(ignored: mover)
  suspects = @suspects[Int(mover)]
  fits = suspects.map(hand => @fitting_moves(hand, crowd).has(move))
  if fits.has(true) {
    @suspects[Int(mover)] = suspects.filter(hand => @fitting_moves(hand, crowd).has(move))
  }

  if move is not :hold {
    for edit queue in @queues { queue.retain(person => person != mover) }
  }

  if move is :join(door) { @queues[Int(door)].push(mover) }
  if move is :join(_) | :hold { @paid[Int(mover)] += 1 }
  @turn += 1

  if not fits.has(false) { :every_hand } else if fits.has(true) { :some_hands } else { :no_hand }
}

fn Town.has_face_down(self, person: Person) -> Bool {
  @face_up[Int(person)].size != [1, 1, 2, 2][@round() - 1]
}

// This person, who holds this hand, answers a question. Returns true if they're caught bluffing.
fn Town.answer(edit self, person: Person, hand: Hand) -> Bool {
  round = @round()
  cards = cards_by(round, hand)
  is_caught = @suspects[Int(person)].all(other => cards_by(round, other) != cards)
  if is_caught { @suspects[Int(person)] = every_hand() }
  @suspects[Int(person)].retain(other => cards_by(round, other) == cards)
  @face_up[Int(person)] = cards
  if @mover() is not :you {
    @has_asked = true
  } else if @free_questions > 0 {
    @free_questions -= 1
  } else {
    @paid[0] += 1
  }

  is_caught
}

// Whom the town asks at the start of this turn, if anyone.
fn Town.due_to_answer(self) -> Person? {
  if @has_asked or @mover() is :you or @door_of(@mover()) is not none { return none }
  queue = try @queues.first_where(one => one.size >= 3 and @has_face_down(one[0]))
  queue[0]
}

// Who's asked at the start of this turn, if anyone. `asked` is whom the player tries in each round.
fn Town.next_to_answer(self, asked: [Person?; 4]) -> Person? {
  if @mover() is not :you { return @due_to_answer() }
  person = try asked[@round() - 1]
  if person is not :you and @has_face_down(person) { person } else { none }
}

pub type Event = answer(answerer: Person, is_caught: Bool) | move(Move, Fit)

// A question or a move, with the town on either side of it.
pub data ModelStep { before: Town, event: Event, after: Town }

// The line that the mover joined, held or left.
pub fn ModelStep.movers_door(self) -> Door? {
  @after.door_of(@before.mover()) else @before.door_of(@before.mover())
}

// Plays a whole day. In each round the player tries to ask that round's person, and then makes the
// move that `your_move` picks.
pub fn Town.walk(
  edit self,
  secrets: Secrets,
  asked: [Person?; 4],
  your_move: fn(Town) -> Move,
) -> List<ModelStep> {
  var steps = List<ModelStep>()
  for _ in 0..24 {
    if @next_to_answer(asked) is some(answerer) {
      before = self
      is_caught = @answer(answerer, secrets.hands[Int(answerer)])
      steps.push(ModelStep { before, event: :answer(answerer, is_caught), after: self })
    }

    before = self
    move = if @mover() is :you { your_move(self) } else { @choice(secrets.hands[Int(@mover())]) }
    fit = @play(move)
    steps.push(ModelStep { before, event: :move(move, fit), after: self })
  }

  steps
}

pub fn Town.winnings(self, person: Person, layout: Layout) -> Int {
  prizes = Door.all.sum(door => {
    if @queues[Int(door)].find(person) is some(place) {
      coins(layout.behind(door), place)
    } else {
      0
    }
  })

  prizes - @paid[Int(person)]
}

// The chance of cake behind a door, as a fraction.
fn chance(weights: [Int], door: Door) -> (Int, Int) {
  cakes = Layout.all.filter(layout => layout.behind(door) is :cake)
  (cakes.sum(layout => weights[Int(layout)]), weights.sum())
}

fn chance_by_cards(cards: [Card], door: Door) -> (Int, Int) {
  chance(Layout.all.map(layout => ways_to_draw(cards, layout)), door)
}

fn is_above(one: (Int, Int), other: (Int, Int)) -> Bool { one.0 * other.1 > other.0 * one.1 }

// The chance to the nearest whole percent, as a step shows it.
fn shown(share: (Int, Int)) -> Int { (1000 * share.0 / share.1 + 5) / 10 }

fn singles_out(cards: [Card], door: Door) -> Bool {
  Door.all.count(other => is_above(chance_by_cards(cards, door), chance_by_cards(cards, other)))
    == 2
}

// The verdict on a move that's about to be made in this town.
pub fn stated_verdict(town: Town, move: Move, secrets: Secrets) -> Verdict {
  door = match move {
    :join(joined) => joined
    :hold | :leave => town.door_of(town.mover()) else panic("they're in a line")
    :wait => return :waited
  }

  cards = cards_by(town.round(), secrets.hands[Int(town.mover())])
  true_cards = cards.filter(card => stated_copies(card, secrets.layout) == 3)
  own = chance_by_cards(cards, door)
  crowd = chance(town.weights(ignored: town.mover()), door)
  others = Person.all.filter(person => person != town.mover())
  heard = chance_by_cards(others.flat_map(person => town.face_up[Int(person)]), door)
  is_cake = secrets.layout.behind(door) is :cake
  if move is :leave {
    if not is_above((1, 3), own) {
      if shown(crowd) < 33 and is_above((1, 3), heard) { return :heard }
      return if shown(crowd) < 33 { :followed } else { :gave_up }
    }

    if is_cake { return :misled }
    was_warned = true_cards.any(card => is_above((1, 3), chance_by_cards([card], door)))
    return if was_warned { :knew } else { :fluke }
  }

  if singles_out(cards, door) {
    if not is_cake { return :misled }
    return if singles_out(true_cards, door) { :knew } else { :fluke }
  }

  has_lead = shown(crowd) > 33 and shown(crowd) > shown(own)
  if has_lead and is_above(heard, (1, 3)) and is_above(heard, own) { return :heard }
  if has_lead { return :followed }
  if is_above(own, (1, 3)) { :hunch } else { :guessed }
}
