// Who stands where, whose turn it is and what each has paid. All of this is public.
import ./doors { Door, Layout, Place, payout, tax_bill }
import ./people { Person, head_count }

pub const round_count = 4
pub const turn_count = round_count * head_count

// Joining a line gives up any place in another.
pub type Move = join(Door) | hold | leave | wait

pub const all_moves: [Move; 6] = [:join(:a), :join(:b), :join(:c), :hold, :leave, :wait]

// What it costs to join a line, or to hold a place for a turn.
pub const move_price = 1

pub fn Move.fee(self) -> Int {
  if self is :join(_) | :hold { move_price } else { 0 }
}

// What the player pays for a question once their free ones are gone.
pub const question_price = 1

// A place in a line, which was taken on turn `since`.
pub data Spot { door: Door, since: Int }

pub type Lines {
  pub readonly opener: Person,
  pub readonly turn: Size = 0,
  spots: [Spot?; head_count] = [none; head_count],
  move_fees: [Int; head_count] = [0; head_count],
  pub readonly question_fees: Size = 0,  // The player's, since nobody else buys one.
}
  claim @turn <= turn_count
  claim every spot in @spots {
    if spot is some(taken) { taken.since < @turn }
  }
  claim every i in 0..head_count {
    every j in 0..head_count {
      if i != j and @spots[i] is some(one) and @spots[j] is some(other) { one.since != other.since }
    }
  }
  // Nobody's moves have cost more than a coin for each turn that they've had.
  claim every i in 0..head_count {
    0 <= @move_fees[i]
      and @move_fees[i] * head_count + (i - Int(@opener)).floor_mod(head_count) < @turn + head_count
  }

pub fn Lines.new(opener: Person) -> Lines {
  claim result.turn == 0 and result.mover() == opener
  claim every person: Person {
    result.door_of(person) is none and result.fees_of(person) == 0
  }

  Lines { opener }
}

pub fn Lines.is_over(self) -> Bool { @turn == turn_count }

// Rounds count from 0.
pub fn Lines.round(self) -> Int { @turn / head_count }

pub fn Lines.mover_on(self, turn: Size) -> Person { Person.all[(Int(@opener) + turn) % head_count] }

pub fn Lines.mover(self) -> Person { @mover_on(@turn) }

pub fn Lines.door_of(self, person: Person) -> Door? { @spots[Int(person)]?.door }

pub fn Lines.fees_of(self, person: Person) -> Int {
  @move_fees[Int(person)] + if person is :you { @question_fees } else { 0 }
}

pub fn Lines.length(self, door: Door) -> Int { @joined_before(door, @turn) }

fn Lines.joined_before(self, door: Door, turn: Int) -> Int {
  @spots.count(spot => spot is some(taken) and taken.door == door and taken.since < turn)
}

pub fn Lines.place_of(self, person: Person) -> Place? {
  spot = try @spots[Int(person)]
  @joined_before(spot.door, spot.since)
}

spec fn Lines.is_ahead(self, one: Person, other: Person) -> Bool {
  @door_of(one) == @door_of(other)
    and @place_of(one) is some(front)
    and @place_of(other) is some(back)
    and front < back
}

// Whether the person whose turn it is may make this move.
pub fn Lines.allows(self, move: Move) -> Bool {
  current = @door_of(@mover())
  not @is_over() and match move {
    :join(door) => current != some(door)
    :hold | :leave => current is not none
    :wait => current is none
  }
}

pub fn Lines.play(edit self, move: Move) {
  require @allows(move)

  claim @turn == old @turn + 1 and @opener == old @opener
  claim @question_fees == old @question_fees
    and @most_you_can_lose() <= (old self).most_you_can_lose()

  // Only the mover pays or moves, and they pay one coin if they end the turn in a line.
  claim every person: Person {
    if person == (old self).mover() {
      @fees_of(person) == (old self).fees_of(person) + if @door_of(person) is none { 0 } else { 1 }
    } else {
      @fees_of(person) == (old self).fees_of(person)
        and @door_of(person) == (old self).door_of(person)
    }
  }

  // They end it in a line only by joining or holding.
  claim (@door_of((old self).mover()) is not none) == (move is :join(_) | :hold)

  // A newcomer goes to the back.
  claim if move is :join(door) {
    @door_of((old self).mover()) == some(door)
      and @place_of((old self).mover()) is some(place)
      and place == Person.all.count(person => (old self).door_of(person) == some(door))
  }

  // Nobody who stays in a line is pushed back.
  claim every person: Person {
    if (person != (old self).mover() or move is :hold)
        and (old self).place_of(person) is some(before) {
      @door_of(person) == (old self).door_of(person)
        and @place_of(person) is some(after)
        and after <= before
    }
  }

  // Nor is anyone who stays overtaken, even as the line closes up.
  claim every one: Person {
    every other: Person {
      if (old self).is_ahead(one, other)
          and @door_of(one) == (old self).door_of(one)
          and @door_of(other) == (old self).door_of(other) {
        @is_ahead(one, other)
      }
    }
  }

  seat = Int(@mover())
  match move {
    :join(door) => @spots[seat] = Spot { door, since: @turn }
    :leave => @spots[seat] = none
    :hold | :wait => {}
  }

  @move_fees[seat] += move.fee()
  @turn += 1
}

// Whether the turn, the places and what moves have cost are the same in both.
pub spec fn Lines.is_like(self, other: Lines) -> Bool {
  @opener == other.opener
    and @turn == other.turn
    and @spots == other.spots
    and @move_fees == other.move_fees
}

// Whether these are the `earlier` lines, but that the player has paid this much for a question.
pub spec fn Lines.is_after_paying(self, earlier: Lines, fee: Int) -> Bool {
  @is_like(earlier) and @question_fees == earlier.question_fees + fee and every person: Person {
    @fees_of(person) == earlier.fees_of(person) + if person is :you { fee } else { 0 }
  }
}

pub fn Lines.pay_for_question(edit self) {
  claim @is_after_paying(old self, 1)

  @question_fees += question_price
}

pub proof fn no_place_is_shared(lines: Lines, one: Person, other: Person) {
  require one != other and lines.door_of(one) is not none
  require lines.door_of(one) == lines.door_of(other)

  claim lines.place_of(one) != lines.place_of(other)
}

// With no place shared, this means that a line has no gaps.
pub proof fn places_start_at_the_door(lines: Lines, person: Person) {
  claim (lines.place_of(person) is none) == (lines.door_of(person) is none)
  claim if lines.door_of(person) is some(door) and lines.place_of(person) is some(place) {
    place < Person.all.count(other => lines.door_of(other) == some(door))
  }
}

// The most that a day's moves and tax can cost.
pub const worst_loss = round_count + tax_bill

// The player's fees so far, a coin for each move that they still have, and the tax.
pub spec fn Lines.most_you_can_lose(self) -> Int {
  has_moved_this_round = (6 - Int(@opener)) % 6 < @turn % 6
  moves_left = 4 - @turn / 6 - if has_moved_this_round { 1 } else { 0 }
  @fees_of(:you) + moves_left + 6
}

// What this person gains on the day, after their fees, if the doors open now.
pub fn Lines.winnings(self, person: Person, layout: Layout) -> Int {
  claim result >= -worst_loss - if person is :you { @question_fees } else { 0 }
  claim if @door_of(person) is some(door) and @place_of(person) is some(place) {
    result == payout(layout.behind(door), place) - @fees_of(person)
  } else {
    result == -@fees_of(person)
  }

  spot = @spots[Int(person)] else return -@fees_of(person)
  payout(layout.behind(spot.door), @joined_before(spot.door, spot.since)) - @fees_of(person)
}
