// The three doors, what may be behind them, and what that pays.

pub table Door | letter: Str {
  a            | "A"
  b            | "B"
  c            | "C"
}

// A comes again after C.
pub fn Door.next(self) -> Door { Door.all[(Int(self) + 1) % Door.all.size] }

pub type Prize = cake | tax | nothing

// Every way to put the prizes behind the doors. Each is as likely as any other.
pub table Layout   | at_a: Prize | at_b: Prize | at_c: Prize {
  cake_tax_nothing | :cake       | :tax        | :nothing
  cake_nothing_tax | :cake       | :nothing    | :tax
  tax_cake_nothing | :tax        | :cake       | :nothing
  tax_nothing_cake | :tax        | :nothing    | :cake
  nothing_cake_tax | :nothing    | :cake       | :tax
  nothing_tax_cake | :nothing    | :tax        | :cake
}

pub fn Layout.behind(self, door: Door) -> Prize {
  match door {
    :a => @at_a
    :b => @at_b
    :c => @at_c
  }
}

pub proof fn each_prize_has_one_door(layout: Layout, prize: Prize) {
  claim Door.all.count(door => layout.behind(door) == prize) == 1
}

// How many people are ahead in a line.
pub type Place = Int where 0 <= it <= 5

pub const tax_bill = 6
const cake_by_place = [16, 12, 9, 6, 4, 2]

// The coins that someone in this place gains when the door opens.
pub fn payout(prize: Prize, place: Place) -> Int {
  claim result >= -tax_bill
  claim if prize is :cake { result == [16, 12, 9, 6, 4, 2][place] }
  claim if prize is :tax { result == -6 }
  claim (result > 0) == (prize == :cake) and (result < 0) == (prize == :tax)

  match prize {
    :cake => cake_by_place[place]
    :tax => -tax_bill
    :nothing => 0
  }
}

pub proof fn early_places_pay_best(prize: Prize, early: Place, late: Place) {
  require early < late

  claim payout(prize, early) >= payout(prize, late)
  claim payout(:cake, early) > payout(:cake, late)
}

test "no layout is listed twice" {
  expect Set.of(Layout.all.map(layout => Door.all.map(door => layout.behind(door)))).size == 6
}

expect payout(:cake, 0) == 16 and payout(:tax, 3) == -6 and payout(:nothing, 0) == 0
