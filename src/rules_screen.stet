// How to play. The prices, payouts, copies of a card, rounds and days come from the code that deals
// and pays, so they can't drift from it.
import extra/tui { Frame, Style }
import ./clues { false_copies, gossip_copies, mix_size, second_card_round, true_copies }
import ./doors { payout, tax_bill }
import ./lines { move_price, question_price, round_count }
import ./paint
import ./people { Person, head_count }
import ./questions { long_line, questions_per_week }
import ./week { day_count }

pub table Page | title: Str {
  rules        | "How to play"
  town         | "How to read the town"
  judging      | "How you're judged"
}

// The page that's this many further on. The first comes again after the last.
pub fn Page.turned(self, steps: Int) -> Page {
  Page.all[(Int(self) + steps).floor_mod(Page.all.size)]
}

data Section { heading: Text, text: Text }

fn rules() -> List<Section> {
  slices = List.filled_by(head_count, place => "{payout(:cake, place)}").join(", ")
  [
    Section {
      heading: "The doors",
      text: """
        Three unmarked doors hide one of each of these, shuffled daily:
          FREE CAKE    pays {slices} coins, by place in line
          TAX OFFICE   costs everyone in its line {tax_bill} coins
          NOTHING      is nothing at all
        """,
    },
    Section {
      heading: "The clues",
      text: """
        Everyone gets a secret card, such as "cake at B" or "tax at A",
        and another in round {second_card_round + 1}. Each is drawn from a fresh mix of {mix_size}:
          {3 * true_copies} true       {true_copies} of each of the 3 true signs
          {6 * false_copies} false      {false_copies} of each of the 6 false signs
          {gossip_copies} gossip     which says nothing
        """,
    },
    Section {
      heading: "Your turn",
      text: """
        Pay {paint.price(move_price)} to join the back of a line, or wait for free. Once in,
        pay {move_price} each turn to hold your place, or else switch or leave.
        Everyone sees you do it, and wonders what you know.
        """,
    },
    Section {
      heading: "Asking",
      text: """
        Before you move, press t to ask someone. Their cards so far turn
        face up for everyone, all day. Nobody can refuse or lie, but a
        card may be false. You get {questions_per_week} free questions a week, one a turn.
        More cost {paint.price(question_price)} each, unless you could be in debt by Sunday.
        """,
    },
    Section {
      heading: "To win",
      text: "The doors open after {round_count} rounds. Have the most coins after {day_count} days.",
    },
  ]
}

fn town() -> List<Section> {
  lucky_doors =
    Person.all.filter_map(person => "{person.title} {try person.lucky?.letter}").join(", ")
  [
    Section {
      heading: "The town",
      text: """
        They see only their own cards and what's public. None bluffs.
          Dot    is hasty, and will join a line with no clue at all
          Ezra   is patient, so when he joins early he has a reason
          Flo    is fickle, and gives up a place lightly
          Gus    is stubborn, and holds on when he shouldn't
          Ivy    is tax-shy, and hates even a small risk of it
        Ties go to a lucky door: {lucky_doors}.
        You have no lucky door.
        """,
    },
    Section {
      heading: "The odds",
      text: """
        Street odds are what someone with no cards could work out from
        everyone's moves and answers. The street takes you to be sensible,
        so you can fool it. Your edge is what your cards add to it.
        """,
    },
    Section {
      heading: "The catch",
      text: """
        A move that would have been made with any clue is no evidence.
        A long line may be five good clues, or one bad guess and four
        people who thought that somebody must know something.
        """,
    },
    Section {
      heading: "They ask",
      text: """
        Once a day, one who's outside the lines asks whoever heads a line
        of {long_line} or more, even you.
        """,
    },
  ]
}

fn judging() -> List<Section> {
  patience = F64(Person.you.patience) / 10.0
  [
    Section {
      heading: "Sensible",
      text: """
        A sensible move has the best average winnings if you then stay
        put, where staying out of the lines counts as {patience} coins for each
        round still to come. If several moves tie, each is sensible.
        """,
    },
    Section {
      heading: "Your hand",
      text: """
        The street keeps track of the hands that you could still hold.
        A move fits a hand if it would be sensible with those cards.
        If your move fits some of the hands, the rest are ruled out.
        """,
    },
    Section {
      heading: "A whim",
      text: """
        A move that fits no hand that you could still hold is a whim.
        It's no evidence, and by itself never gets you caught.
        """,
    },
    Section {
      heading: "Caught",
      text: """
        When the town asks you, you're caught bluffing if your cards
        match none of the hands that the street still thinks you could
        hold. It's free, but the street forgets your earlier moves.
        """,
    },
  ]
}

fn sections_on(page: Page) -> List<Section> {
  match page {
    :rules => rules()
    :town => town()
    :judging => judging()
  }
}

pub fn draw(edit frame: Frame, page: Page) {
  paint.title_bar(edit frame, "", page.title)

  var row = 2
  for section in sections_on(page) {
    frame.put(2, row, section.heading, Style { color: :yellow, bold: true })
    for line in section.text.lines() {
      frame.put(13, row, line, paint.plain)
      row += 1
    }

    row += 1
  }

  paint.keys(edit frame, [("Enter", "play"), ("Space", page.turned(1).title.lower_ascii())])
}
