// Where the player is in the game, and what each key does there.
import extra/tui { Key }
import ./lines { Move }
import ./people { Person }
import ./rules_screen { Page }
import ./week { Week }

pub type Phase =
  | queuing
  | asking         // The list of people to ask is open.
  | opening(Size)  // This many doors are open.
  | replay(Size)   // This move or question is showing.
  | verdicts
  | standings

pub data App {
  week: Week,
  phase: Phase = :queuing,
  notice: Text = "",  // Why the last key was refused.
  help: Page? = :rules,
  is_asking_to_quit: Bool = false,
  has_quit: Bool = false,
}

pub fn App.new(seed: Int) -> App { App { week: Week.new(seed) } }

// Whether the game is moving along by itself, and not waiting for the player.
pub fn App.is_running(self) -> Bool {
  if @help is not none or @is_asking_to_quit { return false }
  @phase is :opening(0..=2) or (@phase is :queuing and @week.today.is_towns_turn())
}

// Has a townsperson ask or move, or opens a door.
pub fn App.tick(edit self) {
  require @is_running()

  // Time alone never starts or passes a replay.
  claim @phase is :queuing | :opening(_)

  if @phase is :opening(count) {
    @phase = :opening(count + 1)
  } else {
    @week.advance_town()
    @after_move()
  }
}

fn App.after_move(edit self) {
  if @week.today.is_over() { @phase = :opening(0) }
}

pub fn App.press(edit self, key: Key) {
  // Short of the verdicts, all that Enter can do to the game is start the replay.
  claim if key is :enter and old @phase is not :verdicts {
    identical(@week, old @week)
      and (@phase == old @phase or (old @phase is :opening(_) and @phase is :replay(0)))
  }

  @notice.clear()
  if @is_asking_to_quit {
    @has_quit = key is :char('y')
    @is_asking_to_quit = false
  } else if key is :char('q') {
    @is_asking_to_quit = true  // It asks, since q is right beside a and w.
  } else if @help is some(page) {
    @help = help_after(key, page)
  } else if key is :char('?') {
    @help = :rules
  } else if @is_running() {
    if key is :char(' ') { @tick() }
  } else {
    @press_in_phase(key)
  }
}

fn help_after(key: Key, page: Page) -> Page? {
  match key {
    :enter | :escape | :char('?') => none
    :char(' ') | :right => page.turned(1)
    :left => page.turned(-1)
    else => page
  }
}

fn App.press_in_phase(edit self, key: Key) {
  match @phase {
    :queuing if key is :char('t') => @phase = :asking
    :queuing => if move_for(key) is some(move) { @try_move(move) }
    :asking if key is :escape | :char('t') => @phase = :queuing
    :asking => if answerer_for(key) is some(person) { @try_asking(person) }
    :opening(_) => if key is :enter { @phase = :replay(0) }
    :replay(step) => @phase = replay_after(key, step, @week.today.steps().size)
    :verdicts => match key {
      :enter => @end_day()
      :char('r') => @phase = :replay(0)
      :left => @phase = :replay(@week.today.steps().size - 1)
      else => {}
    }
    :standings => if key is :char('n') { (@week, @phase) = (Week.new(@week.seed +% 1), :queuing) }
  }
}

fn replay_after(key: Key, step: Size, step_count: Size) -> Phase {
  match key {
    :right | :char(' ') if step + 1 < step_count => :replay(step + 1)
    :right | :char(' ') | :char('s') => :verdicts
    :left if step > 0 => :replay(step - 1)
    else => :replay(step)
  }
}

table move_for(key: Key) -> Move? {
  :char('a') or :char('1') => :join(:a)
  :char('b') or :char('2') => :join(:b)
  :char('c') or :char('3') => :join(:c)
  :char('h')               => :hold
  :char('l')               => :leave
  :char('w')               => :wait
  else                     => none
}

fn App.try_move(edit self, move: Move) {
  if @week.today.street.lines.allows(move) {
    @week.play_yours(move)
    @after_move()
  } else if @week.today.street.lines.door_of(:you) is some(door) {
    @notice = "You're in line {door.letter}. To stay in it, press h and pay to hold your place."
  } else {
    @notice = "You aren't in a line. Join one with a, b or c, or press w to wait."
  }
}

table answerer_for(key: Key) -> Person? {
  :char('d') => :dot
  :char('e') => :ezra
  :char('f') => :flo
  :char('g') => :gus
  :char('i') => :ivy
  else       => none
}

fn App.try_asking(edit self, person: Person) {
  @phase = :queuing
  refusal = @week.refusal(person) else return @week.ask_yours(person)
  @notice = match refusal {
    :already_asked => "You've already asked this turn. Now make your move."
    :all_face_up => "{person.title}'s cards so far are all face up already."
    :no_coin_to_spare => "You can't spare a coin: this week's fees and tax could take all you have."
  }
}

fn App.end_day(edit self) {
  @week.settle()
  @phase = if @week.is_over() { :standings } else { :queuing }
}
