// Connects the game to the terminal: its keys, its timer and the screen for each phase.
import extra/term_ui as ui
import extra/tui { Frame, Key }
import ./app { App }
import ./paint { stage_columns, stage_rows }
import ./play_screen
import ./replay_screen
import ./rules_screen
import ./standings_screen

// How long a townsperson takes over a move, and a door takes to open.
const beat = 1200ms

pub fn show(edit state: App) {
  ui.with_size((columns, rows) => {
    if columns >= stage_columns and rows >= stage_rows {
      show_game(edit state, (columns - stage_columns) / 2, (rows - stage_rows) / 2)
    } else {
      ui.text(
        "The street needs a window of {stage_columns} by {stage_rows}. Enlarge it, or press q to quit."
      )
      on_key(key => if key is :char('q') { ui.quit() })
    }
  })
}

// Takes each plain key, with a capital letter read as a small one.
fn on_key(handle: fn(Key)) {
  ui.intercept_keys(event => {
    :key(key, :plain) = event else return false
    handle(if key is :char(char) { :char(char.lower_ascii()) } else { key })
    true
  })
}

fn show_game(edit state: App, left: Size, top: Size) {
  on_key(key => {
    state.press(key)
    if state.has_quit { ui.quit() }
  })

  // The timer is named after the position, so the step after a hurried one gets its whole beat.
  if state.is_running() and ui.after("{state.phase} {state.week.today.steps().size}", beat) {
    state.tick()
  }

  ui.canvas((edit frame) => frame.put_frame(left, top, stage(state)))
}

fn stage(state: App) -> Frame {
  var frame = Frame.new((stage_columns, stage_rows))
  if state.help is some(page) {
    rules_screen.draw(edit frame, page)
  } else {
    draw_phase(edit frame, state)
  }

  frame.put(63, stage_rows - 1, "? rules   q quit", paint.dim)
  if state.is_asking_to_quit {
    question = " Go home? The game isn't saved. Press y to quit, or any other key to stay."
    frame.put(0, stage_rows - 1, question.pad_end(stage_columns), tui.Style { reverse: true })
  }

  frame
}

fn draw_phase(edit frame: Frame, state: App) {
  match state.phase {
    :queuing => play_screen.draw_queuing(edit frame, state.week, state.notice)
    :asking => play_screen.draw_asking(edit frame, state.week)
    :opening(count) => play_screen.draw_opening(edit frame, state.week, count)
    :replay(step) => replay_screen.draw_step(edit frame, state.week, step)
    :verdicts => replay_screen.draw_verdicts(edit frame, state.week)
    :standings => standings_screen.draw(edit frame, state.week)
  }
}
