// Connects the game to the terminal: its keys, its timer and the screen for each phase.
import extra/term_ui as ui
import extra/tui { Frame }
import ./app { App }
import ./paint { stage_columns, stage_rows }
import ./play_screen
import ./replay_screen
import ./standings_screen

// How long a townsperson takes over a move, and a door takes to open.
const beat = 1200ms

pub fn show(edit state: App) {
  ui.intercept_keys(event => {
    :key(key, :plain) = event else return false
    if key is :char('q') { ui.quit() }
    state.press(if key is :char(char) { :char(char.lower_ascii()) } else { key })
    true
  })

  // The timer is named after the position, so the move after a hurried one gets its whole beat.
  if state.is_running() and ui.after("{state.phase} {state.week.today.turns.size}", beat) {
    state.tick()
  }

  ui.canvas((edit frame) => {
    frame.put_frame(
      max(frame.columns - stage_columns, 0) / 2,
      max(frame.rows - stage_rows, 0) / 2,
      stage(state),
    )
  })
}

fn stage(state: App) -> Frame {
  var frame = Frame.new((stage_columns, stage_rows))
  match state.phase {
    :queuing => play_screen.draw_queuing(edit frame, state.week, state.notice)
    :opening(count) => play_screen.draw_opening(edit frame, state.week, count)
    :replay(step) => replay_screen.draw_move(edit frame, state.week, step)
    :verdicts => replay_screen.draw_verdicts(edit frame, state.week)
    :standings => standings_screen.draw(edit frame, state.week)
  }

  frame
}
