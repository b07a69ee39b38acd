// Types into the built program, PROGRAM, on a terminal of its own, and checks what it draws.
//
// It plays a whole week and quits. Whole screens are tested in src/, with no terminal.
import exec
import net
import settings
import tasks
import extra/tui

// Plays the program's output on `screen`, which is a terminal emulator, until that shows `text`.
fn wait_for(terminal: net.Conn, edit screen: tui.Pane, text: Str) {
  while not screen.frame(0).text().contains(text) {
    output = tasks.limit_waits(10s, () => terminal.next()) catch _ { none }
    _ = screen.push(output else panic("it didn't show {text}, but {screen.frame(0).text()}"))
  }
}

fn main() {
  program = settings.program("PROGRAM") else panic("PROGRAM isn't set")
  options = exec.Start {
    input: :terminal,
    output: :terminal,
    rows: 24,
    columns: 80,
    input_permit: exec.any_input(),
  }

  // To pass arguments, write "{program} ARG" in place of `program`.
  :started(child) = exec.start(program, options) else panic("it didn't start")
  terminal = Exec.stream(child, :input) else panic("it has no terminal")
  var screen = tui.Pane.new(80, 24, 0)
  wait_for(terminal, edit screen, "How to play")
  terminal.add("\r".bytes)
  wait_for(terminal, edit screen, "Ezra is thinking")  // Dot has moved by the real clock.

  // Six spaces are always enough to reach the player's turn, where more do nothing.
  for number in 0..6 {
    terminal.add("      t\x1bb".bytes)  // Alt-b does nothing.
    wait_for(terminal, edit screen, "Face-up cards")
    terminal.add("\x1b".bytes)
    wait_for(terminal, edit screen, "Your turn.")

    // If the town has already asked Dot, Ezra answers in her place.
    terminal.add("tdte".bytes)
    if number < 5 {
      wait_for(terminal, edit screen, "Questions left: {5 - number}")
      terminal.add("      a      h      h      h         ".bytes)
    } else {
      // The town asks only one person, so Flo or Gus can still be asked, for a coin.
      wait_for(terminal, edit screen, "Questions: 1 coin")
      terminal.add("w       tftgw       w       w         ".bytes)
      wait_for(terminal, edit screen, "With 1 in fees, that's -1 today.")
    }

    // A held Enter stops at the replay's first step, which on Saturday is the player's question.
    terminal.add("\r".repeat(10).bytes)
    wait_for(terminal, edit screen, if number < 5 { "move 1 of 24" } else { "You asked Dot" })
    terminal.add("s".bytes)
    wait_for(terminal, edit screen, "Who knew?")
    terminal.add("\r".bytes)
  }

  wait_for(terminal, edit screen, "Everything is closed")
  terminal.add("qy".bytes)

  // Read to the end, since it can't end while the terminal's buffer is full.
  while tasks.limit_waits(10s, () => terminal.next()) is not none {}
  if not exec.wait_for_end(child) is :exited(0) { panic("it didn't end cleanly") }
}
