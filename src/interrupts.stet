// Lets a save remove its draft before Ctrl-C, or a signal like it, ends the program.
import sockets
import tasks

// A save that's still running this long after the signal is killed, and leaves its draft.
const time_to_clean_up = 5s

// Cancels `save` if a signal comes, and ends the program by that signal once it has returned.
pub fn with_clean_stop<R: Owned, E>(save: fn() -> R fails E) -> R {
  (outcome, received) = sockets.until_signal([:int, :term, :hup], time_to_clean_up, () => {
    Outcome<R, E>.saved(save()) catch e { :failed(e) }
  })

  if received is some(signal) {
    Signals.exit_with_signal(signal)
    tasks.quit(signal.exit_code())
  }

  match take outcome {
    :saved(result) => result
    :failed(e) => fail e
  }
}

type Outcome<R, E> = saved(R) | failed(E)
