// Lets a save remove its draft, or say that it's too late to, before Ctrl-C or a signal like it
// ends the program.
import sockets { Signals }
import tasks

// Cancels `save` if a signal comes, and ends the program by that signal once it has returned,
// however long that takes. If it succeeded all the same, `if_too_late` gets its result first. Only
// a second Ctrl-C ends the program sooner.
//
// If it's done before any comes, signals stay caught and the program runs to its end. That's why
// this isn't `sockets.until_signal`, after which one could end it with no word of the new file.
pub fn with_clean_stop<R: Owned, E>(save: fn() -> R fails E, if_too_late: fn(R)) -> R {
  :held(level, _) = Signals.catch([:int, :term, :hup], false, forever.ms()) else return save()
  saved = tasks.cancel_when(
    save,
    () => while Signals.received(level, forever.ms()) is :quiet {},
  ) catch e {
    stop_catching(level)
    fail e
  }

  if Signals.received(level, 0) is :ok(_) {
    if_too_late(saved)
    stop_catching(level)
  }

  saved
}

// Ends the program if a signal has come.
fn stop_catching(level: Int) {
  signal = Signals.release(level, false) else return
  Signals.exit_with_signal(signal)
  tasks.quit(signal.exit_code())
}
