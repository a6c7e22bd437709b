// How a stop reaches the windows and restores while the tool's own code is still busy.
part of drain

// Runs `tool`, and returns once it and the windows and restores that it began have ended. A stop
// from outside reaches them at once, where `runs.scope` would wait for `tool` to return.
pub fn scope<R: Owned, E>(tool: scope fn() -> R fails E) -> R fails E uses tasks {
  stopped = tasks.Notify.new()
  stopped.watch(
    stop => tasks.cancel_when(
      () => runs.scope(() => {
        // Shielded code can still begin a window or a restore after the stop.
        runs.after_each_turn(_ => if stop.was_woken() { runs.stop_all() })
        pass_on_stop(stopped, tool)
      }),
      () => note_stop(stopped),
    )
  )
}

// Calls `tool`, and stops the scope's runs if the task is canceled before it returns or fails.
fn pass_on_stop<R: Owned, E>(stopped: tasks.Notify, tool: fn() -> R fails E) -> R fails E {
  ended = tasks.Notify.new()
  tasks.cancel_when(
    () => {
      _exit = runs.on_exit(() => ended.wake_all())
      tool()
    },
    () => ended.watch(end => {
      _ = end.wait()
      if end.was_woken() { return }
      stopped.wake_all()
      runs.stop_all()
    }),
  )
}

// A stop may also come once `tool` has returned, while a run of its own is in shielded work.
fn note_stop(stopped: tasks.Notify) {
  _ = stopped.wait()
  stopped.wake_all()
}

// Has `scope` cancel this run, before it sends anything, if the tool has already been stopped.
fn heed_earlier_stop() {
  runs.note_change()
  runs.end_turn() catch runs.Stopped(_) {}
}
