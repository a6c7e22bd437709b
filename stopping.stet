// How a stop reaches the windows and restores while the tool's own code is still busy.
//
// Each of them is a run. `runs.scope` only passes a stop on to its runs once the tool's code has
// returned, and that code may be shielded for hours. So two unshielded tasks watch for the stop:
//
// - One, in `stop_runs_during`, stops the runs that have begun. It has to be inside the scope to
//   reach them, so it ends when the tool's code does.
// - The other, in `scope`, only notes the stop, so that runs which begin later are stopped too.
//   It's outside, since a shielded run of the tool's own can outlast the rest of the tool's code.
part of drain

// Runs `tool`, and returns once it and the windows and restores that it began have ended. A stop
// from outside reaches them at once, where `runs.scope` would wait for `tool` to return.
pub fn scope<R: Owned, E>(tool: scope fn() -> R fails E) -> R fails E uses tasks {
  // Nothing waits on this. Its watch is a flag that the tasks can share.
  stopped = tasks.Notify.new()
  stopped.watch(
    stop => tasks.cancel_when(
      () => runs.scope(() => {
        // Each new run has this called, by `heed_earlier_stop`.
        runs.after_each_turn(_ => if stop.was_woken() { runs.stop_all() })
        stop_runs_during(tool, stopped)
      }),
      () => {
        await_cancel()  // The scope's end cancels this too, but by then nothing reads the flag.
        stopped.wake_all()
      },
    )
  )
}

// Calls `tool`. If a stop comes before it returns or fails, this notes it and stops the runs.
fn stop_runs_during<R: Owned, E>(tool: fn() -> R fails E, stopped: tasks.Notify) -> R fails E {
  // The tool's end also cancels the watcher, and this tells that apart from a stop.
  tool_ended = tasks.Notify.new()
  tasks.cancel_when(
    () => {
      _exit = runs.on_exit(() => tool_ended.wake_all())
      tool()
    },
    () => tool_ended.watch(end => {
      _ = end.wait()
      if end.was_woken() { return }
      stopped.wake_all()  // The other watcher may not have had its turn yet.
      runs.stop_all()
    }),
  )
}

fn await_cancel() { _ = tasks.sleep(forever) }

// Gets this run canceled, before it sends anything, if the tool has already been stopped. A run
// can't see the flag itself, since it may be in a plain `runs.scope`. So it notes a change, which
// has the function that `scope` gave to `after_each_turn` called as this turn ends, and waits for
// that.
fn heed_earlier_stop() {
  runs.note_change()
  runs.end_turn() catch runs.Stopped(_) {}  // The caller finds that its task is canceled.
}
