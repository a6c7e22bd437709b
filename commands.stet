// How a step sends a command, so that its window knows of every one that may still arrive.
part of drain

// Each step makes its own `call`, so that it can reach only that operation. `Window.note_answer`
// has what each answer means.
fn send(id: WindowId, command: Command, call: fn(Host) -> Answer) {
  host = Planner.host_of(id)
  Planner.note_command(id)  // This comes first, in case the call panics.
  Planner.note_answer(id, command, call(host))
}

// Stands for any result but a plain `:done` or `:failed`. Even one that's `:cut_short` may be only
// part of the router's answer.
fn no_answer() -> Answer {
  if tasks.is_canceled() { :cut_off } else { :lost }
}

// The window is given one answer, which is only `:done` or `:failed` if the router's was.
spec fn is_true_answer(answer: Answer, was_done: Bool, has_failed: Bool) -> Bool {
  Planner.note_answer never called
    and (answer is :done) == was_done
    and (answer is :failed(_)) == has_failed
}
