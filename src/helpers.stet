// Runs one connection's slices on the helper threads, while its loop goes on answering. On a
// crowded server they wait in line for a core. A slice that's canceled loses its place in that
// line, and one with a deadline jumps it, so neither is done to them while the connection is open.
import cores
import tasks
import ./desk { Progress, Slice }

pub shared port Helpers = Turn {
  changed,
  start,
  take_started,
  finish,
  has_finished,
  take_finished,
  is_over,
}

// The slices that were handed over together.
pub type Turn {
  change: tasks.Notify,
  started: List<Slice> = [],
  finished: List<Progress> = [],
  outstanding: Int = 0,  // the slices that the loop has yet to take back
}

pub fn Turn.new() -> Turn { Turn { change: tasks.Notify.new() } }

// This is woken when slices are started, and as each one finishes.
fn Turn.changed(self) -> tasks.Notify { @change }

fn Turn.start(edit self, take slices: List<Slice>) {
  @outstanding += slices.size
  @started.append(slices)
  @change.wake_all()
}

fn Turn.take_started(edit self) -> List<Slice>? {
  if @started.is_empty() { none } else { replace(edit @started, []) }
}

fn Turn.finish(edit self, take progress: Progress) {
  @finished.push(progress)
  @change.wake_all()
}

fn Turn.has_finished(self) -> Bool { not @finished.is_empty() }

fn Turn.take_finished(edit self) -> List<Progress> {
  @outstanding -= @finished.size
  replace(edit @finished, [])
}

fn Turn.is_over(self) -> Bool { @outstanding == 0 }

// Runs the slices as they're started, until it's canceled.
pub fn run_slices() {
  while Helpers.changed().wait_for_item(() => Helpers.take_started()) is :ok(slices) {
    tasks.each_index(slices.size, i => {
      // There's no deadline here, so only a cancel leaves a slice without a result.
      if cores.compute(() => slices[i].run()) is some(progress) { Helpers.finish(progress) }
    })
  }
}
