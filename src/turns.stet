// Deals out the strips to the cores. Some stages of the work, such as adding to a file, have to be
// done in the order of the strips, so the cores take turns at those.
import io
import tasks

pub type Stage = slope | depth | area | soil | slides | paths | bands | rain | places | list

// Whose turn it is at a stage, and how far through its file the last turn got.
type Turn { strip: Size = 0, offset: Size = 0 }

pub locked port Turns = Rota

pub port type Rota {
  polls: Size,
  dealt: Size = 0,
  turns: List<Turn>,
  synced: Size = 0,  // the strip after which the last sync began
  is_syncing: Bool = false,
}

// Waking a core takes longer than most waits last. This many polls take about 2 ms.
pub const usual_polls = 2000

const strips_per_sync = 80
const passed = tasks.Notify.new()

// A core looks `polls` times for its turn before it sleeps.
pub fn Rota.new(polls: Size) -> Rota { Rota { polls, turns: List.filled(Stage.all.size, Turn {}) } }

// Returns the number of the first strip that no core has had.
pub fn Rota.deal(edit self) -> Size {
  @dealt += 1
  @dealt - 1
}

// Returns true if it's time for the core that has finished this strip to sync the grids.
pub fn Rota.start_sync(edit self, strip: Size) -> Bool {
  if @is_syncing or strip < @synced + strips_per_sync { return false }
  (@synced, @is_syncing) = (strip, true)
  true
}

pub fn Rota.end_sync(edit self) { @is_syncing = false }

internal fn Rota.most_polls(self) -> Size { @polls }

internal fn Rota.offset_for(self, stage: Stage, strip: Size) -> Size? {
  turn = @turns[Int(stage)]
  if turn.strip == strip { turn.offset } else { none }
}

internal fn Rota.pass(edit self, stage: Stage, offset: Size) {
  edit turn = @turns[Int(stage)]
  turn = Turn { strip: turn.strip + 1, offset }
  passed.derive(turn.strip).wake_all()
}

// Waits for the earlier strips to finish a stage. `work` takes the offset that the last of them
// returned, and returns the next.
pub fn in_turn<E>(stage: Stage, strip: Size, work: fn(Size) -> Size fails E | io.Error)
    fails E | io.Error {
  Turns.pass(stage, work(poll(stage, strip) else sleep_until_turn(stage, strip)))
}

fn poll(stage: Stage, strip: Size) -> Size? {
  for _ in 0..Turns.most_polls() {
    if Turns.offset_for(stage, strip) is some(offset) { return offset }

    // This leaves the lock free for about a microsecond, for the core that has to pass the turn.
    for _ in 0..32 { _ = Clock.monotonic() }
  }

  none
}

fn sleep_until_turn(stage: Stage, strip: Size) -> Size {
  _ = passed.derive(strip).wait_until(forever, () => Turns.offset_for(stage, strip) is not none)

  // The wait is canceled if another core fails, and it's that failure that's reported.
  Turns.offset_for(stage, strip) else fail io.Error { path: "", reason: :canceled }
}
