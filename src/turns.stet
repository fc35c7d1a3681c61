// Deals out the strips to the cores. Some stages of the work, such as adding to a file, have to be
// done in the order of the strips, so the cores take turns at those.
import io
import tasks

pub type Stage = slope | depth | area | soil | slides | paths | bands | rain | places

// Whose turn it is at a stage, and how far through its file the last turn got.
type Turn { strip: Size = 0, offset: Size = 0 }

pub locked port Turns = Rota

pub port type Rota { dealt: Size = 0, turns: List<Turn> }

const passed = tasks.Notify.new()

pub fn Rota.new() -> Rota { Rota { turns: List.filled(Stage.all.size, Turn {}) } }

// Returns the number of the first strip that no core has had.
pub fn Rota.deal(edit self) -> Size {
  @dealt += 1
  @dealt - 1
}

internal fn Rota.offset_for(self, stage: Stage, strip: Size) -> Size? {
  turn = @turns[Int(stage)]
  if turn.strip == strip { turn.offset } else { none }
}

internal fn Rota.finished(self, stage: Stage) -> Size { @turns[Int(stage)].strip }

internal fn Rota.pass(edit self, stage: Stage, offset: Size) {
  edit turn = @turns[Int(stage)]
  turn = Turn { strip: turn.strip + 1, offset }
  passed.derive(turn.strip).wake_all()
}

// Waits until at least `count` strips have finished a stage, and returns how many have. It returns
// none if another core fails first.
pub fn wait_for(stage: Stage, count: Size) -> Size? {
  if not passed.derive(count).wait_until(forever, () => Turns.finished(stage) >= count) {
    return none
  }

  Turns.finished(stage)
}

// Waits for the earlier strips to finish a stage. `work` takes the offset that the last of them
// returned, and returns the next.
pub fn in_turn<E>(stage: Stage, strip: Size, work: fn(Size) -> Size fails E | io.Error)
    fails E | io.Error {
  var offset: Size? = none
  _ = passed.derive(strip).wait_until(forever, () => {
    offset = Turns.offset_for(stage, strip)
    offset is not none
  })

  // The wait is canceled if another core fails, and it's that failure that's reported.
  Turns.pass(stage, work(offset else fail io.Error { path: "", reason: :canceled }))
}
