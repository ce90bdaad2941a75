// The game that's being played, which the rest of the page reads and asks to change.
import browser
import json { Json }
import storage
import worker
import extra/undo
import ../physics/copies { throw_rounds }
import ../putty/mesh { Vector }
import ../putty/shape { Shape }
import ../rules/dice { Die }
import ../rules/game { Editions, Game, Shapes }
import ../rules/standing { is_complete }
import ../rules/tally { Duel, Round }
import ./remembering
import ./ticks

const rounds_per_batch = 50

// Batches start at least this far apart, which lets the eye follow the arrows as they make up their
// minds.
const batch_time = 40ms

// The points of each die, in the order of `Die.all`.
data SavedShapes { dice: List<List<Vector>> = [] }
SavedShapes is Json

const dice_key = "shapes"

live saved = storage.slot(dice_key, SavedShapes {}, on.outside_change: follow_other_tab())
live saved_shapes = shapes_in(@saved.value)
live other_tabs = storage.watch(remembering.prefix, on.outside_change: catch_up())
live other_dice = storage.watch(dice_key, on.outside_change: if @saved.has_failed { catch_up() })

// The dice's text that was left in storage when there was last no room for this tab's.
var left_in_storage: Text? = none

pub var game = remembered_game(@saved_shapes)
var history = undo.History<Shapes>.new(max_steps: 100)

// The storage can't tell another tab to clear the throws that there was no room to store.
var clearings: BroadcastChannel? = none

// The dice that a reload would bring back are the ones on the page.
tested claim @game.shapes == @saved_shapes

pub live can_undo = @history.can_undo()
pub live has_dents = @game.shapes.any(shape => not shape.value.is_cube())
pub live has_throws = Die.all.any(die => @game.player.duel_of(die).counted() > 0)

fn cubes() -> Shapes { [Frozen.of(Shape.cube()); 3] }

// What's saved may have been changed by hand, so a die that isn't sound comes back as a cube.
fn shapes_in(kept: SavedShapes) -> Shapes {
  var shapes = cubes()
  for die in Die.all {
    points = kept.dice.get(Int(die)) else continue
    if Shape.restored(points) is some(shape) { shapes[Int(die)] = Frozen.of(shape) }
  }

  shapes
}

fn remembered_game(shapes: Shapes) -> Game {
  var begun = Game(shapes)
  begun.recall(remembering.records_for(shapes))
  begun
}

// Every tab has the same dice and records. Undo starts afresh when the dice change, or it would
// erase the other tab's work.
fn follow_other_tab() {
  for die in Die.all {
    shape = @saved_shapes[Int(die)]
    if shape == @game.shape_of(die) { continue }
    @game.reshape(die, shape)
    @history.clear()
  }

  @game.recall(remembering.latest_records(@game))
}

// A tab may not have heard of another's latest dice or throws.
fn catch_up() {
  if @saved.has_failed and dice_stored_since() is some(theirs) { save(theirs) }
  @saved.read_again()
  follow_other_tab()
}

// A slot whose save has failed keeps its own value and no longer hears of other tabs, until it's
// given another.
fn dice_stored_since() -> SavedShapes? {
  text = try Storage.get(:local, dice_key)
  if text == @left_in_storage { none } else { json.try_decode<SavedShapes>(text) }
}

fn save(dice: SavedShapes) {
  @saved.set(dice)
  if @saved.has_failed { @left_in_storage = Storage.get(:local, dice_key) }
}

// A gesture reshapes a die many times, and Undo goes back to the one that `begins_step`. This
// returns false if the die already has the shape, in which case its tallies still stand.
pub fn reshape(die: Die, shape: Shape, begins_step: Bool = true) -> Bool {
  if shape == @game.shape_of(die).value { return false }
  if begins_step { @history.record(@game.shapes) }
  @game.reshape(die, Frozen.of(shape))
  remembering.forget(die)
  save(SavedShapes { dice: @game.shapes.map(current => current.points) })
  true
}

pub fn take_back() {
  var shapes = copy @game.shapes
  if @history.undo(edit shapes) { restore(shapes) }
}

pub fn start_over() { _ = take_down(cubes()) }

// Reshapes the dice that differ from these, as one step. This returns false if none does.
pub fn take_down(shapes: Shapes) -> Bool {
  if shapes == @game.shapes { return false }
  @history.record(@game.shapes)
  restore(shapes)
  true
}

fn restore(shapes: Shapes) {
  for die in Die.all { _ = reshape(die, shapes[Int(die)].value, begins_step: false) }
}

pub fn record_throw(editions: Editions, round: Round) {
  catch_up()
  @game.record(:player, editions, round)

  has_room = remembering.store(@game)
  if has_room {
    ticks.try_again()
    if @saved.has_failed { save(copy @saved.value) }
  }

  // Records come back only with their dice, so those need room too.
  if not has_room or @saved.has_failed { remembering.warn_of_no_room() }
}

pub fn clear_throws() {
  @game.recall([Duel {}; 3])
  remembering.forget_all()
  if @clearings is some(channel) { channel.post_message(none) }
}

task follow_clearings {
  // A browser that allows the page no storage may refuse this too, and then tabs share nothing.
  channel = BroadcastChannel("clear-throws") catch BrowserError(_) { return }
  @clearings = channel
  loop {
    _ = await channel.next_message()

    // New throws may have been stored since.
    @game.recall([Duel {}; 3])
    catch_up()
  }
}

task throw_copies {
  run while not is_complete(@game.copies)

  loop {
    (shapes, editions, seed) = (@game.shapes, @game.editions, Random.below(1 << 48))
    next_start = Clock.monotonic() + batch_time
    from_worker = await worker.run(() => throw_batch(shapes, seed))

    // Without a worker, a batch holds up the page, which then gets the whole pause to catch up.
    pause = max(next_start - Clock.monotonic(), 0ms)
    rounds = from_worker else throw_batch(shapes, seed)
    for round in rounds { @game.record(:copies, editions, round) }
    await sleep(pause)
  }
}

fn throw_batch(shapes: [Frozen<Shape>], seed: Int) -> List<Round> {
  throw_rounds(shapes.map(shape => shape.points), rounds_per_batch, seed)
}
