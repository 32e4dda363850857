// The physics and the painter, behind the few calls that the page makes. This runs as Wasm, and
// the icing stays on this side, so only the controls and the finished picture cross over.
import ./controls/dials { Dials }
import ./keepsake { Keepsake, LastCake }
import ./physics/pattern { Pattern }
import ./physics/piping { Nozzle }
import ./physics/touch { Sight }
import ./physics/turntable { Controls, Ending, Turntable }
import ./picture/camera { Camera }
import ./picture/painter { Painting }
import ./picture/rope
import ./rules/dab { Dab }
import ./rules/history { History, Kind, Stroke, TakenBack }
import ./rules/icing { Icing, Tally }
import ./rules/paste { batch }
import ./rules/space { Vec2 }

part orders

pub unique type Studio {
  table: Turntable,
  // Each cake that was taken off the stand is here for as long as that can be undone.
  set_aside: Map<Int, Turntable> = Map(),
  strokes: History<Turntable> = History.new(),
  seen: Look,
}
  // Every moment in the history really stood on the stand.
  claim every method {
    every moment: Turntable {
      if @strokes.holds(moment) {
        (old @strokes).holds(moment) or identical(moment, old @table)
      }
    }
  }

// How things stood when the page last asked what had changed.
data Look { in_bag: Int, dabs: List<Dab>, angle: F64, nozzle: Nozzle, hang: F64 }

// A last drop can creep for minutes, and a thread can stand on a tower for good, trembling with the
// bag. So the thread is at rest until it has come down by this many millimeters.
const least_fall = 1.0

// The icing has changed if some has left the bag, fallen, landed, slumped, melted or come off the
// stand. It's only motion if the icing is at rest, and the stand or the bag has moved.
pub type Change = nothing | motion | icing

// The strokes that Take back and Put back would act on.
pub data Offer { take_back: Kind? = none, put_back: Kind? = none }

pub type Activity = resting | falling | making(Pattern) | blocked | empty

pub data Report {
  tally: Tally = Tally { in_bag: batch, in_air: 0, laid_down: 0 },
  activity: Activity = :resting,
}

// All that's needed to draw one frame.
pub data Scene { painting: Painting, angle: F64, nozzle: Nozzle, in_bag: Int }

spec fn Studio.icing(self) -> Icing { @table.piping.icing }

export fn Studio.new(controls: Controls) -> Studio {
  claim result.icing().is_all_in_bag()
  claim every moment: Turntable { not result.strokes.holds(moment) }

  table = Turntable(controls)
  Studio { seen: Look.at(table), table }
}

fn Look.at(table: Turntable) -> Look {
  icing = table.piping.icing
  Look {
    in_bag: icing.in_bag,
    dabs: icing.heap.dabs,
    angle: table.angle,
    nozzle: table.nozzle,
    hang: table.hang(),
  }
}

// Says what has changed since it was last called.
export fn Studio.take_change(edit self) -> Change {
  claim identical(@table, old @table) and identical(@set_aside, old @set_aside)
  claim identical(@strokes, old @strokes)

  icing = @table.piping.icing
  if icing.in_bag != @seen.in_bag or icing.heap.dabs != @seen.dabs {
    @seen = Look.at(@table)
    return :icing
  }

  is_still = @table.angle == @seen.angle and @table.nozzle.position == @seen.nozzle.position
  (@seen.angle, @seen.nozzle) = (@table.angle, @table.nozzle)
  if (@table.hang() - @seen.hang).abs() >= least_fall {
    @seen.hang = @table.hang()
    return :icing
  }

  if is_still { :nothing } else { :motion }
}

export fn Studio.keepsake(self, dials: Dials) -> List<u8> {
  Keepsake { dials, table: @table }.written()
}

// Puts a cake that the browser kept on the stand, unless it's damaged or all in the bag.
export fn Studio.bring_back(edit self, written: [u8]) -> LastCake {
  claim if result is :back(_, _) {
    @icing().thread.is_sound() and @icing().in_bag < 300_000
  } else {
    identical(@table, old @table)
  }

  claim identical(@strokes, old @strokes)

  Keepsake { dials, table } = Keepsake.read(written) else return :damaged
  if is_bare(table) { return :bare }
  @seen = Look.at(table)
  @table = table
  :back(dials, @spot_of_bag())
}

// Warms the icing that's in sight, and returns whether that melted any.
export fn Studio.melt(edit self, sight: Sight, seconds: F64) -> ignorable Bool {
  claim @icing().is_settled_from(old @icing())
  claim identical(@set_aside, old @set_aside)

  has_melted = @table.warm(sight, seconds)
  if has_melted { @strokes.count(:melting) }
  has_melted
}

fn is_bare(table: Turntable) -> Bool { table.piping.icing.in_bag == batch }

export fn Studio.offer(self) -> Offer {
  claim (result.take_back is none) == @strokes.made.is_empty()
  claim (result.put_back is none) == @strokes.taken_back.is_empty()

  Offer { take_back: @strokes.made.last()?.kind, put_back: @strokes.taken_back.last()?.stroke.kind }
}

export fn Studio.spot_of_bag(self) -> Vec2 { @table.nozzle.position.xy() }

export fn Studio.advance(edit self, controls: Controls, seconds: F64) -> Report {
  claim result.tally.is_true_of(@icing())
  claim result.tally.in_bag + result.tally.in_air + result.tally.laid_down == 300_000
  claim result.tally.in_bag <= old @icing().in_bag
  claim result.tally.laid_down >= old @icing().heap.units()
  claim identical(@set_aside, old @set_aside)

  // However long it's left, no stroke is lost unless icing leaves the bag.
  claim if result.tally.in_bag == old @icing().in_bag { identical(@strokes, old @strokes) }
  claim every moment: Turntable {
    if @strokes.holds(moment) { (old @strokes).holds(moment) }
  }

  in_bag = @table.piping.icing.in_bag
  @table.advance(controls, seconds)
  if @table.piping.icing.in_bag < in_bag { @strokes.count(:piping) }
  Report { tally: @table.piping.icing.tally(), activity: @activity(controls) }
}

fn Studio.activity(self, controls: Controls) -> Activity {
  icing = @table.piping.icing
  if icing.in_bag == 0 { return :empty }
  if @table.is_blocked() { return :blocked }
  is_piping = controls.squeeze > 0.0
  is_landing = is_piping and icing.thread.beads.any(bead => bead.link is :rooted(_))
  match pattern.newest_in(icing.heap) {
    // A rose goes on opening after the squeezing has stopped.
    some(found) if is_landing or (found is :rose and not is_piping) => :making(found)
    else => if is_piping { :falling } else { :resting }
  }
}

export fn Studio.scene(self, camera: Camera) -> Scene {
  claim result.in_bag == @icing().in_bag

  icing = @table.piping.icing
  painting =
    painter.paint(rope.pieces_of(icing, @table.sway, @table.angle), camera, @table.nozzle.position)
  Scene { painting, angle: @table.angle, nozzle: @table.nozzle, in_bag: icing.in_bag }
}
