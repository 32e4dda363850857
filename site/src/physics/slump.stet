// What warm icing does once it has landed. Until it cools, it flattens, sinks into the layers
// below, and creeps out from under those above. That's how a stack of coils opens into a rose.
import bytes { Bytes }
import shading
import ./field { Field }
import ./grid { Grid, cell_point }
import ./intact { furthest, largest }
import ../rules/dab { Dab }
import ../rules/heap { Heap }
import ../rules/icing { Icing }
import ../rules/space { Vec2, cake_radius, limited, mix, vec2, within }

// These are for each second, and the last two are for the warmest icing.
const cooling_rate = 0.09
const sinking_rate = 7.0
const sagging_rate = 0.22
const creep_rate = 1.3

// A dab that has sagged all the way is lower by one share, and has sunk into what's below by
// another.
const flattening = 0.22
const sinking_in = 0.5

// A load is a depth of icing. Any more than this makes no difference.
const heaviest_load = 7.0

const torch_radius = 22.0
const torch_rate = 1.6

// Finding a dab's neighbors is the slow part, so the dabs take turns.
const dabs_checked_a_step = 120

// A dab that's this close to its rest has finished sinking.
const last_gap = 0.01

data Footing {
  // The height that a dab's top is sinking to, and the one that it had when that was worked out.
  rest: F64,
  top: F64,
  // The depth of the icing that lies on it.
  load: F64 = 0.0,
  // It has to be checked again, even if there's no warm icing near by then.
  is_in_doubt: Bool = false,
}

pub type Slump { footings: List<Footing> = [], next_to_check: Int = 0 }

// The footings are kept with a cake. Without them, cold icing that was sinking would stay in the
// air, and working them all out again would settle icing that had been left in peace.
pub Slump is Bytes

pub fn Slump.new() -> Slump { Slump {} }

// Whether one that has been read back can go on with this heap.
pub fn Slump.fits(self, heap: Heap) -> Bool {
  @footings.size <= heap.dabs.size
    and 0 <= @next_to_check < max(@footings.size, 1)
    and @footings.all(footing => {
      0.0 <= footing.rest <= furthest
        and 0.0 <= footing.top <= furthest
        and 0.0 <= footing.load <= largest
    })
}

pub fn Slump.step(edit self, edit icing: Icing, grid: Grid, seconds: F64) {
  claim icing.is_settled_from(old icing)

  for dab in icing.heap.dabs[@footings.size..] {
    @footings.push(Footing { rest: dab.top, top: dab.top })
  }

  @check_footings(icing.heap, grid)
  depths = grid.depths()
  for i, footing in @footings {
    invariant icing.is_settled_from(old icing)

    dab = icing.heap.dabs[i]
    if dab.paste.warmth == 0.0 and dab.top < footing.rest + last_gap { continue }
    top = mix(dab.top, footing.rest, sinking_rate * seconds)
    spot = dab.spot + creep(dab, footing.load, depths) * seconds
    icing.settle(i, Dab {
      ..sagged(dab, seconds),
      top,
      spot: limited(spot, cake_radius - dab.radius),
    })
  }
}

// Holds a torch over a spot. It warms the icing there all the way down, and less toward the edge.
// Returns whether any got warmer.
pub fn warm(edit icing: Icing, spot: Vec2, seconds: F64) -> ignorable Bool {
  claim icing.is_settled_from(old icing)

  var has_warmed = false
  for i in 0..icing.heap.dabs.size {
    var dab = copy icing.heap.dabs[i]
    closeness = 1.0 - (dab.spot - spot).length_squared() / (torch_radius * torch_radius)
    if closeness <= 0.0 { continue }
    dab.paste.warmth = min(dab.paste.warmth + torch_rate * closeness * seconds, 1.0)
    if dab.paste.warmth > icing.heap.dabs[i].paste.warmth { has_warmed = true }
    icing.settle(i, dab)
  }

  has_warmed
}

fn sagged(dab: Dab, seconds: F64) -> Dab {
  var after = copy dab
  after.sag = min(dab.sag + sagging_rate * dab.paste.warmth * seconds, 1.0)
  after.thickness *= (1.0 - flattening * after.sag) / (1.0 - flattening * dab.sag)
  after.paste.warmth = max(dab.paste.warmth - cooling_rate * seconds, 0.0)
  after
}

// The velocity at which a dab's load presses it toward where the pile is shallower.
fn creep(dab: Dab, load: F64, depths: Field) -> Vec2 {
  downhill = vec2(fall(depths, dab.spot, vec2(3.0, 0.0)), fall(depths, dab.spot, vec2(0.0, 3.0)))
  overload = within(load - firmness(dab), heaviest_load)
  limited(downhill * 2.0, 1.0) * (creep_rate * dab.paste.warmth.powi(2) * overload)
}

fn fall(depths: Field, spot: Vec2, step: Vec2) -> F64 {
  depths.at(cell_point(spot - step)) - depths.at(cell_point(spot + step))
}

// The load that a dab can hold. No icing is mixed quite evenly, and the softer stretches of a coil
// bulge into petals.
fn firmness(dab: Dab) -> F64 {
  unevenness = shading.noise(vec2(dab.place.along / 6.0, F64(dab.place.rope)).to_f32())
  mix(0.3, 4.4, F64(unevenness))
}

// Cold dabs are checked too if there's warm icing near, since they may be lying on it. A tower can
// lean far from that, so a dab that sinks also puts in doubt all those that it carries.
fn Slump.check_footings(edit self, heap: Heap, grid: Grid) {
  warmths = grid.warmths()
  var checked = 0
  for _ in 0..@footings.size {
    index = @next_to_check
    @next_to_check = (index + 1) % @footings.size
    is_near_warmth = warmths.at(cell_point(heap.dabs[index].spot)) > 0.0
    if not is_near_warmth and not @footings[index].is_in_doubt { continue }
    footing = @footing_of(index, heap, grid)
    has_sunk = footing.rest + last_gap <= @footings[index].top
    @footings[index] = Footing { ..footing, is_in_doubt: is_near_warmth or has_sunk }
    if has_sunk { @doubt_those_on(index, heap, grid) }
    checked += 1
    if checked == dabs_checked_a_step { return }
  }
}

fn Slump.doubt_those_on(edit self, index: Int, heap: Heap, grid: Grid) {
  dab = heap.dabs[index]
  grid.visit(dab.spot, grid.reach_of(dab), dab.top, near => {
    if near > index and heap.dabs[near].overlap(dab) > 0.0 { @footings[near].is_in_doubt = true }
  })
}

// A dab lies on those that landed before it, and carries those that landed after.
fn Slump.footing_of(self, index: Int, heap: Heap, grid: Grid) -> Footing {
  dab = heap.dabs[index]
  rise = dab.thickness * (1.0 - sinking_in * dab.sag)
  var rest: F64 = dab.thickness, units_carried = 0.0
  grid.visit(dab.spot, grid.reach_of(dab), 0.0, near => {
    other = heap.dabs[near]
    if near > index {
      units_carried += F64(other.units) * within(other.overlap(dab), 1.0)
    } else if @footings[near].rest + rise > rest and dab.overlap(other) > 0.0 {
      rest = max(rest, @footings[near].rest + rise * dab.overlap(other))
    }
  })

  footprint = 4.5 * dab.radius * dab.radius
  Footing { rest: min(rest, dab.top), top: dab.top, load: units_carried / footprint }
}
