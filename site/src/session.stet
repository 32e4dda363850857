// The page's state, apart from the icing itself, which the studio keeps.
import widgets/toasts
import ./controls/dials { Dials, Rhythm }
import ./controls/endings { Occasion, ending_for }
import ./controls/hands { Hands }
import ./controls/recipes { Recipe }
import ./controls/tour { Tour }
import ./keeping/keeper
import ./keeping/saves
import ./physics/touch { Sight }
import ./picture/camera { Camera }
import ./rules/space { Vec2, vec2 }
import ./studio { Offer, Order, Report, Studio }

pub table Tool | label: Str | hint: Str {
  pipe         | "Pipe"     | "Press or drag on the cake."
  poke         | "Poke"     | "Tap a tower, or swipe across it."
  melt         | "Melt"     | "Hold on some icing to warm it."
}

// A tap pushes mostly sideways, where a sway is easiest to see, and a swipe the way that it goes.
const prod = vec2(130.0, 50.0)
const push_per_mm = 9.0

pub var decorator = Hands()
pub var report = Report {}
pub var offer = Offer {}
pub var tool = Tool.pipe
var scrapes = 0

// The tilt goes from 0 to 1 as the camera swings overhead.
pub var is_overhead = false
var tilt = 0.0
const tilt_seconds = 0.7

// Where the tool is being pressed, and what the studio has yet to do.
var pressed: Sight? = none
var orders: List<Order> = []
pub live has_orders = not @orders.is_empty()
pub live torch = if @tool is :melt { @pressed } else { none }

// The page opens with the tour, which ends as soon as the person takes any of its controls.
var show: Tour? = Tour()
pub live is_touring = @show is not none

// If the browser has kept a cake, the page opens on that, and there's no tour.
pub fn open(edit studio: Studio) {
  :back(dials, aim) = await keeper.open(edit studio) else return
  stop_tour()
  @decorator.set_dials(dials)
  @decorator.aim_at(aim)
  @report = studio.advance(@decorator.controls(), 0.0)
}

pub fn set_dials(dials: Dials) {
  choose(dials != @decorator.dials)
  @decorator.set_dials(dials)
}

pub fn set_rhythm(rhythm: Rhythm) {
  choose(rhythm != @decorator.rhythm)
  @decorator.set_rhythm(rhythm)
}

pub fn follow(recipe: Recipe) {
  choose(not @decorator.is_following(recipe))
  @decorator.follow(recipe)
}

// Any choice ends the tour, but only one that changes something is work.
fn choose(is_change: Bool) {
  keeper.start_if_cake_is_new()
  if is_change { keeper.take_over() }
  @show = none
}

pub fn toggle_tour() {
  if @is_touring { stop_tour() } else { @show = Tour() }
}

// Taking the bag from the tour leaves it to be squeezed by hand.
fn stop_tour() {
  @show = none
  @decorator.set_rhythm(:by_hand)
}

pub fn pick_up(chosen: Tool) {
  release()
  @tool = chosen
}

// Steering a bag that flows by itself is piping, and draws its rope along.
pub fn aim_at(spot: Vec2) {
  if @is_touring or @decorator.rhythm is :by_hand { take_bag() } else { keeper.take_over() }
  @decorator.aim_at(spot)
}

// The rope is seen to first. Stopping the tour chooses By hand, and a press that had been held
// during the tour would then pass for the owner of the tour's rope.
fn take_bag() {
  end_rope_if_due(:bag_is_taken)
  if @is_touring { stop_tour() }
}

pub fn press(sight: Sight) {
  @pressed = sight
  if @tool is not :poke { keeper.start_if_cake_is_new() }
  match @tool {
    :pipe => {
      aim_at(sight.spot)
      @decorator.squeeze()
      keeper.take_over_once_piped()
    }
    :poke => @orders.push(:poke(sight, prod))
    :melt => @orders.push(:begin(:melting))
  }
}

pub fn drag(sight: Sight) {
  before = @pressed else return
  @pressed = sight
  match @tool {
    :pipe => aim_at(sight.spot)
    :poke => @orders.push(:poke(sight, (sight.spot - before.spot) * push_per_mm))
    :melt => {}
  }
}

pub fn release() {
  @pressed = none
  end_rope_if_due(:press_is_over)
  @decorator.release()
}

fn end_rope_if_due(occasion: Occasion) {
  if ending_for(occasion, @decorator) is some(ending) { @orders.push(:end_rope(ending)) }
}

pub action scrape() {
  overlap if running

  keeper.take_over()
  @scrapes += 1
  id = @scrapes
  @orders.push(:scrape(id))
  @report = Report {}
  var is_wanted = await toasts.show_with_button("It’s all back in the bag.", "Undo")

  // There may be another cake on the stand by now, so taking that off can be undone too.
  while is_wanted {
    swap(id)
    is_wanted = await toasts.show_with_button("The cake is back.", "Switch back")
  }

  @orders.push(:forget(id))
}

// Piping by hand belongs to the cake that's leaving, so that press is over. Any other goes on.
fn swap(id: Int) {
  keeper.take_over()
  if @decorator.is_piping_by_hand() { release() }
  @orders.push(:swap(id))
}

pub fn take_back() { return_by(:take_back) }

pub fn put_back() { return_by(:put_back) }

fn return_by(order: Order) {
  keeper.take_over()
  scrape.stop()
  release()
  stop_tour()
  @orders.push(order)
}

pub fn toggle_overhead() { @is_overhead = not @is_overhead }

pub fn camera_for(size: Vec2) -> Camera {
  Camera.fitting(size, @tilt * @tilt * (3.0 - 2.0 * @tilt))
}

pub fn keep(studio: Studio) { keeper.save_if_keeping(studio, @decorator.dials) }

pub fn carry_out_orders(edit studio: Studio) {
  for order in @orders {
    studio.carry_out(order)
    if order is :take_back | :put_back | :swap(_) { take_up_bag(edit studio) }
  }

  @orders.clear()
  @offer = studio.offer()
}

// A cake that comes back has the bag where it was then, perhaps with a rope on it. Ending that rope
// skips the queue, since an order that's waiting there may put yet another cake on the stand.
fn take_up_bag(edit studio: Studio) {
  spot = studio.spot_of_bag()
  if ending_for(:cake_is_back(spot), @decorator) is some(ending) {
    studio.carry_out(:end_rope(ending))
  }

  if @decorator.rhythm is :by_hand { @decorator.aim_at(spot) }
}

// Runs the studio for one frame.
pub fn advance(edit studio: Studio, seconds: F64) {
  carry_out_orders(edit studio)
  if @torch is some(sight) and studio.melt(sight, seconds) { keeper.take_over() }
  if edit @show is some(show) and not show.guide(edit @decorator, seconds) { @show = none }
  if @decorator.take_new_stroke() { studio.carry_out(:begin(:piping)) }
  in_bag = @report.tally.in_bag
  @report = studio.advance(@decorator.controls(), seconds)
  keeper.watch_press(@decorator.rhythm, @report.tally.in_bag < in_bag)
  @offer = studio.offer()
  saves.ask_for(studio.take_change())
  if saves.is_due() { keep(studio) }
  @decorator.tick(seconds)
  swing = if @is_overhead { seconds } else { -seconds }
  @tilt = (@tilt + swing / tilt_seconds).clamp(0.0, 1.0)
}
