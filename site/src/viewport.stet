// The camera over the bench. It keeps every slab in view, until the player moves it themselves.
import browser
import extra/gestures { Motion, Placement }
import ./game
import ./moves
import ./rules/camera { Camera, least_scale, most_scale }
import ./rules/plane { Point, point }
import ./shown

pub var size = point(1.0, 1.0)
pub var camera = whole_bench()

var goal = @camera
var is_automatic = true

pub live can_zoom_in = @goal.scale < most_scale
pub live can_zoom_out = @goal.scale > least_scale(@size)
live group_count = Set.of(game.resting.shape().groups).size

fn whole_bench() -> Camera { Camera.showing(game.resting.bounds(game.fossil), @size) }

pub fn show_all() {
  @goal = whole_bench()
  @is_automatic = true
}

pub fn resize(new_size: Point) {
  moves.cancel_drag()
  @size = new_size
  show_all()
  @camera = @goal
}

task frame_new_fossil {
  restart on game.fossil.find

  resize(@size)
}

task close_in_after_join {
  restart on @group_count

  if @is_automatic { show_all() }
}

task keep_slabs_in_view {
  restart on game.resting

  if @is_automatic and not @goal.shows(game.resting.bounds(game.fossil), @size) { show_all() }
}

// The bench holds still under a drag.
pub fn glide(milliseconds: F64) {
  if moves.drag is none and @camera != @goal {
    @camera = @camera.toward(@goal, 1.0 - (-milliseconds / 90.0).exp())
  }
}

pub fn follow(motion: Motion) {
  if moves.drag is not none { return }
  aim(@camera, motion)
  @camera = @goal
}

// A factor of 0 shows the whole bench.
pub fn zoom(factor: F64) {
  if factor == 0.0 { return show_all() }
  aim(@goal, Motion { x: @size.x / 2.0, y: @size.y / 2.0, scale: factor.sqrt() })
  if factor > 1.0 { show_chosen() }
}

// Keys can't pan, so this slides to the chosen slab's pivot if that would be out of sight.
pub fn show_chosen() {
  slab = moves.chosen else return
  pivot = shown.bench.pose(slab).at
  if is_in_sight(@goal.to_screen(pivot)) { return }

  @goal = @goal.centered_on(pivot, @size)
  @is_automatic = false
}

// On a phone, the buttons hide a good part of the canvas.
fn is_in_sight(pixel: Point) -> Bool {
  if not (0.0 <= pixel.x <= @size.x and 0.0 <= pixel.y <= @size.y) { return false }

  canvas = document.get_element_by_id("bench") else panic("the bench is always drawn")
  box = canvas.get_bounding_client_rect()
  document.element_from_point(box.x + pixel.x, box.y + pixel.y)?.closest(".stage button") is none
}

fn aim(from: Camera, motion: Motion) {
  var place = Placement { x: from.origin.x, y: from.origin.y, scale: from.scale }
  place.follow(motion, min_scale: least_scale(@size), max_scale: most_scale)
  @goal = Camera { origin: point(place.x, place.y), scale: place.scale }
  @is_automatic = false
}
