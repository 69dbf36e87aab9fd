// Helpers for the page tests, which find things on the canvas as a player would see them.
import json
import math
import test_tabs { BrowserTab, TestColor, css }
import ./rules/bench { Bench }
import ./rules/camera { Camera }
import ./rules/cracks { Seam }
import ./rules/drag { Handles }
import ./rules/fossil { Find, Fossil }
import ./rules/heading { Heading }
import ./rules/helpers
import ./rules/notebook { Dig, Notebook }
import ./rules/plane { Point, point }
import ./rules/restoration { Restoration }
import ./rules/strain { Strain }
import ./rules/unpacking
import ./tabs { lagoon, large_window, link_to, new_tab, next_frame, open_link, settle, store }

pub type Player { pub tab: BrowserTab, pub fossil: Fossil }

pub fn canvas() -> Text { css("#bench") }

pub fn Player.new(find: Find = lagoon(1)) -> Player {
  Player { tab: open_link(link_to(find), size: large_window), fossil: Fossil(find) }
}

// The bench as the page has saved it.
pub fn Player.bench(self) -> Bench {
  saved =
    json.try_decode<Notebook>(@tab.stored(:local, "notebook") else "\{}") else panic("unreadable")
  saved.bench_for(@fossil.find) else unpacking.unpack(@fossil, unpacking.wide_aspect)
}

// The page's camera, as long as it has just framed the whole bench.
pub fn Player.camera(self) -> Camera { Camera.showing(@bench().bounds(@fossil), @canvas_size()) }

pub fn Player.canvas_size(self) -> Point {
  box = @tab.bounding_box(canvas())
  point(box.width.round(), box.height.round())
}

pub fn Player.shell(self, slab: Int) -> Point { @camera().to_screen(@bench().pose(slab).at) }

pub fn Player.color_at(self, pixel: Point) -> TestColor {
  @tab.color_at(canvas(), pixel.x, pixel.y)
}

// These zigzag, so that they can't all fall on one of a shell's dark ribs.
const probes = [(17.0, -6.0), (20.0, 2.0), (22.0, 8.0), (25.0, -4.0), (28.0, 5.0), (32.0, 0.0)]

// A shell is brown in the middle, as a bone is, but only a shell has gold on both sides of that.
pub fn Player.sees_shell_at(self, pixel: Point, zoom: F64 = 1.0) -> Bool {
  scale = @camera().scale * zoom
  middle = @color_at(pixel)
  middle.r > 2 * middle.b and [1.0, -1.0].all(side => {
    colors = probes.map(((x, y)) => @color_at(pixel + point(x, y) * (side * scale)))
    colors.any(it => it.r > 190 and it.r - it.b > 100)
  })
}

// Whether the canvas shows this bench, whole and framed, though the page may not have saved it. On
// a phone the shells are too small to probe, so this looks for rock at the far end of each slab.
pub fn Player.sees_all_of(self, bench: Bench) -> Bool {
  bounds = bench.bounds(@fossil)
  framing = Camera.showing(bounds, @canvas_size())
  for slab in 0..@fossil.slabs.size {
    tip = bench.outline(@fossil, slab).max_by(it => plane.distance(it, bounds.center()))
      else panic("it has no outline")
    (inside, outside) = (tip.mix(bench.pose(slab).at, 0.1), bounds.center().mix(tip, 1.12))
    if @color_at(framing.to_screen(inside)).a < 255
        or @color_at(framing.to_screen(outside)).a == 255 {
      return false
    }
  }

  framing.shows(bounds, @canvas_size())
}

// The bench that an animal's link stands for.
pub fn Player.bench_in(self, link: Str) -> Bench {
  animal = Restoration.from_code(link.cut_last('=').1 else "", @fossil.find)
  (animal else panic("the link is broken")).bench(@fossil)
}

pub fn Player.hold(self, from: Point, to: Point) {
  @tab.point_at(canvas(), from.x, from.y)
  @tab.pointer_down()
  @tab.point_at(canvas(), to.x, to.y)
}

pub fn Player.drag(self, from: Point, to: Point) {
  @hold(from, to)
  @tab.pointer_up()
  @show_all()
}

pub fn Player.show_all(self) {
  @tab.click("Show all")
  settle()
}

// The first click, on the mat, puts away any handles that might be over the shell.
pub fn Player.choose(self, slab: Int) {
  for pixel in [point(3.0, 3.0), @shell(slab)] {
    @tab.point_at(canvas(), pixel.x, pixel.y)
    @tab.pointer_down()
    @tab.pointer_up()
  }
}

pub fn Player.handles(self, slab: Int) -> Handles { Handles.round(@bench(), slab, @camera()) }

// Pulls the ring out across the shell's narrowest width, as far as it takes to make it a circle.
pub fn Player.unsquash(self, slab: Int) {
  matrix = @bench().pose(slab).matrix()
  radii = List.filled_by(720, i => matrix.apply(plane.direction(F64(i) / 4.0 * math.pi / 180.0)))
  narrowest = radii.min_by(it => it.length()) else panic("there are 720")
  outward = narrowest.normalize_or_zero()
  pixels = 100.0 * (1.0 / narrowest.length()).ln() / F64(1.5).ln()

  @choose(slab)
  handles = @handles(slab)
  from = handles.center + outward * handles.radius
  @drag(from, from + outward * pixels)
}

// Pulls a picked slab's ring along a line of the true fossil, and doesn't let go.
pub fn Player.hold_pull(self, slab: Int, line: Point, factor: F64) {
  (handles, outward) =
    (@handles(slab), @bench().pose(slab).matrix().apply(line).normalize_or_zero())
  from = handles.center + outward * handles.radius
  @hold(from, from + outward * (100.0 * factor.ln() / F64(1.5).ln()))
}

pub fn Player.pull(self, slab: Int, line: Point, factor: F64) {
  @choose(slab)
  @hold_pull(slab, line, factor)
  @tab.pointer_up()
  @show_all()
}

pub fn bare_slabs(fossil: Fossil) -> List<Int> {
  List.filled_by(fossil.slabs.size, slab => slab).filter(slab => fossil.slabs[slab].is_bare())
}

pub fn Player.turn_to(self, slab: Int, facing: Heading) {
  @choose(slab)
  handles = @handles(slab)
  angle = heading.radians(facing) - heading.radians(@bench().pose(slab).heading)
  @drag(
    handles.knob,
    handles.center + (handles.knob - handles.center).rotate(plane.direction(angle)),
  )
}

// Where to drag a shell, to put the middle of a seam on the same point of the slab's neighbor.
pub fn Player.shell_when_joined(self, slab: Int, seam: Seam) -> Point {
  (bench, neighbor) = (@bench(), seam.across_from(slab) else panic("that isn't its seam"))
  gap = bench.place(@fossil, neighbor, seam.middle) - bench.place(@fossil, slab, seam.middle)
  @shell(slab) + gap * @camera().scale
}

pub fn Player.bring(self, slab: Int, seam: Seam) {
  @choose(slab)
  @drag(@shell(slab), @shell_when_joined(slab, seam))
}

// Joins every slab to the first, at whatever heading that has.
pub fn Player.assemble(self) {
  loop {
    bench = @bench()
    seam = @fossil.seams.first_where(
      it => bench.are_joined(0, it.first) != bench.are_joined(0, it.second)
    ) else return
    slab = if bench.are_joined(0, seam.first) { seam.second } else { seam.first }
    @turn_to(slab, bench.pose(0).heading)
    @bring(slab, seam)
    expect @bench().are_joined(0, slab)
  }
}

// Opens a fossil that was left joined up, with every slab under the same strain.
pub fn Player.with_joined(strain: Strain, facing: Heading = 0, find: Find = lagoon(1)) -> Player {
  Player.with_strains(find, List.filled(find.quarry.slab_count, strain), facing: facing)
}

pub fn Player.with_strains(find: Find, strains: [Strain], facing: Heading = 0) -> Player {
  fossil = Fossil(find)
  bench = helpers.joined(fossil, strains, facing: facing)
  tab = new_tab(size: large_window)
  store(tab, Notebook { digs: [Dig { find, bench }] })
  tab.visit("/")
  next_frame()
  Player { tab, fossil }
}
