// Helpers for the page tests, which find things on the canvas as a player would see them.
import json
import test_tabs { BrowserTab, TestColor, css, open_tab, wait }
import ./rules/bench { Bench }
import ./rules/camera { Camera }
import ./rules/fossil { Find, Fossil }
import ./rules/notebook { Notebook }
import ./rules/plane { Point, point }
import ./rules/unpacking

pub type Player { pub tab: BrowserTab, pub fossil: Fossil }

pub fn canvas() -> Text { css("#bench") }

pub fn Player.new(find: Find = Find { quarry: :lagoon, number: 1 }) -> Player {
  tab = open_tab("/?quarry={find.quarry.name}&find={find.number}")
  wait(100ms)
  Player { tab, fossil: Fossil(find) }
}

// The bench as the page has saved it.
pub fn Player.bench(self) -> Bench {
  saved =
    json.try_decode<Notebook>(@tab.stored(:local, "notebook") else "\{}") else panic("unreadable")
  saved.bench_for(@fossil.find) else unpacking.unpack(@fossil, 1.3)
}

// The page's camera, as long as it has just framed the whole bench.
pub fn Player.camera(self) -> Camera {
  box = @tab.bounding_box(canvas())
  Camera.showing(@bench().bounds(@fossil), point(box.width.round(), box.height.round()))
}

pub fn Player.shell(self, slab: Int) -> Point { @camera().to_screen(@bench().pose(slab).at) }

pub fn Player.color_at(self, pixel: Point) -> TestColor {
  @tab.color_at(canvas(), pixel.x, pixel.y)
}

// The middle of a shell is a deep brown.
pub fn Player.sees_shell_at(self, pixel: Point) -> Bool {
  color = @color_at(pixel)
  color.a == 255 and color.r > 2 * color.b
}
