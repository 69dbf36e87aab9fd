import json
import test_tabs { BrowserTab, css, open_blank_tab }
import ./rules/helpers

with test_tabs

fn joins(tab: BrowserTab) -> Text { tab.texts(css(".checklist .number"))[1] }

// A fossil that the player has joined up.
fn finished(number: Number) -> Dig {
  made = Fossil(Find { quarry: :lagoon, number })
  var joined = helpers.laid_out(made)
  _ = joining.join(made, edit joined, 0)
  Dig { find: made.find, bench: joined }
}

// Saves twelve finished fossils, numbered from `first`, in place of all that was there.
fn fill_notebook(tab: BrowserTab, first: Number) {
  digs = List.filled_by(12, i => finished(first + i))
  tab.store(:local, "notebook", json.encode(Notebook { digs }))
}

fn open_with_full_notebook(address: Str) -> BrowserTab {
  tab = open_blank_tab()
  fill_notebook(tab, 1)
  tab.visit(address)
  tab.set_frame_rate(4)
  tab
}

fn dig_in_cliffs(tab: BrowserTab) {
  tab.click("New fossil")
  tab.click("Shale Cliffs")
}

test "the oldest fossil, opened by its link, is still there when Back returns to it" {
  set_time_limit(120s)
  tab = open_with_full_notebook("/?quarry=lagoon&find=1")
  expect joins(tab) == "2 of 2"
  dig_in_cliffs(tab)
  tab.back()
  expect joins(tab) == "2 of 2"
}
