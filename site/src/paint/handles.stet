// The ring that stretches the chosen slab, and the knob that turns it.
import browser
import math { tau }
import ../rules/drag { Drag, Handles, knob_radius }
import ../rules/plane { Point, angle_of, direction }
import ./ink { Pen, add_line, circle, fill, line, stroke }

const blue = "#1587b8"
const pale = "#f4fcff"
const rim = 1.5

pub fn paint(pen: Pen, handles: Handles, drag: Drag?) {
  if drag is some(it) and it.grip == :stretch { return pull(pen, handles, it) }
  if drag is some(it) and it.grip == :turn { return knob(pen, handles, it.to) }
  if drag is some(it) and it.to != it.from { return }

  knob(pen, handles, handles.knob)
  outlined(pen, circle(handles.center, handles.radius))
  for i in 0..8 {
    outward = direction(tau * (F64(i) + 0.5) / 8.0)
    grip(pen, handles.center + outward * handles.radius, outward)
  }
}

fn outlined(pen: Pen, path: Path2D) {
  stroke(pen, path, pale, 5.0)
  stroke(pen, path, blue, 2.5)
}

fn button(pen: Pen, at: Point, radius: F64) {
  fill(pen, circle(at, radius + rim), pale)
  fill(pen, circle(at, radius), blue)
}

fn add_arrowhead(path: Path2D, tip: Point, toward: Point) {
  side = toward.perpendicular() * 3.2
  add_line(path, [tip - toward * 3.2 + side, tip, tip - toward * 3.2 - side])
}

fn grip(pen: Pen, at: Point, outward: Point) {
  button(pen, at, 9.0)
  arrow = line([at - outward * 4.5, at + outward * 5.0])
  add_arrowhead(arrow, at + outward * 5.0, outward)
  stroke(pen, arrow, pale, 1.7)
}

// A slab stretches both ways from its pivot, so the far side gets a grip too.
fn pull(pen: Pen, handles: Handles, drag: Drag) {
  reach = drag.to - handles.center
  outward = direction(angle_of(reach))
  inner = outward * min(handles.radius, reach.length())
  stroke(pen, circle(handles.center, handles.radius), "rgb(21 135 184 / 0.5)", 1.5)
  for side in [1.0, -1.0] {
    outlined(pen, line([handles.center + inner * side, handles.center + reach * side]))
    grip(pen, handles.center + reach * side, outward * side)
  }
}

fn knob(pen: Pen, handles: Handles, at: Point) {
  outlined(pen, line([
    handles.center + direction(angle_of(at - handles.center)) * handles.radius,
    at,
  ]))
  button(pen, at, knob_radius - rim)
  arrow = Path2D()
  arrow.arc(at.x, at.y, 7, 0.6, tau - 0.4)
  add_arrowhead(arrow, at + direction(-0.2) * 7.0, direction(1.0))
  stroke(pen, arrow, pale, 2.0)
}
