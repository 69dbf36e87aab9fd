// The slabs' numbers, painted as a museum would: in ink, on a dab of white.
import browser
import ../rules/badges { Badge }
import ./ink { Pen, circle, fill, stroke }

pub fn paint(pen: Pen, badge: Badge) {
  dab = circle(badge.center, 0.95 * badge.radius)
  fill(pen, dab, "#fffdf6")
  stroke(pen, dab, "#3a220f", 0.1 * badge.radius)
  pen.font = "700 {1.5 * badge.radius}px system-ui, sans-serif"
  pen.text_align = :center
  pen.fill_style = "#1c1006"
  pen.fill_text("{badge.number}", badge.center.x, badge.center.y + 0.54 * badge.radius)
}
