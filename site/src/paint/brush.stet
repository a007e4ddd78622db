// Colors, and the few shapes that every picture is made of.
import browser
import math { tau }
import ./camera { Dot }

pub type Pen = CanvasRenderingContext2D

pub data Color { red: F64, green: F64, blue: F64 }
pub Color is vector

pub fn rgb(red: F64, green: F64, blue: F64) -> Color { Color { red, green, blue } }
pub fn Color.toward(self, other: Color, share: F64) -> Color { self + (other - self) * share }

pub fn Color.css(self, opacity: F64 = 1.0) -> Text {
  "rgb({@red.round()} {@green.round()} {@blue.round()} / {opacity.round_to(3)})"
}

pub fn trace_line(pen: Pen, dots: [Dot]) {
  for i, dot in dots {
    if i == 0 { pen.move_to(dot.x, dot.y) } else { pen.line_to(dot.x, dot.y) }
  }
}

pub fn fill_polygon(pen: Pen, dots: [Dot], color: Str) {
  pen.fill_style = color
  pen.begin_path()
  trace_line(pen, dots)
  pen.fill()
}

pub fn stroke_line(pen: Pen, dots: [Dot], color: Str, width: F64) {
  pen.stroke_style = color
  pen.line_width = width
  pen.begin_path()
  trace_line(pen, dots)
  pen.stroke()
}

// `squash` is its height as a share of its width.
pub fn fill_oval(pen: Pen, x: F64, y: F64, radius: F64, color: Str, squash: F64 = 1.0) {
  pen.fill_style = color
  pen.begin_path()
  pen.ellipse(x, y, radius, radius * squash, 0, 0, tau)
  pen.fill()
}

// An oval that fades to nothing at its edge.
pub fn glow(pen: Pen, at: Dot, radius: F64, color: Color, opacity: F64, squash: F64 = 1.0) {
  light = pen.create_radial_gradient(0, 0, 0, 0, 0, 1)
  light.add_color_stop(0, color.css(opacity: opacity))
  light.add_color_stop(0.45, color.css(opacity: opacity * 0.4))
  light.add_color_stop(1, color.css(opacity: 0.0))
  pen.save()
  pen.translate(at.x, at.y)
  pen.scale(radius, radius * squash)
  pen.fill_style = light
  pen.fill_rect(-1, -1, 2, 2)
  pen.restore()
}
