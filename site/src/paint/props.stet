// Small things that stand on the ground or the water, and always face the camera.
import browser
import ../rules/vector { Vector }
import ./brush { Pen, fill_oval, fill_polygon }
import ./camera { Camera, Dot }

pub type Kind = oak | beech | pine | house | lighthouse | boat
pub data Prop { kind: Kind, spot: Vector, size: F64, height: F64 = 0.0 }

pub fn Prop.paint(self, pen: Pen, camera: Camera) {
  foot = camera.see_thing(@spot, @height, @size * 4.0) else return
  at = Dot { ..foot, scale: foot.scale * @size }
  if at.scale < 1.6 and @kind != :lighthouse { return }
  match @kind {
    :oak => paint_tree(pen, at, "#2f573e", "#467445")
    :beech => paint_tree(pen, at, "#5f5535", "#7f6e3c")
    :pine => {
      shape(pen, at, [(-0.7, 0.0), (0.0, 2.8), (0.7, 0.0)], "#254d3d")
      shape(pen, at, [(-0.7, 0.0), (0.0, 2.8), (-0.1, 0.0)], "#386a49")
    }
    :house => {
      shape(pen, at, [(-1.2, 0.0), (-1.2, 1.0), (-0.7, 1.6), (-0.2, 1.0), (-0.2, 0.0)], "#f7f1e1")
      shape(pen, at, [(-0.2, 0.0), (-0.2, 1.0), (1.3, 1.0), (1.3, 0.0)], "#c9cbc6")
      shape(pen, at, [(-0.2, 0.9), (-0.7, 1.6), (0.9, 1.6), (1.45, 0.9)], "#b05e44")
    }
    :lighthouse => paint_lighthouse(pen, at)
    :boat => {
      shape(pen, at, [(-1.1, 0.35), (1.2, 0.35), (0.8, 0.0), (-0.9, 0.0)], "#3b2f30")
      shape(pen, at, [(-0.9, 0.5), (0.1, 2.5), (0.1, 0.5)], "#fbf7ec")
      shape(pen, at, [(0.25, 0.5), (0.25, 2.1), (1.1, 0.5)], "#dcd8cc")
    }
  }
}

pub fn paint_lighthouse(pen: Pen, at: Dot) {
  shape(pen, at, [(-0.5, 0.0), (-0.28, 3.0), (0.28, 3.0), (0.5, 0.0)], "#fbf7ec")
  shape(pen, at, [(-0.41, 1.2), (-0.36, 1.9), (0.36, 1.9), (0.41, 1.2)], "#c2483b")
  shape(pen, at, [(-0.45, 3.0), (0.0, 3.7), (0.45, 3.0)], "#c2483b")
}

fn paint_tree(pen: Pen, at: Dot, dark: Str, light: Str) {
  is_near = at.scale > 3.5
  if is_near {
    fill_oval(pen, at.x + at.scale * 0.6, at.y, at.scale * 1.3, "#1c3a3040", squash: 0.35)
  }

  fill_oval(pen, at.x, at.y - at.scale * 0.8, at.scale, dark)
  if is_near {
    fill_oval(pen, at.x - at.scale * 0.22, at.y - at.scale * 1.02, at.scale * 0.68, light)
  }
}

// The corners are in the prop's own sizes, across and up from its foot.
fn shape(pen: Pen, at: Dot, corners: [(F64, F64)], color: Str) {
  fill_polygon(
    pen,
    corners.map(((x, y)) => Dot { x: at.x + x * at.scale, y: at.y - y * at.scale }),
    color,
  )
}
