// What a monitor can be showing.
import browser
import ../rules/camera { half_height, half_width }
import ../rules/picture { picture, shows_any }
import ./marks { Pen, centered_pen, outline }
import ./shot { Shot, paint_shot }

pub type Feed = color_bars | blackout | shot(Shot)

pub fn paint_feed(canvas: HTMLCanvasElement, feed: Feed) {
  pen = centered_pen(canvas, 2 * half_width) else return
  match feed {
    :color_bars => paint_color_bars(pen)
    :blackout => paint_blackout(pen)
    :shot(shot) => paint_shot(pen, shot)
  }
}

const bar_colors: List<Text> = [
  "#5c6480", "#756f3c", "#276c7a", "#2a684b", "#66386f", "#74353f", "#2a3878",
]

fn paint_color_bars(pen: Pen) {
  width = (2 * half_width).ceil_div(bar_colors.size)
  for index, color in bar_colors {
    x = index * width - half_width
    pen.fill_style = color
    pen.fill_rect(x, -half_height, width + 4, 820)
    pen.fill_style = if index % 2 == 0 {
      bar_colors[bar_colors.size - 1 - index]
    } else {
      "#12141d"
    }

    pen.fill_rect(x, 220, width + 4, 110)
    pen.fill_style = "hsl(228 22% {8 + index * 3}%)"
    pen.fill_rect(x, 330, width + 4, half_height)
  }
}

// With the lights off, a monitor shows only its own guide lines.
fn paint_blackout(pen: Pen) {
  pen.fill_style = "#06070d"
  pen.fill_rect(-half_width, -half_height, 2 * half_width, 2 * half_height)
  pen.begin_path()
  for (x, y) in [(-1, -1), (1, -1), (1, 1), (-1, 1)] {
    pen.move_to(x * 500, y * 460)
    pen.line_to(x * 660, y * 460)
    pen.line_to(x * 660, y * 300)
  }

  pen.move_to(-70, 0)
  pen.line_to(70, 0)
  pen.move_to(0, -70)
  pen.line_to(0, 70)
  outline(pen, 14.0, "#2a314b")
}

// The picture in words, for someone who can't see it.
pub fn Feed.description(self) -> Text {
  :shot(shot) = self else return "No picture"
  shapes = picture(shot.camera, shot.figures)
    .filter(shape => shows_any(shot.camera, shape.figure, shot.figures))
  if shapes.is_empty() { return "An empty stage" }
  words = shapes.sorted_by(shape => shape.left + shape.right).map(shape => {
    "{shape.figure.kind.label} at {(shape.bottom - shape.top) * 50 / half_height}%"
  })

  "From the left, with heights: {words.join(", ")}"
}
