// Where things go across the chart. A played scene is as wide as it's long, while an interval or a
// cut scene is a narrow strip. Widths are in seconds of a played scene.
import ../rules/play { Play, Scene, SceneId }

// `top` and `length` are on tonight's clock, where a cut scene has no length.
pub data Column { scene: Scene, is_cut: Bool, top: Int, length: Int, left: Int, width: Int }

pub type Ruler { pub readonly columns: List<Column> = [], pub readonly width: Int = 0 }

// Both are percentages of the chart's width.
pub data Span { left: F64, width: F64 }

pub fn Ruler.new(play: Play, cuts: Set<SceneId>) -> Ruler {
  strip = max(play.scenes.sum(scene => Int(scene.length)) / 50, 1)
  var ruler = Ruler {}, top = 0
  for scene in play.scenes {
    is_cut = cuts.has(scene.id)
    length = if is_cut { 0 } else { Int(scene.length) }
    width = if is_cut or scene.is_interval() { strip } else { length }
    ruler.columns.push(Column { scene, is_cut, top, length, left: ruler.width, width })
    ruler.width += width
    top += length
  }

  ruler
}

pub fn Ruler.span_of(self, column: Column) -> Span {
  @between(F64(column.left), F64(column.left + column.width))
}

// A time on the edge of a cut scene could be on either side of its strip. The span takes whichever
// keeps the strip out.
pub fn Ruler.span(self, from: Int, to: Int) -> Span {
  first: read Column? = @columns.first_where(it => it.top <= from < it.top + it.length)
  last: read Column? = @columns.first_where(it => it.top < to <= it.top + it.length)
  @between(first?.place(from) else 0.0, last?.place(to) else 0.0)
}

fn Column.place(self, second: Int) -> F64 {
  F64(@left) + F64((second - @top) * @width) / F64(@length)
}

fn Ruler.between(self, left: F64, right: F64) -> Span {
  Span { left: left * 100.0 / F64(@width), width: (right - left) * 100.0 / F64(@width) }
}
