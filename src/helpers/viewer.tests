// Reads a finished SVG file as a client sees it, for tests. It knows nothing of how it was laid
// out.
import graph
import ../layout { Rect }

// A card, a stack or an orphan. `pages` are in its tooltip, and `rect` is its front sheet.
pub data Shape { kind: Text, pages: List<Text>, rect: Rect, texts: List<Text> }

// `wires` are the straight parts of the lines, and the column labels that lines pass through.
// `texts` are those outside any shape.
pub data View { shapes: List<Shape> = [], wires: List<Rect> = [], texts: List<Text> = [] }

pub fn View.of(svg: Str) -> View {
  var view = View {}, group: Shape? = none
  for part in svg.split('<').list()[1..] {
    (tag, some(text)) = part.cut('>') else panic("every tag ends")
    name = tag.cut(' ').0
    if name == "/g" {
      view.shapes.push(group.take() else panic("a group is open"))
    } else if edit group is some(shape) {
      match name {
        "title" => shape.pages = text.lines().map(unescaped)
        "text" => shape.texts.push(unescaped(text))
        "rect" if rect_of(tag).height >= min_card_height => shape.rect = rect_of(tag)
        else => {}
      }
    } else {
      match name {
        "g" => group = Shape { kind: attribute(tag, "class"), pages: [], rect: nowhere, texts: [] }
        "text" => view.texts.push(unescaped(text))
        "polyline" => view.wires.append(straight_parts(attribute(tag, "points")))
        "rect" if number(tag, "height") < min_card_height => view.wires.push(rect_of(tag))
        else => {}
      }
    }
  }

  view
}

// A stack's badge and a column's label are lower than this.
const min_card_height = 40

const nowhere = Rect { x: -1, y: -1, width: 0, height: 0 }

fn attribute(tag: Str, name: Str) -> Str {
  (tag.cut_text(" {name}=\"").1 else panic("{tag} has {name}")).cut('"').0
}

fn whole_number(text: Str) -> Int { text.to_int() else panic("{text} is a number") }

fn number(tag: Str, name: Str) -> Int { whole_number(attribute(tag, name)) }

fn rect_of(tag: Str) -> Rect {
  (width, height) = (number(tag, "width"), number(tag, "height"))
  Rect { x: number(tag, "x"), y: number(tag, "y"), width, height }
}

fn unescaped(text: Str) -> Text {
  text
    .replace("&lt;", "<")
    .replace("&gt;", ">")
    .replace("&quot;", "\"")
    .replace("&#39;", "'")
    .replace("&amp;", "&")
}

fn straight_parts(points: Str) -> List<Rect> {
  corners = points.words().map(point => point.split(',').map(whole_number))
  List.filled_by(corners.size - 1, at => {
    ([x, y], [next_x, next_y]) = (corners[at], corners[at + 1]) else panic("a point is x,y")
    if x != next_x and y != next_y { panic("lines run across or down") }
    Rect {
      x: min(x, next_x),
      y: min(y, next_y),
      width: (x - next_x).abs(),
      height: (y - next_y).abs(),
    }
  })
}

fn touch(a: Rect, b: Rect) -> Bool {
  a.x <= b.right() and b.x <= a.right() and a.y <= b.bottom() and b.y <= a.bottom()
}

// Returns, for each shape, the shapes that it hangs from. Lines that touch read as one, and all the
// shapes on one line hang from the highest of them.
pub fn View.parents_by_line(self) -> List<List<Size>> {
  var nets = graph.UnionFind.new()
  for at, wire in @wires {
    for other in 0..at {
      if touch(wire, @wires[other]) { _ = nets.union(at, other) }
    }
  }

  var parents = List.filled(@shapes.size, List<Size>())
  for _, net in List.filled_by(@wires.size, at => at).group_by(at => nets.find(at)) {
    var ends = List<Size>()
    for at, shape in @shapes {
      if net.any(wire => touch(@wires[wire], shape.rect)) { ends.push(at) }
    }

    ends.sort_by(at => @shapes[at].rect.y)
    if ends.size < 2 { panic("every line joins two shapes") }
    for child in ends[1..] { parents[child].push(ends[0]) }
  }

  parents
}
