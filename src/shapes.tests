// Reads an SVG back as the shapes that a viewer would draw. Nothing here calls the program.

pub data Point { x: Int, y: Int }
pub data Area { left: Int, right: Int, top: Int, bottom: Int }

pub fn Area.middle(self) -> Int { (@top + @bottom) / 2 }

pub fn Area.overlaps(self, other: Area) -> Bool {
  @left < other.right and other.left < @right and @top < other.bottom and other.top < @bottom
}

pub fn Area.holds(self, other: Area) -> Bool {
  @left <= other.left and other.right <= @right and @top <= other.top and other.bottom <= @bottom
}

// The smallest rectangle around some points.
pub fn around(points: [Point]) -> Area {
  (xs, ys) = (points.map(point => point.x).sorted(), points.map(point => point.y).sorted())
  Area { left: xs[0], right: xs[xs.size - 1], top: ys[0], bottom: ys[ys.size - 1] }
}

pub data Shape {
  tag: Text,
  classes: List<Text>,
  groups: List<Text>,   // the classes of the groups around it, from the outside in
  points: List<Point>,  // a text's anchor, a path's corners, or two corners of anything else
  text: Text,
}

pub fn Shape.area(self) -> Area { around(@points) }

// The class of the innermost group around it.
pub fn Shape.kind(self) -> Text { @groups.last() else "" }

pub fn read_shapes(svg: Str) -> List<Shape> {
  var shapes = List<Shape>(), groups = List<Text>(), shifts: List<Int> = [0]
  for element in svg.replace("'", "\"").split('<') {
    (markup, some(text)) = element.cut('>') else continue
    tag = markup.cut(' ').0
    class = attribute(markup, "class") else ""
    shift = shifts[shifts.size - 1]
    match tag {
      "g" => {
        groups.push(class)
        move = attribute(markup, "transform") else "translate(0 0)"
        shifts.push(shift + number(move.trim_prefix("translate(0 ").trim_suffix(")")))
      }
      "/g" => _ = (groups.pop(), shifts.pop())
      "tspan" => shapes[shapes.size - 1].text.add(text)
      "/text" | "/tspan" | "/svg" | "title" | "/title" | "style" | "/style" => {}
      else => shapes.push(Shape {
        tag,
        classes: class.words().map(word => copy word),
        groups,
        points: corners(tag, markup).map(point => Point { x: point.x, y: point.y + shift }),
        text: text.replace("&quot;", "\""),
      })
    }
  }

  shapes
}

pub fn of_class(shapes: [Shape], class: Str) -> List<Shape> {
  shapes.filter(shape => shape.classes.has(class) and not shape.groups.has("key"))
}

// Each box's tooltip. The first title is the picture's own.
pub fn tooltips(svg: Str) -> List<Text> {
  svg.split_text("<title>").list()[2..].map(rest => rest.cut('<').0.replace("&quot;", "\""))
}

fn attribute(markup: Str, name: Str) -> Str? { (try markup.cut_text(" {name}=\"").1).cut('"').0 }

fn number(text: Str?) -> Int {
  text?.to_int() else panic("expected a number, but got {text else "nothing"}")
}

fn corners(tag: Str, markup: Str) -> List<Point> {
  (x, y) = (number(attribute(markup, "x") else "0"), number(attribute(markup, "y") else "0"))
  match tag {
    "text" => [Point { x, y }]
    "path" => path_corners(attribute(markup, "d") else "")
    "circle" => {
      (cx, cy) = (number(attribute(markup, "cx")), number(attribute(markup, "cy")))
      radius = number(attribute(markup, "r"))
      [Point { x: cx - radius, y: cy - radius }, Point { x: cx + radius, y: cy + radius }]
    }
    "rect" => {
      (width, height) = (number(attribute(markup, "width")), number(attribute(markup, "height")))
      [Point { x, y }, Point { x: x + width, y: y + height }]
    }
    "svg" => {
      (width, height) = (number(attribute(markup, "width")), number(attribute(markup, "height")))
      expect attribute(markup, "viewBox") == "0 0 {width} {height}"
      [Point { x, y }, Point { x: width, y: height }]
    }
    else => panic("the tests can't read a {tag}")
  }
}

const letters = ascii_set_where(c => c.is_letter())

// Where each command ends. A curve has to stay inside the rectangle around its two ends.
fn path_corners(path: Str) -> List<Point> {
  var points = List<Point>(), at = Point { x: 0, y: 0 }
  operands = path.split_in(letters).map(part => part.words().map(word => number(word)))
  for index, command in path.char_list().filter(c => c is 'a'..='z' | 'A'..='Z') {
    next = match (command, operands[index + 1][..]) {
      ('M' | 'L', [x, y]) => Point { x, y }
      ('m' | 'l', [x, y]) => Point { x: at.x + x, y: at.y + y }
      ('H', [x]) => Point { ..at, x }
      ('h', [x]) => Point { ..at, x: at.x + x }
      ('v', [y]) => Point { ..at, y: at.y + y }
      ('C', [x1, y1, x2, y2, x, y]) => {
        handles = around([Point { x: x1, y: y1 }, Point { x: x2, y: y2 }])
        expect around([at, Point { x, y }]).holds(handles)
        Point { x, y }
      }
      ('z', []) => continue
      else => panic("the tests can't read the path {path}")
    }

    points.push(next)
    at = next
  }

  points
}

// A rectangle around each of a wire's lines and curves. A wire is at most 4 pixels thick.
pub fn wire_pieces(wire: Shape) -> List<Area> {
  List.filled_by(wire.points.size - 1, at => {
    piece = around(wire.points[at..=at + 1])
    Area { ..piece, top: piece.top - 2, bottom: piece.bottom + 2 }
  })
}

// The same for a band, which runs along its top edge and back along its bottom.
pub fn band_pieces(band: Shape) -> List<Area> {
  (top, bottom) = (band.points, band.points.reversed())
  List.filled_by(top.size / 2 - 1, at => {
    piece = around([top[at], top[at + 1], bottom[at], bottom[at + 1]])
    Area { ..piece, top: piece.top - 2, bottom: piece.bottom + 2 }
  })
}

pub fn areas(picture: [Shape], class: Str) -> List<Area> {
  of_class(picture, class).map(it => it.area())
}
