// Draws the boxes, wires and bands between the outlines, and the key to them.
import markup
import ./captions { Copies }
import ./crosswalk { Crosswalk, Mapping }
import ./layout { Layout, PlacedBox, Route }
import ./lettering
import ./outline { Outline }
import ./panels
import ./wiring { End }

const between_columns = 64
const arrow_length = 8
const funnel_length = 18

// The gap's horizontal extent. Column 0 is the one nearest the form.
pub type Gap { left: Int, pub readonly right: Int, column_width: Int }

pub fn Gap.new(crosswalk: Crosswalk, placed: Layout, left: Int) -> Gap {
  column_width = max(
    placed.boxes.map(box => box_width(crosswalk.record, crosswalk.mappings[box.mapping])).max()
      else 0,
    120,
  )

  // Wires do their climbing before the first column, so a long climb gets more room.
  climb = placed.routes.map(route => (route.end - route.start).abs()).max() else 0
  run_up = (climb * 2 / 3).clamp(180, 640)
  Gap {
    left,
    right: left + run_up + placed.column_count * (column_width + between_columns),
    column_width,
  }
}

fn Gap.column_right(self, column: Size) -> Int {
  @right - between_columns - column * (@column_width + between_columns)
}

fn Gap.column_left(self, column: Size) -> Int { @column_right(column) - @column_width }

pub fn Gap.draw(self, crosswalk: Crosswalk, placed: Layout) -> Html {
  columns = Map.of(placed.boxes, box => (box.mapping, box.spot.column))
  var drawn: Html = ""
  for route in placed.routes.sorted_by(route => layer(route.wire.load)) {
    points = @points(route, columns)
    if route.wire is wiring.Wire { from: :source(group), load: :band, .. } {
      drawn.add(band(points, crosswalk.record.leaves(group).size))
    } else {
      drawn.add(wire(route.wire, points))
    }
  }

  copies = captions.copies_by_name(crosswalk)
  for box in placed.boxes { drawn.add(@box(crosswalk, copies, box)) }

  "<g class='gap'>\n{drawn}</g>\n"
}

// What needs attention is drawn on top.
table layer(load: wiring.Load) -> Int {
  :band      => 0
  :single    => 1
  :repeating => 2
  :squeezed  => 3
}

data Point { x: Int, y: Int }

// The route's start, both ends of each of its lanes, and its end.
fn Gap.points(self, route: Route, columns: Map<Size, Size>) -> List<Point> {
  start = if route.wire.from is :box(id) { @column_right(column_of(columns, id)) } else { @left }
  end = if route.wire.to is :box(id) { @column_left(column_of(columns, id)) } else { @right }
  var points: List<Point> = [Point { x: start, y: route.start }]
  for lane in route.lanes {
    points.push(Point { x: @column_left(lane.column), y: lane.middle })
    points.push(Point { x: @column_right(lane.column), y: lane.middle })
  }

  points + [Point { x: end, y: route.end }]
}

fn column_of(columns: Map<Size, Size>, id: Size) -> Size {
  columns.get(id) else panic("every box that a wire ends at is placed")
}

// Path commands that start at the first point, and pass each point level.
fn through(points: [Point], shift: Int = 0) -> Text {
  var path = "{points[0].x} {points[0].y + shift}"
  for at in 1..points.size {
    (from, to) = (points[at - 1], points[at])
    half = (from.x + to.x) / 2
    path.add(
      if from.y == to.y {
        "H{to.x}"
      } else {
        "C{half} {from.y + shift} {half} {to.y + shift} {to.x} {to.y + shift}"
      }
    )
  }

  path
}

// A wire into the form ends in an arrow, or in a funnel if a list is squeezed there.
fn wire(shown: wiring.Wire, take points: List<Point>) -> Html {
  Point { x, y } = points[points.size - 1]
  var tip: Html = ""
  if shown.to is :target(_) {
    length = if shown.load is :squeezed { funnel_length } else { arrow_length }
    points[points.size - 1].x = x - length
    tip = if shown.load is :squeezed { funnel(x, y) } else { arrow(x, y) }
  }

  if shown.from is :source(_) {
    tip.add("<circle class='tip' cx='{points[0].x}' cy='{points[0].y}' r='3'/>")
  }

  "<g class='{shown.load.name}'><path class='wire' d='M{through(points)}'/>{tip}</g>\n"
}

fn arrow(x: Int, y: Int) -> Html { "<path class='tip' d='M{x} {y}l{-arrow_length} -5v10z'/>" }

fn funnel(x: Int, y: Int) -> Html { "<path class='tip' d='M{x} {y - 1}h-6l-12 -8v18l12 -8h6z'/>" }

fn band(points: [Point], field_count: Size) -> Html {
  half = layout.band_height / 2
  (from, to) = (points[points.size - 3], points[points.size - 2])  // its last lane
  """
    <path class="band" d="M{through(points, -half)}L{through(points.reversed(), half)}z"/>
    <text class="band-label centered" x="{(from.x + to.x) / 2}" y="{from.y + 4}">{field_count.with_noun("field", "fields")}, one to one</text>

    """
}

fn keyword_width(mapping: Mapping) -> Int {
  lettering.width(captions.keyword(mapping), 12, is_bold: true)
}

fn box_width(record: Outline, mapping: Mapping) -> Int {
  keyword_width(mapping) + lettering.width(captions.note(record, mapping), 12) + 26
}

fn Gap.box(self, crosswalk: Crosswalk, copies: Copies, placed: PlacedBox) -> Html {
  mapping = crosswalk.mappings[placed.mapping]
  x = @column_left(placed.spot.column)
  y = placed.spot.middle
  keyword = captions.keyword(mapping)
  """
    <g class="{keyword}">
    <title>{captions.tooltip(crosswalk, copies, mapping)}</title>
    <rect class="box" x="{x}" y="{y - layout.box_height / 2}" width="{@column_width}" height="{layout.box_height}" rx="5"/>
    <text class="keyword" x="{x + 9}" y="{y + 4}">{keyword}</text>
    <text class="note right" x="{x + @column_width - 9}" y="{y + 4}" xml:space="preserve">{captions.note(crosswalk.record, mapping)}</text>
    </g>

    """
}

table Symbol | meaning: Str {
  single     | "one value"
  repeating  | "a list of values"
  squeezed   | "a list squeezed"
  band       | "a folded group"
  repeats    | "repeats"
  required   | "required"
}

const symbol_width = 38

fn Symbol.width(self) -> Int { symbol_width + lettering.width(@meaning, 11) + 18 }

pub fn key_width() -> Int { Symbol.all.sum(symbol => symbol.width()) }

pub fn key(left: Int, y: Int) -> Html {
  var drawn: Html = "", x = left
  for symbol in Symbol.all {
    end = x + symbol_width - 6
    drawn.add(match symbol {
      :single | :repeating => "<g class='{symbol.name}'><path class='wire' d='M{x} {y}H{end - arrow_length}'/>{arrow(end, y)}</g>"
      :squeezed => "<g class='squeezed'><path class='wire' d='M{x} {y}H{end - funnel_length}'/>{funnel(end, y)}</g>"
      :band => "<path class='band' d='M{x} {y - 7}H{end}v14H{x}z'/>"
      :repeats => panels.repeats(end - 13, y)
      :required => "<text class='required right' x='{end}' y='{y + 6}'>*</text>"
    })

    drawn.add("<text class='small' x='{x + symbol_width}' y='{y + 4}'>{symbol.meaning}</text>\n")
    x += symbol.width()
  }

  "<g class='key'>\n{drawn}</g>\n"
}
