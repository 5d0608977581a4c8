// Decides how far down everything goes, in pixels from the top of the outlines.
//
// The gap is divided into columns. Each column holds its boxes, and a lane for every wire that
// passes through it. Wires bend only between the columns, so none can run behind a box.
import ./crosswalk { Crosswalk }
import ./stacking
import ./view { View }
import ./wiring { End, Wire, Wiring }

pub const row_height = 28
pub const folded_row_height = 44
pub const box_height = 22
pub const band_height = 32
const wire_height = 4
const clearance = 3  // above and below everything in a column

pub data Row { field: Size, top: Int, height: Size, is_folded: Bool }

// A place in the gap. Columns count from the form's side.
pub data Spot { column: Size, middle: Int }

pub data PlacedBox { mapping: Size, spot: Spot }

// `lanes` has a spot in each column between the wire's ends, from left to right.
pub data Route { wire: Wire, start: Int, lanes: List<Spot>, end: Int }

pub data Layout {
  record_rows: List<Row>,
  form_rows: List<Row>,
  column_count: Size,
  boxes: List<PlacedBox>,
  routes: List<Route>,
  height: Int,
}

pub fn Row.middle(self) -> Int { @top + @height / 2 }

pub spec fn thickness(wire: Wire) -> Int {
  if wire.load is :band { band_height } else { wire_height }
}

// Two things of these heights, centered on these spots, don't touch.
pub spec fn are_apart(a: Spot, a_height: Int, b: Spot, b_height: Int) -> Bool {
  a.column != b.column or 2 * (a.middle - b.middle).abs() > a_height + b_height
}

pub spec fn boxes_are_apart(boxes: [PlacedBox]) -> Bool {
  every at, box in boxes {
    every other in 0..at {
      are_apart(box.spot, box_height, boxes[other].spot, box_height)
    }
  }
}

// Each of the fields has a row, which starts where the one before it ends.
pub spec fn are_stacked(placed: [Row], fields: [Size]) -> Bool {
  placed.size == fields.size and every at, row in placed {
    row.field == fields[at]
      and row.height >= row_height
      and (at == 0 or row.top == placed[at - 1].top + placed[at - 1].height)
  }
}

pub spec fn stands_in(wired: Wiring, mapping: Size, column: Size) -> Bool {
  mapping < wired.columns.size and wired.columns[mapping] == column
}

// The wire starts to the left of this column, and ends to the right of it.
pub spec fn crosses(wired: Wiring, wire: Wire, column: Int) -> Bool {
  starts_before = match wire.from {
    :source(_) => true
    :box(id) => wired.columns.get(id) is some(some(own)) and own > column
    :target(_) => false
  }

  starts_before and match wire.to {
    :source(_) => false
    :box(id) => wired.columns.get(id) is some(some(own)) and own < column
    :target(_) => true
  }
}

// The wire has a lane in each of the first `count` columns that it crosses.
pub spec fn has_lanes(wired: Wiring, wire: Wire, lanes: [Spot], count: Int) -> Bool {
  every column in 0..count {
    if crosses(wired, wire, column) {
      any lane in lanes { lane.column == column }
    }
  }
}

// The first `count` columns are enough for every box.
pub spec fn fits_in(wired: Wiring, count: Int) -> Bool {
  count >= 1 and every column in wired.columns { (column else 0) < count }
}

// If this end of a wire is a box, that box is placed, with its middle at this height.
pub spec fn meets_box(boxes: [PlacedBox], end: End, height: Int) -> Bool {
  if end is :box(id) {
    any box in boxes { box.mapping == id and box.spot.middle == height }
  } else {
    true
  }
}

pub fn of(crosswalk: Crosswalk, view: View) -> Layout {
  // The rows are the view's, from top to bottom, and the routes are the wiring's.
  claim are_stacked(result.record_rows, view.record_rows)
  claim are_stacked(result.form_rows, view.form_rows)
  claim result.routes.map(route => route.wire) == wiring.of(crosswalk, view).wires

  // No box that a wire starts or ends at is left out, and the wire meets its middle.
  claim every route in result.routes {
    meets_box(result.boxes, route.wire.from, route.start)
      and meets_box(result.boxes, route.wire.to, route.end)
  }

  // A wire or a band has a lane in every column between its ends.
  claim fits_in(wiring.of(crosswalk, view), result.column_count)
  claim every box in result.boxes {
    stands_in(wiring.of(crosswalk, view), box.mapping, box.spot.column)
  }

  claim every route in result.routes {
    has_lanes(wiring.of(crosswalk, view), route.wire, route.lanes, result.column_count)
  }

  // No box covers another, or the lane of a wire or a band.
  claim boxes_are_apart(result.boxes)
  claim every box in result.boxes {
    every route in result.routes {
      every lane in route.lanes { are_apart(box.spot, box_height, lane, thickness(route.wire)) }
    }
  }

  var record_rows = rows(view.record_rows, Set.of(view.folds.map(fold => fold.source)))
  var form_rows = rows(view.form_rows, Set.of(view.folds.map(fold => fold.target)))
  wired = wiring.of(crosswalk, view)
  level(edit record_rows, edit form_rows, wired.wires)

  var packing = Packing(wired, record_rows, form_rows)
  for column in 0..packing.column_count {
    invariant packing.is_empty_from(column) and packing.is_full_before(column)

    packing.fill(column)
  }

  routes = List.filled_by(packing.wiring.wires.size, at => packing.route(at))
  height = max(packing.bottom, max(panel_bottom(record_rows), panel_bottom(form_rows)))
  Layout {
    record_rows,
    form_rows,
    column_count: packing.column_count,
    boxes: packing.boxes,
    routes,
    height,
  }
}

fn rows(fields: [Size], folded: Set<Size>) -> List<Row> {
  claim are_stacked(result, fields)

  var placed = List<Row>()
  for field in fields {
    is_folded = folded.has(field)
    height = if is_folded { folded_row_height } else { row_height }
    placed.push(Row { field, top: bottom(placed), height, is_folded })
  }

  placed
}

// Slides the shorter outline down beside the longer, to where the wires are level on average.
fn level(edit record_rows: List<Row>, edit form_rows: List<Row>, wires: [Wire]) {
  claim is_shifted(record_rows, old record_rows) and is_shifted(form_rows, old form_rows)

  ends = Set.of(wires.map(wire => wire.from) + wires.map(wire => wire.to))
  sources = record_rows.filter(row => ends.has(:source(row.field))).map(row => row.middle())
  targets = form_rows.filter(row => ends.has(:target(row.field))).map(row => row.middle())
  if sources.is_empty() or targets.is_empty() { return }

  climb = average(sources) - average(targets)
  slack = bottom(record_rows) - bottom(form_rows)
  if slack >= 0 {
    for edit row in form_rows { row.top += climb.clamp(0, slack) }
  } else {
    for edit row in record_rows { row.top += (-climb).clamp(0, -slack) }
  }
}

spec fn is_shifted(after: [Row], before: [Row]) -> Bool {
  after.size == before.size and every at, row in before {
    after[at].field == row.field
      and after[at].height == row.height
      and after[at].top - row.top == after[0].top - before[0].top
  }
}

fn average(values: [Int]) -> Int { values.sum() / values.size }

pub fn bottom(placed: [Row]) -> Int {
  if placed.last() is some(row) { row.top + row.height } else { 0 }
}

// An outline with no rows still has a panel, which is one row high.
pub fn panel_bottom(placed: [Row]) -> Int { max(bottom(placed), row_height) }

// The boxes and lanes that are in the gap's columns so far. The columns are filled from the form's
// side. Everything tries to line up with what it leads to, so most wires bend just once, as they
// leave the record.
type Packing {
  wiring: Wiring,
  column_count: Size,
  middles: Map<End, Int>,   // of the rows, and the boxes that are placed so far
  lanes: List<List<Spot>>,  // for each wire, from right to left
  boxes: List<PlacedBox> = [],
  bottom: Int = 0,
}
  claim @lanes.size == @wiring.wires.size
  claim fits_in(@wiring, @column_count)
  claim every end, middle in @middles { meets_box(@boxes, end, middle) }
  claim every box in @boxes { stands_in(@wiring, box.mapping, box.spot.column) }
  claim boxes_are_apart(@boxes)
  claim lanes_are_clear(@boxes, @lanes, @wiring.wires)

spec fn lanes_are_clear(boxes: [PlacedBox], lanes: [List<Spot>], wires: [Wire]) -> Bool {
  lanes.size == wires.size and every box in boxes {
    every at, spots in lanes {
      every spot in spots { are_apart(box.spot, box_height, spot, thickness(wires[at])) }
    }
  }
}

spec fn Packing.is_empty_from(self, column: Int) -> Bool {
  (every box in @boxes { box.spot.column < column }) and every spots in @lanes {
    every spot in spots { spot.column < column }
  }
}

spec fn Packing.is_full_before(self, column: Int) -> Bool {
  every at, wire in @wiring.wires { has_lanes(@wiring, wire, @lanes[at], column) }
}

// It's in an earlier column, or ends above `top` in this one.
spec fn is_before(spot: Spot, height: Int, column: Size, top: Int) -> Bool {
  spot.column < column or (spot.column == column and 2 * spot.middle + height <= 2 * top)
}

spec fn has_room(bid: Bid, wires: [Wire]) -> Bool {
  match bid.occupant {
    :box(_) => bid.height >= box_height + 2 * clearance
    :lane(at) => at < wires.size and bid.height >= thickness(wires[at]) + 2 * clearance
  }
}

type Occupant = box(Size) | lane(Size)

// `origin` settles ties, so that wires to the same place don't cross on the way.
data Bid { occupant: Occupant, wish: Int, origin: Int, height: Size }

fn Packing.new(take wiring: Wiring, record_rows: [Row], form_rows: [Row]) -> Packing {
  var middles = Map<End, Int>()
  for row in record_rows { middles[:source(row.field)] = row.middle() }
  for row in form_rows { middles[:target(row.field)] = row.middle() }

  // Even with no boxes there's one column, where the bands are labeled.
  column_count = (wiring.columns.filter_map(column => column).max() else 0) + 1
  lanes = List.filled(wiring.wires.size, List<Spot>())
  Packing { wiring, column_count, middles, lanes }
}

fn Packing.fill(edit self, column: Size) {
  proved require column < @column_count and @is_empty_from(column) and @is_full_before(column)
  claim @is_empty_from(column + 1) and @is_full_before(column + 1)

  bids = @bids(column).sorted_by(bid => (bid.wish, bid.origin))
  items = bids.map(bid => stacking.Item { wish: bid.wish - bid.height / 2, height: bid.height })
  tops = stacking.stack(items, 0)
  prove every bid in bids { has_room(bid, @wiring.wires) }
  for at, top in tops {
    invariant every bid in bids[..at] {
      if bid.occupant is :lane(wire) {
        any lane in @lanes[wire] { lane.column == column }
      }
    }

    // All that's placed so far is clear of all that's to come.
    invariant every box in @boxes {
      box.spot.column <= column
        and (at == tops.size or is_before(box.spot, box_height, column, tops[at]))
    }

    invariant every wire, spots in @lanes {
      every spot in spots {
        spot.column <= column
          and (at == tops.size or is_before(spot, thickness(@wiring.wires[wire]), column, tops[at]))
      }
    }

    spot = Spot { column, middle: top + bids[at].height / 2 }
    @bottom = max(@bottom, top + bids[at].height)
    match bids[at].occupant {
      :lane(wire) => @lanes[wire].push(spot)
      :box(mapping) => {
        @middles[:box(mapping)] = spot.middle
        @boxes.push(PlacedBox { mapping, spot })
      }
    }
  }
}

fn Packing.bids(self, column: Size) -> List<Bid> {
  proved require column < @column_count
  claim every bid in result { has_room(bid, @wiring.wires) }
  claim every bid in result {
    if bid.occupant is :box(id) { stands_in(@wiring, id, column) }
  }

  claim every at, wire in @wiring.wires {
    if crosses(@wiring, wire, column) {
      any bid in result { bid.occupant == :lane(at) }
    }
  }

  var bids = List<Bid>(), pulls = Map<Size, List<Int>>()
  for at, wire in @wiring.wires {
    invariant every mapping, _ in pulls { stands_in(@wiring, mapping, column) }

    if not @column(wire.to) < column <= @column(wire.from) { continue }

    wish = @lanes[at].last()?.middle else @middle(wire.to)
    if wire.from is :box(mapping) and @column(wire.from) == column {
      pulls.get_or_insert(mapping, []).push(wish)
    } else {
      height = if wire.load is :band { band_height } else { wire_height }
      origin = @middles.get(wire.from) else wish  // A box further left has no place yet.
      bids.push(Bid { occupant: :lane(at), wish, origin, height: height + 2 * clearance })
    }
  }

  for mapping, wishes in pulls {
    wish = average(wishes)
    bids.push(Bid {
      occupant: :box(mapping),
      wish,
      origin: wish,
      height: box_height + 2 * clearance,
    })
  }

  bids
}

fn Packing.column(self, end: End) -> Int {
  match end {
    :source(_) => @column_count
    :box(mapping) => @wiring.columns[mapping] else panic("no wire ends at a copy")
    :target(_) => -1
  }
}

fn Packing.middle(self, end: End) -> Int {
  @middles.get(end) else panic("a wire ends at a row that's shown, or a box that leads somewhere")
}

fn Packing.route(self, at: Size) -> Route {
  wire = @wiring.wires[at]
  Route { wire, start: @middle(wire.from), lanes: @lanes[at].reversed(), end: @middle(wire.to) }
}
