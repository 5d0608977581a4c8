// Draws the two outlines, and the flags beside the store's.
import markup
import unicode
import ./crosswalk { Crosswalk }
import ./findings { Finding }
import ./layout { Row }
import ./lettering
import ./losses
import ./outline { Outline }
import ./view { View }

const padding = 14
const indent = 18
const marks_width = 34  // after a name, for the marks that it repeats and is required
const lost_width = 66   // for "not sent" or "partly sent"
const flag_gap = 14

// The horizontal extent of an outline.
pub data Panel { left: Int, width: Int }

pub fn Panel.right(self) -> Int { @left + @width }

pub fn record_width(record: Outline, rows: [Row]) -> Int { width(record, rows, lost_width) }

pub fn form_width(form: Outline, rows: [Row]) -> Int { width(form, rows, 0) }

fn width(outline: Outline, rows: [Row], after_names: Int) -> Int {
  var widest = max(160, lettering.width(outline.title, 14, is_bold: true))
  for row in rows {
    start = outline.fields[row.field].depth * indent
    widest = max(widest, start + name_width(outline, row) + marks_width + after_names)
    if row.is_folded {
      widest = max(widest, start + lettering.width(contents(outline, row), 11))
    }
  }

  widest + 2 * padding
}

fn name_width(outline: Outline, row: Row) -> Int {
  lettering.width(outline.fields[row.field].name, 13, is_bold: outline.is_group(row.field))
}

// The second line of a folded row.
fn contents(outline: Outline, row: Row) -> Text {
  names = outline.leaves(row.field).map(id => copy outline.fields[id].name)
  unicode.truncate(names.join(", "), 36)
}

pub fn record(crosswalk: Crosswalk, rows: [Row], panel: Panel) -> Html {
  var drawn = frame(crosswalk.record, rows, panel)
  for row in rows {
    is_lost = losses.is_lost(crosswalk, row.field)
    drawn.add(field(crosswalk.record, row, panel, is_lost))
    if is_lost {
      drawn.add("""
        <text class="small lost right" x="{panel.right() - 8}" y="{row.middle() + 4}">not sent</text>
        {cross(panel.right() + 10, row.middle())}

        """)
    } else if losses.is_partly_sent(crosswalk, row.field) {
      drawn.add("""
        <text class="small partial right" x="{panel.right() - 8}" y="{row.middle() + 4}">partly sent</text>

        """)
    }
  }

  "<g class='record'>\n{drawn}</g>\n"
}

pub fn form(crosswalk: Crosswalk, view: View, rows: [Row], panel: Panel) -> Html {
  var drawn = frame(crosswalk.form, rows, panel)
  for row in rows {
    found = findings.about(crosswalk, row.field, view.flags[row.field])
    drawn.add(flags(found, row, panel))
    drawn.add(field(crosswalk.form, row, panel, is_lost: false))
  }

  "<g class='form'>\n{drawn}</g>\n"
}

fn frame(outline: Outline, rows: [Row], panel: Panel) -> Html {
  top = rows.first()?.top else 0
  """
    <text class="heading" x="{panel.left}" y="{top - 16}">{outline.title}</text>
    <rect class="panel" x="{panel.left}" y="{top - 6}" width="{panel.width}" height="{layout.panel_bottom(rows) - top + 12}" rx="6"/>

    """
}

fn field(outline: Outline, row: Row, panel: Panel, is_lost: Bool) -> Html {
  shown = outline.fields[row.field]
  x = panel.left + padding + shown.depth * indent
  baseline = row.top + 18
  var drawn: Html = ""
  if row.is_folded {
    drawn.add("""
      <rect class="folded" x="{panel.left + 1}" y="{row.top + 2}" width="{panel.width - 2}" height="{row.height - 4}"/>
      <text class="small" x="{x}" y="{baseline + 16}">{contents(outline, row)}</text>

      """)
  }

  if shown.depth > 0 {
    guides = List.filled_by(
      shown.depth,
      level => "M{panel.left + padding + level * indent + 4} {row.top}v{row.height}",
    )
    drawn.add("<path class='guide' d='{guides.join("")}'/>\n")
  }

  style = if outline.is_group(row.field) { "group" } else if is_lost { "lost" } else { "leaf" }
  star: Html = if shown.is_required { "<tspan class='required'> *</tspan>" } else { "" }
  drawn.add("<text class='name {style}' x='{x}' y='{baseline}'>{shown.name}{star}</text>\n")
  if shown.repeats {
    drawn.add(
      repeats(x + name_width(outline, row) + if shown.is_required { 16 } else { 6 }, baseline - 4)
    )
  }

  drawn
}

// A pile of cards, which marks a field that repeats.
pub fn repeats(x: Int, y: Int) -> Html {
  "<path class='repeats' d='M{x + 4} {y - 4}v-2h9v7h-2M{x + 2} {y - 2}v-2h9v7h-2M{x} {y - 2}h9v7h-9z'/>\n"
}

pub fn cross(x: Int, y: Int) -> Html { "<path class='cross' d='M{x - 3} {y - 3}l6 6m0 -6l-6 6'/>" }

// The room that the flags need to the right of the form.
pub fn flags_width(crosswalk: Crosswalk, view: View) -> Int {
  var widest = 0
  for target, raised in view.flags {
    widest =
      max(widest, findings.about(crosswalk, target, raised).sum(it => flag_width(it) + flag_gap))
  }

  widest
}

fn flag_width(finding: Finding) -> Int { lettering.width(finding.message, 12) + 16 }

fn flags(found: [Finding], row: Row, panel: Panel) -> Html {
  var drawn: Html = "", x = panel.right() + flag_gap
  y = row.middle()
  for finding in found {
    drawn.add("""
      <g class="{finding.kind.name}">
      <rect class="tint" x="{panel.left + 1}" y="{row.top + 1}" width="{panel.width - 2}" height="{row.height - 2}"/>
      <path class="flag" d="M{x - 9} {y}l9 -11h{flag_width(finding)}v22h{-flag_width(finding)}z"/>
      <text class="message" x="{x + 6}" y="{y + 4}">{finding.message}</text>
      </g>

      """)
    x += flag_width(finding) + flag_gap
  }

  drawn
}
