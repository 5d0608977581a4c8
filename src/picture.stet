// Puts one store's SVG together.
import markup
import ./crosswalk { Crosswalk }
import ./findings
import ./gap { Gap }
import ./layout
import ./lettering
import ./panels { Panel }
import ./view { View }

const style: Html = embed "style.html"

// The colors of a pick's box, a merge's box and "partly sent", which only a pick can cause.
const pick_and_merge_style: Html = embed "pick_and_merge_style.html"

const margin = 32
const header_height = 124
const key_height = 72

pub fn svg(crosswalk: Crosswalk, view: View) -> Text {
  placed = layout.of(crosswalk, view)
  record = Panel { left: margin, width: panels.record_width(crosswalk.record, placed.record_rows) }
  middle = Gap(crosswalk, placed, record.right())
  form = Panel { left: middle.right, width: panels.form_width(crosswalk.form, placed.form_rows) }

  title = title_line(crosswalk)
  right = max(
    form.right() + panels.flags_width(crosswalk, view),
    margin + max(lettering.width(title, 22, is_bold: true), gap.key_width()),
  )
  width = right + margin
  height = header_height + placed.height + key_height
  page: Html = """
    <svg xmlns="http://www.w3.org/2000/svg" width="{width}" height="{height}" viewBox="0 0 {width} {height}">
    <title>{title}</title>
    {style_sheets(crosswalk)}
    <rect class="page" width="{width}" height="{height}"/>
    <text class="title" x="{margin}" y="46">{title}</text>
    <text class="quiet" x="{margin}" y="68">{findings.summary(crosswalk, view)}</text>
    <g transform="translate(0 {header_height})">
    {panels.record(crosswalk, placed.record_rows, record)}
    {panels.form(crosswalk, view, placed.form_rows, form)}
    {middle.draw(crosswalk, placed)}
    </g>
    {gap.key(margin, height - margin)}
    </svg>

    """
  page.xml()
}

// A picture carries the colors of picks and merges only if it has a box of either kind.
fn style_sheets(crosswalk: Crosswalk) -> Html {
  has_pick_or_merge = crosswalk.mappings.any(mapping => mapping.action is :pick | :apply(:merge))
  if has_pick_or_merge { "{style}{pick_and_merge_style}" } else { style }
}

// After a name in Hebrew or Arabic, a viewer would swap the two names but not turn the arrow. A
// left-to-right mark prevents that.
fn title_line(crosswalk: Crosswalk) -> Text {
  mark = if crosswalk.record.title.is_ascii() { "" } else { "\u{200e}" }
  "{crosswalk.record.title}{mark} → {crosswalk.form.title}"
}
