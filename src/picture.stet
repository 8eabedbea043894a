// Draws contoured nets as a standalone SVG picture.
import markup
import ./caption
import ./contours { Contours }
import ./dataset { Dataset }
import ./interval { Interval, levels_drawn, uniform_level }
import ./orientation { Point, Reading, to_point }
import ./outline { Line, Loop }

// `dotted` has the readings that get a dot.
pub data Net { dataset: Dataset, found: Contours, dotted: List<Reading> }

// Each net has a panel, and the key is to the right of them. Sizes are in pixels.
const panel_width = 480
const height = 610
const radius = 200
const center_y = 250

const caption_top = 468
const caption_width = 2 * radius
const caption_line_height = 19
const name_size = 14

const key_rows = 21
const key_row_height = 20
const key_column_width = 130

// Four places of a pixel keep all six places of a point on the net.
type Pixels = Decimal(4)

data Panel { center_x: Int }

fn Panel.place(self, point: Point) -> (Pixels, Pixels) {
  (
    Pixels.units(@center_x * 10_000 + point.0.units * radius / 100),
    Pixels.units(center_y * 10_000 - point.1.units * radius / 100),
  )
}

fn Panel.pair(self, point: Point) -> Text {
  (x, y) = @place(point)
  "{x} {y}"
}

// Returns the result that has the most levels, which include those of the others.
pub fn highest(nets: [Net]) -> read Contours {
  claim every net in nets { net.found.levels.size <= result.levels.size }

  (nets.max_by(net => net.found.levels.size) else panic("a picture has a net")).found
}

// Draws them from left to right. They share one key, so equal sigmas have equal shades.
pub fn draw(nets: [Net], interval: Interval) -> Text {
  bands = levels_drawn(highest(nets), interval).map(level => level.sigmas)
  var panels = List<Html>()
  for i, net in nets {
    panel = Panel { center_x: i * panel_width + panel_width / 2 }
    panels.push(panel.draw(net, interval, bands.size))
  }

  key_left = nets.size * panel_width
  width = key_left + (bands.size + 1).ceil_div(key_rows) * key_column_width
  whole: Html = """
    <svg xmlns="http://www.w3.org/2000/svg" width="{width}" height="{height}"
      viewBox="0 0 {width} {height}" font-family="sans-serif" font-size="13">
    <rect width="{width}" height="{height}" fill="#ffffff"/>
    {panels}
    {key(key_left, bands, interval)}
    </svg>
    """
  whole.xml()
}

// Each band is painted over the whole of the ones below it.
fn Panel.draw(self, net: Net, interval: Interval, band_count: Int) -> Html {
  var shades = List<Html>(), lines = List<Html>()
  for band, traced in outline.outlines(net.found, interval) {
    shades.push("<path fill=\"{shade(band, band_count)}\" d=\"{@path_around(traced.loops)}\"/>")
    if traced.lines.is_empty() { continue }
    path = @path_along(traced.lines)
    if traced.level.sigmas == uniform_level {
      lines.push("<path stroke-dasharray=\"5 4\" d=\"{path}\"/>")
    } else {
      lines.push("<path d=\"{path}\"/>")
    }
  }

  """
    <g class="net">
    {shades}
    <g fill="none" stroke="#000000" stroke-width="0.8" stroke-linecap="round" stroke-linejoin="round">
    {lines}
    </g>
    {@frame()}
    {@dots(net)}
    {@caption(net, interval)}
    </g>
    """
}

fn Panel.path_around(self, loops: [Loop]) -> Text {
  var path = ""
  for steps in loops {
    path.add("M{@pair(steps[steps.size - 1].to)}")
    for step in steps {
      // No step is over a quarter of the rim, so it's always the shorter arc.
      path.add(if step.is_along_rim { "A{radius} {radius} 0 0 1 " } else { "L" })
      path.add(@pair(step.to))
    }

    path.add("Z")
  }

  path
}

fn Panel.path_along(self, lines: [Line]) -> Text {
  lines.map(line => "M{line.map(point => @pair(point)).join("L")}").join("")
}

// The rim, the north mark and the cross at the center.
fn Panel.frame(self) -> Html {
  (x, y, top) = (@center_x, center_y, center_y - radius)
  """
    <g fill="none" stroke="#000000" stroke-width="1.2">
    <circle cx="{x}" cy="{y}" r="{radius}"/>
    <line x1="{x}" y1="{top - 10}" x2="{x}" y2="{top}"/>
    <line x1="{x - 6}" y1="{y}" x2="{x + 6}" y2="{y}"/>
    <line x1="{x}" y1="{y - 6}" x2="{x}" y2="{y + 6}"/>
    </g>
    <text x="{x}" y="{top - 16}" text-anchor="middle" font-size="16">N</text>
    """
}

// A dot is black with a white edge, so it shows on any shade. They're smaller when there are many.
fn Panel.dots(self, net: Net) -> Html {
  if net.dotted.is_empty() { return "" }
  size = (60.0 / F64(net.dotted.size).sqrt()).clamp(0.6, 2.6)
  dot_radius = size.to_fixed(1)
  var dots: Html = ""
  for reading in net.dotted {
    (x, y) = @place(to_point(reading.axis(net.dataset.kind).on_net()))
    dots.add("<circle cx=\"{x}\" cy=\"{y}\" r=\"{dot_radius}\"/>")
  }

  """
    <g fill="#000000" stroke="#ffffff" stroke-width="{(size / 3.0).to_fixed(1)}">{dots}</g>
    """
}

// Some characters are far wider or taller than they can be guessed to be, so the name has a
// viewport of its own, which clips it.
fn Panel.caption(self, net: Net, interval: Interval) -> Html {
  name = caption.fitted(net.dataset.name, 100 * caption_width / name_size)
  (left, name_height) = (@center_x - caption_width / 2, 2 * name_size)
  var details = List<Html>()
  for i, line in caption.details(net.dataset, net.found, interval) {
    y = caption_top + name_height + 14 + i * caption_line_height
    details.push("<text x=\"{@center_x}\" y=\"{y}\">{line}</text>")
  }

  """
    <g text-anchor="middle">
    <svg x="{left}" y="{caption_top}" width="{caption_width}" height="{name_height}"
      viewBox="{left} {caption_top} {caption_width} {name_height}" overflow="hidden">
    <text x="{@center_x}" y="{caption_top + 21}" font-size="{name_size}">{name}</text>
    </svg>
    {details}
    </g>
    """
}

// From black at 0 to white at 255. The darkest still shows a black line.
const lightest = 230
const darkest = 90

fn gray(band: Int, band_count: Int) -> Int {
  require 0 <= band < band_count

  lightest - (lightest - darkest) * band / max(band_count - 1, 1)
}

// A net has at most 40 multiples of its interval, and level 3.
pub proof fn each_band_is_darker(band: Int, band_count: Int) {
  require 0 <= band < band_count <= 41

  claim 0 < gray(band, band_count) < if band == 0 { 255 } else { gray(band - 1, band_count) }
}

fn shade(band: Int, band_count: Int) -> Text { "#{gray(band, band_count).hex(2).repeat(3)}" }

// `bands` has the level, in sigmas, at which each one starts.
fn key(left: Int, bands: [Int], interval: Interval) -> Html {
  var rows: List<Html> = [key_row(left, 0, "#ffffff", "under {min(interval, uniform_level)}")]
  for band, sigmas in bands {
    label = if bands.get(band + 1) is some(next) {
      "{sigmas} to {next}"
    } else {
      "{sigmas} or more"
    }

    rows.push(key_row(left, band + 1, shade(band, bands.size), label))
  }

  """
    <g class="key" font-size="12">
    <text x="{left}" y="34" font-size="13">Sigmas (σ)</text>
    {rows}
    </g>
    """
}

fn key_row(left: Int, position: Int, fill: Str, label: Str) -> Html {
  x = left + position / key_rows * key_column_width
  y = center_y - radius + position % key_rows * key_row_height
  """
    <rect x="{x}" y="{y}" width="18" height="{key_row_height}" fill="{fill}" stroke="#000000" stroke-width="0.5"/>
    <text x="{x + 24}" y="{y + 14}">{label}</text>
    """
}
