// Reads back what an SVG picture shows. Places are measured from each net's own rim, east and
// north.
import ./plane { Spot }

pub const white = 255

// `key` has the label and the gray of each of its rows.
pub data Picture { nets: List<Net>, key: List<(Text, Int)> }

pub data Net {
  rim: Rim,
  fills: List<Fill>,
  strokes: List<Stroke>,
  dots: List<Spot>,
  texts: List<Label>,
}

pub data Rim { x: F64, y: F64, radius: F64 }
pub data Fill { gray: Int, polygons: List<List<Spot>> }
pub data Stroke { is_dashed: Bool, lines: List<List<Spot>> }
pub data Label { at: Spot, words: Text }

pub fn Picture.new(svg: Str) -> Picture {
  [drawn, key] = svg.split_text(`<g class="key"`).list() else panic("there's one key")
  (swatches, labels) = (elements(key, "rect"), elements(key, "text")[1..])
  Picture {
    nets: drawn.split_text(`<g class="net">`).list()[1..].map(net => read_net(net)),
    key: List.filled_by(swatches.size, i => (labels[i].text, swatches[i].gray())),
  }
}

// Later fills are painted over earlier ones.
pub fn Net.gray_at(self, spot: Spot) -> Int {
  top = @fills.last_where(fill => fill.polygons.sum(it => plane.clockwise_turns(it, spot)) != 0)
  top?.gray else white
}

// Its lines are as they're written in the file, with any escapes. The first text is the north mark.
pub fn Net.caption(self) -> List<Text> { @texts[1..].map(label => label.words) }

data Element { attributes: Text, text: Text }

fn elements(svg: Str, tag: Str) -> List<Element> {
  svg.split('<').filter(piece => piece.starts_with("{tag} ")).map(piece => {
    (attributes, text) = piece.cut('>')
    Element { attributes, text: text else "" }
  })
}

fn Element.get(self, name: Str) -> Str? { (try @attributes.cut_text(" {name}=\"").1).cut('"').0 }

fn Element.number(self, name: Str) -> F64 { @get(name)?.to_float() else panic("it has a {name}") }

fn Element.gray(self) -> Int {
  fill = @get("fill") else panic("it's filled")
  if fill != "#{fill[1..3].repeat(3)}" { panic("it's gray") }
  Int(fill[1..3].parse_digits(16) else panic("it's in hex"))
}

fn read_net(svg: Str) -> Net {
  circle = elements(svg, "circle")[0]
  rim = Rim { x: circle.number("cx"), y: circle.number("cy"), radius: circle.number("r") }
  paths = elements(svg, "path")
  Net {
    rim,
    fills: paths
      .filter(path => path.get("fill") is not none)
      .map(path => Fill { gray: path.gray(), polygons: rim.lines_of(path) }),
    strokes: paths.filter(path => path.get("fill") is none).map(path => Stroke {
      is_dashed: path.get("stroke-dasharray") is not none,
      lines: rim.lines_of(path),
    }),
    dots: elements(svg, "circle")[1..].map(dot => rim.spot(dot.number("cx"), dot.number("cy"))),
    texts: elements(svg, "text")
      .map(text => Label { at: rim.spot(text.number("x"), text.number("y")), words: text.text }),
  }
}

fn six_places(exact: F64) -> F64 { (exact * 1e6).round() / 1e6 }

fn Rim.spot(self, x: F64, y: F64) -> Spot {
  (six_places((x - @x) / @radius), six_places((@y - y) / @radius))
}

fn Rim.lines_of(self, path: Element) -> List<List<Spot>> {
  commands = (path.get("d") else "").replace("Z", "").replace("A", "L")
  commands.split('M').list()[1..].map(part => {
    var line = List<Spot>()
    for command in part.split('L') {
      numbers = command.words().map(word => word.to_float() else panic("it's a number"))
      to = @spot(numbers[numbers.size - 2], numbers[numbers.size - 1])
      if numbers.size > 2 {
        // It has to be the shorter arc of the rim's own radius, clockwise.
        expect numbers[..5] == [@radius, @radius, 0.0, 0.0, 1.0]
        line.extend(arc_between(line[line.size - 1], to))
      }

      line.push(to)
    }

    line
  })
}

fn arc_between(from: Spot, to: Spot) -> List<Spot> {
  turn = (from.1 * to.0 - from.0 * to.1).atan2(from.0 * to.0 + from.1 * to.1)
  expect turn >= 0.0
  List.filled_by(32, i => {
    trend = from.0.atan2(from.1) + turn * F64(i) / 32.0
    (trend.sin(), trend.cos())
  })
}
