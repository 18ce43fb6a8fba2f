// Reads a timeline back from its SVG, as a person would see it. It uses none of the drawing code,
// so what a position means comes only from the picture's own labels.
pub module

import html
import time
import units
import ./strict_svg

// An element, with the text inside it. `left` and `top` are where its origin is on the page.
pub data Element { tag: html.Tag, left: F64, top: F64, text: Text = "", panel: Int? }

pub fn Element.class(self) -> Str { @tag.get("class") else "" }

// A missing attribute counts as 0, as it does in SVG.
pub fn Element.number(self, attribute: Str) -> F64 { number(@tag.get(attribute) else "0") }

pub fn Element.x(self, attribute: Str = "x") -> F64 { @left + @number(attribute) }
pub fn Element.y(self, attribute: Str = "y") -> F64 { @top + @number(attribute) }

// The elements are in the order in which they're painted.
pub data Picture { header: List<Element>, panels: List<Panel> }
pub data Panel { elements: List<Element> }

// Fails unless a browser would draw it. The HTML tokens alone would forgive much that XML doesn't.
pub fn parse(svg: Str) -> Picture {
  strict_svg.check(svg)
  var elements = List<Element>(), open = List<Int>(), panel_count = 0
  for token in html.tokens(svg) {
    match token {
      :start(tag) => {
        (right, down) = translation(tag)
        var element = Element { tag, left: right, top: down, panel: none }
        if open.last() is some(parent) {
          element.left += elements[parent].left
          element.top += elements[parent].top
          element.panel = elements[parent].panel
        }

        if element.class() == "panel" {
          element.panel = panel_count
          panel_count += 1
        }

        if not tag.is_self_closing { open.push(elements.size) }
        elements.push(element)
      }
      :end(_) => { _ = open.pop() }
      :text(text) => for at in open { elements[at].text.add(text) }
      :comment(_) => {}
    }
  }

  Picture {
    header: elements.filter(element => element.panel is none),
    panels: List.filled_by(panel_count, at => Panel {
      elements: elements.filter(element => element.panel == at),
    }),
  }
}

fn number(text: Str) -> F64 { text.to_float() else panic("it isn't a number") }

fn pair(text: Str, separator: Str) -> (F64, F64) {
  (first, some(second)) = text.cut_text(separator) else panic("it isn't a pair")
  (number(first), number(second))
}

fn translation(tag: html.Tag) -> (F64, F64) {
  transform = tag.get("transform") else return (0.0, 0.0)
  pair(transform.trim_prefix("translate(").trim_suffix(")"), " ")
}

pub fn named(elements: [Element], name: Str) -> List<Element> {
  elements.filter(element => element.tag.name == name)
}

pub fn Panel.of_class(self, class: Str) -> List<Element> {
  @elements.filter(element => element.class() == class)
}

pub fn Panel.plot(self) -> Element { @of_class("plot")[0] }

// Returns the policy's name, and what's said of it.
pub fn Panel.heading(self) -> List<Text> { named(@elements, "tspan").map(part => part.text) }

// A band's exact times, from the title that a browser shows for it.
pub data Band { label: Text, start: Int, end: Int, rect: Element }

pub fn Panel.bands(self) -> List<Band> {
  named(@elements, "rect").filter(rect => rect.class() != "plot").map(rect => {
    (label, some(times)) = rect.text.cut_text(", from ") else panic("the band has no title")
    (start, some(end)) = times.cut_text(" to ") else panic("the band has no end")
    Band { label, start: time_in(start), end: time_in(end), rect }
  })
}

pub fn minutes_in(text: Str) -> Int { units.parse_minutes(text) else panic("it isn't a time") }

// Returns the minutes since 1970 for a date and time, or else the minutes since the start.
pub fn time_in(text: Str) -> Int {
  if not text.has(':') { return minutes_in(text) }

  moment = time.parse("{text.replace(" ", "T")}:00Z") else panic("it isn't a date and time")
  moment.seconds() / 60
}

// Returns the class of the last rectangle to be painted at this x, which is seen at the top.
pub fn Panel.shade_at(self, x: F64) -> Text {
  rects = named(@elements, "rect")
  rect = rects.last_where(rect => rect.x() <= x < rect.x() + rect.number("width"))
    else panic("it's outside the plot")
  rect.class()
}

// Returns the class of the rectangle that's seen in each row of pixels at this x, from the top
// down.
pub fn Panel.shades_down(self, x: F64) -> List<Text> {
  plot = @plot()
  rects = named(@elements, "rect").filter(rect => rect.x() <= x < rect.x() + rect.number("width"))
  height = plot.number("height").to_int() else panic("it's a number")
  List.filled_by(height, row => {
    y = plot.y() + F64(row) + 0.5
    rect = rects.last_where(rect => rect.y() <= y < rect.y() + rect.number("height"))
      else panic("it's outside the plot")
    copy rect.class()
  })
}

// An axis's label: where it is on the page, and the minutes or bytes that it says.
pub data Label { position: F64, value: F64 }

pub fn Panel.time_texts(self) -> List<Element> {
  @elements.filter(element => element.tag.get("text-anchor") == "middle")
}

pub fn Panel.time_labels(self) -> List<Label> {
  @time_texts().map(text => Label { position: text.x(), value: F64(time_in(text.text)) })
}

pub fn Panel.size_labels(self) -> List<Label> {
  @elements
    .filter(element => element.tag.get("text-anchor") == "end")
    .map(text => Label { position: text.y(), value: bytes_in(text.text) })
}

const size_units: List<Text> = ["B", "KiB", "MiB", "GiB", "TiB", "PiB", "EiB"]

fn bytes_in(text: Str) -> F64 {
  (count, some(unit)) = text.cut(' ') else panic("the size has no unit")
  power = size_units.find_where(name => name == unit) else panic("there's no such unit")
  number(count) * F64(1 << (10 * power))
}

// Returns where a value is on the page, going by the axis's first and last labels.
pub fn position_of(value: F64, labels: [Label]) -> F64 {
  [first, .., last] = labels else panic("an axis needs two labels")
  share = (value - first.value) / (last.value - first.value)
  first.position + share * (last.position - first.position)
}

// Returns the points of a curve on the page.
pub fn Element.points(self) -> List<(F64, F64)> {
  points = @tag.get("points") else panic("it isn't a curve")
  points.words().map(point => {
    (x, y) = pair(point, ",")
    (@left + x, @top + y)
  })
}

// Returns the x on the page that a reset's marker points at.
pub fn Element.tip(self) -> F64 {
  path = @tag.get("d") else panic("it isn't a path")
  @left + number(path.trim_prefix("M").cut(' ').0)
}

// Returns each entry of the key, as its swatch and then its label.
pub fn Picture.key(self) -> List<(Element, Element)> {
  swatches =
    @header.filter(element => element.tag.name is "rect" | "line" and element.class() != "page")
  swatches.map(swatch => {
    label = named(@header, "text")
        .first_where(text => text.left == swatch.left and text.top == swatch.top)
      else panic("the swatch has no label")
    (swatch, label)
  })
}

// Returns true if the style sheet has a browser look under this element for what's pointed at.
pub fn Picture.lets_pointer_through(self, element: Element) -> Bool {
  rules = named(@header, "style")[0].text.lines()
  rules.filter(rule => rule.contains("pointer-events: none")).any(rule => {
    rule.cut('{').0.split(',').any(selector => {
      selector.trim() == element.tag.name or selector.trim() == ".{element.class()}"
    })
  })
}

// Returns what the style sheet sets a class's property to, in a rule for that class alone.
pub fn Picture.style(self, class: Str, property: Str) -> Text? {
  (_, rule) = named(@header, "style")[0].text.cut_text("\n  .{class} \{")
  (_, value) = (try rule).cut('}').0.cut_text(" {property}: ")
  (try value).cut(';').0.trim()
}
