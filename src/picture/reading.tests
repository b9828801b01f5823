// Reads a finished SVG back, as a viewer would.
import ../instructions
import ../plan { Plan }
import ./timeline { Timeline }

pub fn after(svg: Str, marker: Str) -> Text {
  svg.cut_text(marker).1 else panic("the picture has no {marker}")
}

// Returns the first value that the text gives to this attribute.
pub fn attribute(svg: Str, name: Str) -> Text { after(svg, " {name}='").cut('\'').0 }

pub fn number(text: Str) -> Int { text.to_int() else panic("{text} isn't a whole number") }

// Returns the values that the first animation in the text is between, just before a tick.
pub fn motion_at(svg: Str, clock: Timeline, tick: Int) -> (List<Int>, List<Int>) {
  times = attribute(svg, "keyTimes").split(';').map(time => time.to_float() else panic("bad time"))
  values = attribute(svg, "values").split(';').map(value => value.words().map(number))
  expect times.size == values.size and times.first() == 0.0 and times.last() == 1.0
  expect attribute(svg, "keySplines").split(';').count() == times.size - 1

  now = (F64(tick) - 0.5) / F64(clock.ticks())
  next = times.find_where(time => time > now) else panic("the animation is over")
  (values[next - 1], values[next])
}

// Returns what the first animation in the text shows just before a tick. It has to be still then.
pub fn value_at(svg: Str, clock: Timeline, tick: Int) -> List<Int> {
  (from, to) = motion_at(svg, clock, tick)
  expect from == to
  to
}

// Whether the first group in the text is visible. One that never changes has no animation.
pub fn is_shown(svg: Str, clock: Timeline, tick: Int) -> Bool {
  group = svg.cut_text("</g>").0
  if not group.contains("<animate") { return attribute(group, "opacity") == "1" }
  value_at(group, clock, tick) == [1]
}

// Returns the text of each element with this name, from the name up to the first closing tag.
pub fn elements(svg: Str, name: Str) -> List<Text> {
  svg.split_text("<{name}").list()[1..].map(rest => copy rest.cut_text("</{name}>").0)
}

// Returns the coordinates of a polyline's points just before a tick.
pub fn points_at(line: Str, clock: Timeline, tick: Int) -> List<Int> {
  if line.contains("<animate") { return value_at(line, clock, tick) }
  attribute(line, "points").words().map(number)
}

// For each row, whether the printed instructions have her throw the shuttle from the left.
pub fn told_from_left(plan: Plan) -> List<Bool> {
  is_first_from_left = instructions.write(plan, []).contains("Start the shuttle from the left.")
  List.filled_by(plan.grid.height(), row => is_first_from_left == (row % 2 == 0))
}

// For each row, the edge that the printed instructions have her wrap first.
pub fn told_to_wrap(plan: Plan) -> List<Text?> {
  sequence = after(instructions.write(plan, []), "Pedal sequence")
  sequence.lines().filter(line => line.starts_with("  row")).map(line => {
    line.cut_text("first wrap the ").1.map(words => copy words.cut(' ').0)
  })
}

// Returns the animations of the groups around a marker, which move it or fade it.
pub fn animations_of(svg: Str, marker: Str) -> List<Text> {
  expect svg.count(marker) == 1
  var groups = List<Text>()
  for piece in svg.cut_text(marker).0.split_text("<g ").list()[1..] {
    inside = after(piece, ">")
    groups.push(if inside.starts_with("<animate") { inside.cut('>').0 } else { "" })
    groups.truncate(groups.size - piece.count("</g>"))
  }

  groups.filter(animation => animation != "")
}
