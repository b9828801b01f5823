// When things happen in the animation, and the SVG elements that make them happen.
//
// Every moving part follows a track that lasts for the whole weaving, so none can drift from the
// others. Its plain attributes hold the track's last value, so a viewer that can't animate shows
// the finished cloth.
import markup

pub const ticks_per_row = 100

// The finished cloth stays in view for this long before the weaving starts again.
const resting_ticks = 200

// The stages of weaving one row, in ticks.
pub table Phase | start: Int | end: Int {
  step          | 0          | 12
  press         | 12         | 28
  throw         | 30         | 66
  beat          | 68         | 82
  release       | 84         | 100
}

pub data Timeline { rows: Size, pace: Duration }

pub fn Timeline.ticks(self) -> Int { @rows * ticks_per_row + resting_ticks }

type Key { tick: Int, value: List<Int> }

// How a list of numbers, such as a position, changes. Add the changes in the order that they
// happen.
pub type Track { timeline: Timeline, past: List<Key>, latest: Key }

pub fn Timeline.track(self, first: [Int]) -> Track {
  Track { timeline: self, past: [], latest: Key { tick: 0, value: first } }
}

fn Track.add_key(edit self, tick: Int, value: [Int]) {
  require @latest.tick <= tick < @timeline.ticks()

  @past.push(replace(edit @latest, Key { tick, value }))
}

fn Track.change(edit self, start: Int, end: Int, to: [Int]) {
  if to == @latest.value { return }
  if start != @latest.tick { @add_key(start, @latest.value) }
  @add_key(end, to)
}

// Eases to a new value over one phase of a row.
pub fn Track.move(edit self, row: Int, phase: Phase, to: [Int]) {
  @change(row * ticks_per_row + phase.start, row * ticks_per_row + phase.end, to)
}

// Changes all at once, as a phase of a row ends.
pub fn Track.jump_after(edit self, row: Int, phase: Phase, to: [Int]) {
  tick = row * ticks_per_row + phase.end
  @change(tick, tick, to)
}

// Returns a track that's at `up` while the pedals are down in the chosen rows, and else at `down`.
pub fn Timeline.while_pressed(self, down: [Int], up: [Int], is_chosen: fn(Size) -> Bool) -> Track {
  var track = @track(down)
  for row in 0..@rows {
    if not is_chosen(row) { continue }
    track.move(row, :press, up)
    track.move(row, :release, down)
  }

  track
}

fn Key.text(self) -> Text { @value.map(number => "{number}").join(" ") }

pub fn Track.last(self) -> Text { @latest.text() }

// Html won't take data in `values`. This opt-out is safe, since only numbers and literals go in.
fn Track.element(self, opening: Str) -> Html {
  if @past.is_empty() { return "" }
  ticks = @timeline.ticks()
  keys = @past + [@latest, Key { ..@latest, tick: ticks }]
  places = "{ticks}".size + 1
  times = keys.map(key => (F64(key.tick) / F64(ticks)).to_fixed(places)).join(";")
  values = keys.map(key => key.text()).join(";")
  splines = keys[1..].map(_ => ".4 0 .6 1").join(";")
  seconds = @timeline.pace.float_seconds() * F64(ticks / ticks_per_row)
  markup.any_html(
    "<{opening} dur='{seconds.to_fixed(3)}s' repeatCount='indefinite' calcMode='spline'"
      + " keyTimes='{times}' values='{values}' keySplines='{splines}'/>"
  )
}

// Goes inside the element whose attribute follows this track.
pub fn Track.animate(self, attribute: Literal) -> Html {
  @element("animate attributeName='{attribute}'")
}

pub type Transform = translate | rotate

pub fn Track.transform(self, kind: Transform, content: Html) -> Html {
  animation = @element("animateTransform attributeName='transform' type='{kind.name}'")
  "<g transform='{kind.name}({@last()})'>{animation}{content}</g>\n"
}

// The track's values are 0 for hidden and 1 for shown.
pub fn Track.fade(self, content: Html) -> Html {
  "<g opacity='{@last()}'>{@animate("opacity")}{content}</g>\n"
}

// The track's values are the points of a line.
pub fn Track.line(self, color: Str, width: F64) -> Html {
  """
    <polyline points='{@last()}' fill='none' stroke='{color}' stroke-width='{width}'>
    {@animate("points")}</polyline>
    """
}
