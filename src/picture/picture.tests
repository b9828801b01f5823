import ../floats
import ../plan { Loom }
import ../samples { Sample }

test "every tag is closed in order" (sample: Sample) {
  pattern = sample.grid()
  svg = draw(Plan(pattern, Loom { frames: 6, pedals: 63 }), floats.find(pattern, 2), 1s)
  var open = List<Text>()
  for piece in svg.split('<').list()[1..] {
    tag = piece.cut('>').0
    if tag.strip_prefix("/") is some(name) {
      expect open.pop() == name
    } else if not tag.ends_with("/") {
      open.push(tag.cut(' ').0)
    }
  }

  expect svg.starts_with("<svg ") and open == []
}
