// Reads a finished SVG back, as a viewer would.

pub fn after(svg: Str, marker: Str) -> Text {
  svg.cut_text(marker).1 else panic("the picture has no {marker}")
}

// Returns the first value that the text gives to this attribute.
pub fn attribute(svg: Str, name: Str) -> Text { after(svg, " {name}='").cut('\'').0 }

pub fn number(text: Str) -> Int { text.to_int() else panic("{text} isn't a whole number") }
