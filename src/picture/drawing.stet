// The colors and small shapes that the views share.
import markup

pub const paper = "#f3ecdd"
pub const off_white = "#fffdf7"
pub const ink = "#3a3128"
pub const faint_ink = "#7d7161"
pub const wood = "#c79a66"
pub const pale_wood = "#ead9bd"
pub const dark_wood = "#7a5230"
pub const warp = "#2b4c8c"
pub const pale_warp = "#bcc8de"
pub const weft = "#f0bd55"
pub const shoe_leather = "#4b3a33"
pub const warning = "#e5202e"
pub const wrapped = "#0b8a4a"

// A part of the picture, drawn from its own top left corner.
pub data Panel { title: Text, width: Int, height: Int, content: Html }

pub type Anchor = start | middle | end

pub fn label(x: Int, y: Int, words: Str, anchor: Anchor = :start) -> Html {
  "<text x='{x}' y='{y}' text-anchor='{anchor.name}' fill='{faint_ink}'>{words}</text>"
}

pub fn bar(x: Int, y: Int, width: Int, height: Int, color: Str) -> Html {
  "<rect x='{x}' y='{y}' width='{width}' height='{height}' rx='4' fill='{color}'/>"
}

pub fn stroke(path: Str, color: Str, width: F64) -> Html {
  "<path d='{path}' fill='none' stroke='{color}' stroke-width='{width}'/>"
}

const frame_colors: List<Text> = [
  "#168a86", "#d9712b", "#8a55b5", "#5d9732", "#c94f8d", "#3583d1", "#9a8212", "#66707d",
]

pub fn frame_color(frame: Size) -> Text { frame_colors[frame % frame_colors.size] }

pub fn dot(x: Int, y: Int, radius: Int, color: Str) -> Html {
  "<circle cx='{x}' cy='{y}' r='{radius}' fill='{color}'/>"
}

pub fn frame_badge(x: Int, y: Int, frame: Size) -> Html {
  """
    {dot(x, y, 8, frame_color(frame))}
    <text x='{x}' y='{y + 4}' text-anchor='middle' font-size='11' fill='white'>{frame + 1}</text>
    """
}
