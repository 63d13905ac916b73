// A path leads to an area. It's the names of the areas on the way there, from the outermost drawing
// in, joined by dots: "main.chart" is the area `chart` of the drawing inside `main`.
//
// A nested drawing goes by the path of the area that holds it. The outermost drawing has no path,
// so where a `Str?` stands for a drawing, that one is none.
import ./names { is_identifier }
import ./words { quoted }

pub data NoDrawing { path: Text }

NoDrawing is Shown {
  fn text(self) -> Text { "there's no drawing inside {quoted(@path)}" }
}

// Whether a heading can hold this. It may still lead to no area.
pub fn is_path(text: Str) -> Bool { text.split('.').all(is_identifier) }

// Returns the drawing that a path's area is in, and the area's name.
pub fn split_path(path: Str) -> (Str?, Str) {
  claim result.0 == parent_of(path)

  (before, after) = path.cut_last('.')
  if after is some(name) { (before, name) } else { (none, path) }
}

// Returns the path of one of a nested drawing's areas.
pub fn path_in(drawing: Str, name: Str) -> Text { "{drawing}.{name}" }

// Returns how many areas a path goes through before it reaches its own.
pub fn depth(path: Str) -> Int { path.bytes.count(byte => byte == '.') }

// Returns the name of the drawing's area that a path leads to or through, if there is one.
pub fn area_on_the_way(path: Str, drawing: Str?) -> Str? {
  from path

  rest = if drawing is some(own) { try path.strip_prefix(own)?.strip_prefix(".") } else { path }
  rest.cut('.').0
}

// What the claims mean by the drawing that a path's area is in.
pub spec fn parent_of(path: Str) -> Str? {
  if path.has('.') { path.cut_last('.').0 } else { none }
}
