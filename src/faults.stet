// What a checker or the whole-page checks found wrong in a piece, and how its place is written.
import json { Json }

// `at` says where in the piece it is. To be traced to an element, it has to be the tag of the
// piece's root, and then a `path_step` for each level down.
pub data Fault is Json { rule: Text, message: Text = "", at: Text = "" }

pub fn path_step(tag: Str, position: Int) -> Text { " > {tag}:nth-child({position})" }
