// The tool that the viewer has chosen, and its hint.

pub table Tool | hint: Str {
  touch        | "Shake an oak for its acorns, or pick a jay to read its mind."
  hedge        | "Drag to grow a hedge. No jay can see through it."
  shears       | "Drag over a hedge to cut it down."
}

pub var tool = Tool.touch
var is_used = false
pub live hint: Text? = if @is_used { none } else { @tool.hint }

pub fn choose(chosen: Tool) { (@tool, @is_used) = (chosen, false) }

// Call this when the viewer has done what a tool is for, whether by the pointer, a key or a button.
pub fn note_use(used: Tool) {
  if used == @tool { @is_used = true }
}
