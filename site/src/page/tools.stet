// The tool that the viewer has chosen, and its hint.
import ../picture/trees { Crowns }
import ./session

pub table Tool | crowns: Crowns | hint: Str {
  touch        | :solid         | "Shake an oak, dig up a mound, or pick a jay to read its mind."
  hedge        | :see_through   | "Drag to grow a hedge. No jay can see through it."
  shears       | :see_through   | "Drag over a hedge to cut it down."
  follow       | :see_through   | "Pick an acorn, a mound or an oak to follow its story."
}

// What has happened since a tool was last chosen.
type Progress = unused | used | refused

pub var tool = Tool.touch
var progress = Progress.unused

pub live hint: Text? = match @progress {
  :unused => @tool.hint
  :used => none
  :refused => "There's no room for more hedge. Cut some down first."
}

pub fn choose(chosen: Tool) {
  claim identical(session.world, old session.world)

  (@tool, @progress) = (chosen, :unused)
}

// Call this when the viewer has done what a tool is for, whether by the pointer, a key or a button.
pub fn note_use(used: Tool) {
  if used == @tool and @progress == :unused { @progress = :used }
}

pub fn note_refusal() { @progress = :refused }
