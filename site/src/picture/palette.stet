// The colors of what's drawn over the meadow for the viewer, where several files use them.
import shading { srgb }

pub const ink = srgb(0x33283a)
pub const paper = srgb(0xfffaee)

// Pink always means a jay's mistake, as it does for the names in trail_panel.css.
pub const pink = srgb(0xff9df0)
