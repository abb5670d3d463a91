// Where the names go of the jays that carry or remember a followed acorn, in the page's pixels.
import shading { Vec2, vec2 }
import ../life/trail { Trail }
import ../life/world { World }
import ../rules/acorns { JayId }
import ./camera { Camera }

// The room that the longest name takes in trail_panel.css.
const tag_size = vec2(60, 17)

// A name goes under its jay's feet, clear of any bubble. This is in paces.
const to_feet = vec2(0, 2.2)

// `at` is the middle of the name's top edge.
pub data Tag { key jay: JayId, at: Vec2 }

// Jays crowd together, so a name that would hide another goes below it.
pub fn place(trail: Trail, world: World, camera: Camera) -> List<Tag> {
  leads = trail.leads(world)
  named = world.flock.jays.filter(jay => {
    world.hoard.acorns.held.get(:carried(jay.id)) == trail.acorn
      or leads.any(lead => lead.jay == jay.id)
  })

  var tags = List<Tag>()
  for jay in named.sorted_by(jay => jay.body().y) {
    var at = camera.to_window(jay.body() + to_feet)
    for other in tags.sorted_by(tag => tag.at.y) {
      gap = (other.at - at).abs()
      if gap.x < tag_size.x and gap.y < tag_size.y { at.y = other.at.y + tag_size.y }
    }

    tags.push(Tag { jay: jay.id, at })
  }

  tags.sorted_by(tag => tag.jay)
}
