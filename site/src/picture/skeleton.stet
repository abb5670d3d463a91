// How the limbs of each form of oak fork. Everything here is measured from the root, in radii.
import shading { Vec2, random, vec2 }
import ../life/oak { bough_count, bough_offset, form_count }

pub data Joint { at: Vec2, radius: F32 }

// A growing oak gains its branches in order of `rank`, so each has something to start from.
pub data Branch { number: Int, rank: Int, start: Joint, elbow: Joint, tip: Joint }

pub const fork = Joint { at: vec2(0, -0.54), radius: 0.1 }

// Each form's branches are listed from the edge of the crown to its middle.
pub const forms: List<List<Branch>> = List.filled_by(form_count, form => branches(form))

// Each branch starts at the closest joint that's on its way to the trunk, and bends in the middle.
fn branches(form: Int) -> List<Branch> {
  numbers = List.filled_by(bough_count, number => number)
  var joints = List.filled(1, fork), found = List<Branch>()
  for rank, number in numbers.sorted_by(number => (bough_offset(form, number) - fork.at).length()) {
    end = bough_offset(form, number)
    parent = joints.min_by(joint => (end - joint.at).length() + (joint.at - fork.at).length() * 0.6)
      else fork
    bend = (end - parent.at).perpendicular() * (random(form * 100 + rank) - 0.5) * 0.4
    start = Joint { at: parent.at, radius: parent.radius * 0.88 }
    elbow = Joint { at: parent.at.mix(end, 0.5) + bend, radius: parent.radius * 0.66 }
    tip = Joint { at: end, radius: parent.radius * 0.48 }
    found.push(Branch { number, rank, start, elbow, tip })
    joints.extend([elbow, tip])
  }

  found.sorted_by(branch => -branch.number)
}
