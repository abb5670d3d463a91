// What Touch finds around each mound, compared with what the picture paints there.
import shading { Vec2, direction }
import ../life/meadow { center_of, distance }
import ../life/oak { Oak }
import ../life/trials { run_for }
import ../life/world { World }
import ../picture/birds { Bird }
import ../picture/figure { Figure }
import ../picture/trees
import ../picture/weather { Weather }
import ./picking { Thing }

// Near an outline, or while the leaves come and go, it may count either way.
type Cover = clear | doubtful | hidden

// A wide pixel blurs a figure, so that it reaches half a pixel beyond its outline.
fn cover_by(figure: Figure, at: Vec2, weather: Weather) -> Cover {
  if (figure.color_at(at, 0.01, weather)?.a else 0) > 0.9 { return :hidden }
  if figure.color_at(at, 0.6, weather) is none { :clear } else { :doubtful }
}

fn covers_by_oak(oak: Oak, at: Vec2, weather: Weather) -> List<Cover> {
  var figures = List<Figure>()
  trees.add_oak(edit figures, oak, weather, :solid)
  figures.filter(figure => figure.opacity > 0).map(figure => match figure.shape {
    :limb(limb) if oak.root.y - limb.from.y < oak.radius() * 0.2 => cover_by(figure, at, weather)
    :foliage(clump) if clump.fullness > 0.2 and distance(clump.center, at) < clump.radius => {
      is_thick = clump.fullness > 0.3 and distance(clump.center, at) < clump.radius * 0.8
      if is_thick { Cover.hidden } else { :doubtful }
    }
    else => :clear
  })
}

fn cover_at(at: Vec2, world: World) -> Cover {
  weather = Weather(world.time(), world.date().phase)
  by_jays = world.flock.jays.map(jay => {
    bird = Bird.of(jay, world.hoard.is_carrying(jay.id), weather.time)
    cover_by(Figure { depth: 0, shape: :bird(bird) }, at, weather)
  })

  near = world.wood.oaks.filter(oak => distance(oak.crown(), at) < oak.radius() * 2 + 2)
  covers = by_jays + near.flat_map(oak => covers_by_oak(oak, at, weather))
  covers.max_by(cover => Int(cover)) else :clear
}

fn by_the_wide_targets(at: Vec2, world: World) -> Thing {
  match (world.flock.jay_near(at), world.wood.oak_under(at), picking.mound_near(at, world)) {
    (some(jay), _, _) => :jay(jay)
    (_, some(oak), _) => :oak(oak)
    (_, _, some(spot)) => :mound(spot)
    else => :grass
  }
}

test "a mound that shows comes first within 1.5 paces, and otherwise a jay or an oak does" {
  set_time_limit(8m)
  var world = World(each(1, 2)), won = 0, lost = 0
  for _ in 0..70 {
    run_for(edit world, 11.1s)
    mounds = world.hoard.acorns.hiding_places()
    for index, mound in mounds {
      for away in [F32(0), 0.8, 1.45, 1.55, 2.5] {
        at = center_of(mound) + direction(F32(index) + away) * away
        nearest = mounds.min_by(spot => distance(center_of(spot), at)) else mound
        (found, usual) = (picking.thing_at(at, world), by_the_wide_targets(at, world))
        if distance(center_of(nearest), at) > 1.5 {
          expect found == usual
          continue
        }

        match cover_at(at, world) {
          :clear => expect found == :mound(nearest)
          :hidden => expect found == usual
          :doubtful => expect found == usual or found == :mound(nearest)
        }

        if found != usual { won += 1 }
        if found is not :mound(_) { lost += 1 }
      }
    }
  }

  expect won > 500 and lost > 500
}
