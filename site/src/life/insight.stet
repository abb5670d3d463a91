// A jay's beliefs, set beside the truth. This is only for the viewer, and no jay goes by it.
import shading { Vec2 }
import ../rules/acorns { JayId, Place }
import ../rules/mind { Belief }
import ./meadow { center_of }
import ./world { World }

pub type Kind = secret | exposed | spied

// `truth` is where the acorn really is, or none if it's been eaten or has sprouted.
pub data Insight { belief: Belief, kind: Kind, is_right: Bool, truth: Place? }

pub fn insights(world: World, jay: JayId) -> List<Insight> {
  claim result.map(insight => insight.belief) == world.hoard.minds[jay].beliefs
  claim every insight in result {
    is_own = insight.belief.hider == jay
    (insight.kind == :spied) == not is_own
      and (insight.kind == :exposed) == (is_own and insight.belief.spectator is not none)
  }

  // A belief is right only if that very acorn is in that hole, and its truth is wherever it is.
  spec held = world.hoard.acorns.held
  claim every insight in result {
    insight.is_right == (held.get(:buried(insight.belief.spot)) == insight.belief.acorn)
  }

  claim every insight in result {
    every place: Place {
      (insight.truth == place) == (held.get(place) == insight.belief.acorn)
    }
  }

  world.hoard.minds[jay].beliefs.map(belief => Insight {
    belief,
    kind: if belief.hider != jay {
      :spied
    } else if belief.spectator is none {
      :secret
    } else {
      :exposed
    },
    is_right: world.hoard.is_right(belief),
    truth: world.hoard.acorns.place_of(belief.acorn),
  })
}

pub fn Insight.believed_at(self) -> Vec2 { center_of(@belief.spot) }
