// What radar shows of a glacier before any drilling: its depth, its ash and the sled, but no years.
import ./core { Spot, barrel, depth_step }
import ./stripe { Stripe }
import ./summers { Side }

pub data Survey { side: Side, depth: Int, ash_depths: List<Int>, sled: Stripe? }

pub fn Survey.of(side: Side, stripes: [Stripe]) -> Survey {
  Survey {
    side,
    depth: stripes.last()?.bottom() else 0,
    ash_depths: stripes
      .filter(stripe => stripe.ash is not none)
      .map(stripe => stripe.top + stripe.thickness / 2),
    sled: stripes.first_where(stripe => stripe.has_sled),
  }
}

// The deepest that a core can start without striking rock.
pub fn Survey.deepest_top(self) -> Int { max(0, @depth - barrel) / depth_step * depth_step }

// The nearest place to this depth at which a core can start.
pub fn Survey.spot_near(self, top: Int) -> Spot {
  rounded = (top + depth_step / 2) / depth_step * depth_step
  Spot { side: @side, top: rounded.clamp(0, @deepest_top()) }
}

pub fn Survey.spots(self) -> List<Spot> {
  List.filled_by(@deepest_top() / depth_step + 1, i => Spot { side: @side, top: i * depth_step })
}

// Where a core ends just below the sled, if the sled is in this glacier.
pub fn Survey.sled_spot(self) -> Spot? {
  sled = try @sled
  Spot { side: @side, top: max(0, sled.bottom() - barrel).ceil_div(depth_step) * depth_step }
}
