// The marks that go with a balloon, but aren't part of its outline.
import ./geometry { Point, Rect }
import ./house_style { Treatment }
import ./ink { black }
import ./panel { Panel }
import ./tails { Tail, part_way }

const star = "M0,-17 L4,-6 15,-11 8,-1 18,5 6,6 7,18 -1,9 -10,16 -7,4 -18,0 -7,-3 -11,-14 -3,-7 Z"
const music_note = "M2,-20 H5 Q6,-13 12,-10 Q18,-5 13,3 Q14,-7 5,-9 V9 A7,5 -20 1 1 2,5 Z"

pub view Ornaments(treatment: Treatment, body: Rect, panel: Panel) {
  match treatment {
    :cloud => for step in 1..=3 {
      share = F64(step) / 3.0
      center = part_way(Point { x: 0, y: body.bottom }, Tail.bubbles.tip(panel), share, share - 0.1)
      <ellipse
        class="bubble"
        cx={center.x}
        cy={center.y}
        rx={panel.scaled(14 - 3 * step)}
        ry={panel.scaled(10 - 2 * step)}
      />
    }
    :muffled => <path
      d={star}
      stroke-width="2.5"
      transform={panel.sheet_at(Tail.squink.tip(panel))}
    />
    :song | :off_panel_song => for x in [
      body.left - panel.scaled(6),
      body.right + panel.scaled(4),
    ] {
      <path
        d={music_note}
        fill={black}
        stroke="none"
        transform={panel.sheet_at(Point { x, y: body.top + panel.scaled(12) })}
      />
    }
    else => {}
  }
}
