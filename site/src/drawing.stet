// Draws a specimen: a balloon in its panel.
import ./balloon { Balloon }
import ./geometry { Point }
import ./house_style { Treatment }
import ./lettering { Row }
import ./panel { Panel }
import ./pen { path_data }
import ./scenery { Scenery }
import ./specimen { shape_of }
import ./tails { Tail, part_way }

pub view Specimen(treatment: Treatment, rows: [Row], is_off_panel: Bool = false) {
  live balloon = Balloon.around(rows, shape_of(treatment, is_off_panel))
  live border = @balloon.panel.border

  <svg
    class="specimen as-{treatment.name}"
    viewBox="{@border.left} {@border.top} {@border.width()} {@border.height()}"
    role="img"
    aria-label="{treatment.title}: {rows.map(row => row.text).join("")}"
  >
    <g transform={sheet_at(@border.top_left(), @balloon.panel)}>
      <Scenery treatment={treatment} is_off_panel={is_off_panel}/>
    </g>
    if treatment == :telepathy { <polygon class="aura" points={points(@balloon.outline)}/> }
    <polygon class="outline" points={points(@balloon.outline)}/>
    <Ornaments treatment={treatment} balloon={@balloon}/>
    for at, row in @balloon.rows key at { <LetteredRow row={row}/> }
  </svg>
}

// A transform for art that's drawn in the units of the panel's sheet.
fn sheet_at(origin: Point, panel: Panel) -> Text {
  "translate({origin.x} {origin.y}) scale({panel.scale()})"
}

fn points(outline: [Point]) -> Text { outline.map(point => "{point.x},{point.y}").join(" ") }

view LetteredRow(row: Row) {
  <path class="hand" d={path_data(row.moves)}/>
  for at, piece in row.typeset key at {
    <text
      class="type"
      x={piece.box.left}
      y={piece.box.bottom - 36}
      font-size="124"
      textLength={piece.box.width()}
      lengthAdjust="spacingAndGlyphs"
    >
      {piece.text}
    </text>
  }
}

view Ornaments(treatment: Treatment, balloon: Balloon) {
  live body = balloon.body

  fn placed(point: Point) -> Text { sheet_at(point, balloon.panel) }

  match treatment {
    :cloud => for step in 1..=3 {
      share = F64(step) / 3.0
      center = part_way(
        Point { x: 0, y: @body.bottom },
        Tail.bubbles.tip(balloon.panel),
        share,
        share - 0.1,
      )
      <ellipse
        class="bubble"
        cx={center.x}
        cy={center.y}
        rx={balloon.panel.scaled(14 - 3 * step)}
        ry={balloon.panel.scaled(10 - 2 * step)}
      />
    }
    :muffled => <path
      class="squink"
      transform={placed(Tail.squink.tip(balloon.panel))}
      d="M0,-17 L4,-6 15,-11 8,-1 18,5 6,6 7,18 -1,9 -10,16 -7,4 -18,0 -7,-3 -11,-14 -3,-7 Z"
    />
    :song => {
      <Note transform={placed(Point { x: @body.left, y: @body.top * 5 / 6 })}/>
      <Note transform={placed(Point { x: @body.right, y: @body.top * 5 / 6 })}/>
    }
    else => {}
  }
}

view Note(transform: Str) {
  <path
    class="music"
    transform={transform}
    d="M2,-20 H5 Q6,-13 12,-10 Q18,-5 13,3 Q14,-7 5,-9 V9 A7,5 -20 1 1 2,5 Z"
  />
}
