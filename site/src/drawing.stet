// Draws a specimen: a balloon in its panel. The balloon is styled by attributes and not by CSS, so
// that it looks the same when it's saved to a file.
import ./balloon { Balloon }
import ./house_style { Treatment }
import ./ink { Ink, black, ink_of }
import ./lettering { Row }
import ./ornaments { Ornaments }
import ./pen { path_data }
import ./scenery { Scenery }
import ./specimen { shape_of, slant_of }
import ./svg_text { fit_for_xml }

pub view Specimen(treatment: Treatment, rows: [Row]) {
  live balloon = Balloon.around(rows, shape_of(treatment))
  live border = @balloon.panel.border
  live ink = ink_of(treatment)
  live dash = @balloon.panel.scaled(10)
  live points = @balloon.outline.map(point => "{point.x},{point.y}").join(" ")

  <svg
    class="specimen as-{treatment.name}"
    viewBox="{@border.left} {@border.top} {@border.width()} {@border.height()}"
    stroke={black}
    stroke-linecap="round"
    stroke-linejoin="round"
    role="img"
    aria-label="{treatment.title}: {rows.map(row => row.text).join("")}"
  >
    <g class="backdrop" transform={@balloon.panel.sheet_at(@border.top_left())}>
      <Scenery treatment={treatment}/>
    </g>
    <g class="body" fill={@ink.fill} stroke-width={@ink.outline_width + @balloon.extra_weight}>
      if treatment == :telepathy {
        // Thin dashes in a very wide line come out as rays.
        <polygon
          points={@points}
          stroke={@ink.fill}
          stroke-width={@balloon.panel.scaled(24)}
          stroke-dasharray="{@dash / 3} {@dash}"
          stroke-linecap="butt"
        />
      }
      <polygon
        class="outline"
        points={@points}
        stroke-dasharray={if @ink.is_dashed { "{@dash}" } else { "none" }}
      />
      <Ornaments treatment={treatment} body={@balloon.body} panel={@balloon.panel}/>
    </g>
    <g
      class="lettering"
      font-family="sans-serif"
      font-weight={if treatment is :burst | :off_panel_burst { "bold" } else { "normal" }}
      font-style={if slant_of(treatment) == :italic { "italic" } else { "normal" }}
    >
      for at, row in @balloon.rows key at { <LetteredRow row={row} ink={@ink}/> }
    </g>
  </svg>
}

view LetteredRow(row: Row, ink: Ink) {
  <path
    class="hand"
    d={path_data(row.path)}
    fill="none"
    stroke={ink.letters}
    stroke-width={ink.pen_width}
  />
  for at, piece in row.typeset key at {
    <text
      x={piece.box.left}
      y={piece.baseline()}
      font-size={piece.font_size}
      textLength={piece.box.width()}
      lengthAdjust="spacingAndGlyphs"
      fill={ink.letters}
      stroke="none"
      style.white-space="pre"
      direction={row.flow.name}
      text-anchor={if row.flow == :rtl { "end" } else { "start" }}
    >
      {fit_for_xml(piece.text)}
    </text>
  }
}
