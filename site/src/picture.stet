// Draws the picture.
import ./art/elephant
import ./art/pen { Layer }
import ./art/scenery
import ./art/sheet
import ./rules/plate { Plate }

pub view Picture(plate: Plate) {
  live background = scenery.background()
  live body = elephant.layers()
  live footing = scenery.footing(plate)

  <svg viewBox="0 0 {sheet.width} {sheet.height}" role="img" aria-label="An elephant with no legs">
    <defs>
      <linearGradient
        id="open-air"
        gradientUnits="userSpaceOnUse"
        x1="0"
        x2="0"
        y1={sheet.grid_top}
        y2={sheet.grid_bottom}
      >
        <stop offset="0" stop-color="#d3e3e8"/>
        <stop offset="1" stop-color="#d9e0c3"/>
      </linearGradient>
    </defs>
    <Layers layers={@background}/>
    <Layers layers={@body}/>
    <Layers layers={@footing}/>
  </svg>
}

view Layers(layers: [Layer]) {
  <g stroke={pen.Paint.ink.css} stroke-linejoin="round" stroke-linecap="round">
    for i, layer in layers key i {
      <path d={layer.path} fill={layer.fill.css} stroke-width={layer.line_width}/>
    }
  </g>
}
