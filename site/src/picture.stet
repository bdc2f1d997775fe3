// Draws the picture.
import ./art/elephant
import ./art/outlines
import ./art/pen { Layer }
import ./art/scenery
import ./art/shading
import ./art/sheet
import ./art/washes
import ./rules/board { Layout }

pub view Picture(layout: Layout, is_finished: Bool, description: Str) {
  live background = scenery.background()
  live body = elephant.layers()
  live plate = layout.plate
  live footing = scenery.footing(@plate)

  <svg
    class="picture"
    viewBox="0 0 {sheet.width} {sheet.height}"
    role="img"
    aria-label={description}
  >
    <Gradients/>
    <Layers layers={@background}/>
    <Layers class="washes" layers={washes.layers(layout)}/>
    <Layers layers={@body}/>
    <Layers class="footing" layers={@footing}/>
    if is_finished { <Layers class="shading" layers={[shading.layer(layout)]}/> }
    <Layers class="loose-ends" layers={[outlines.loose_ends(layout)]}/>
    <Layers class="outlines" layers={[outlines.layer(layout)]}/>
  </svg>
}

view Gradients() {
  <defs>
    for gradient in pen.gradients() key gradient.id {
      <linearGradient
        id={gradient.id}
        gradientUnits="userSpaceOnUse"
        x2="0"
        y1={sheet.grid_top}
        y2={sheet.grid_bottom}
      >
        <stop offset="0" stop-color={gradient.top}/>
        <stop offset="1" stop-color={gradient.bottom}/>
      </linearGradient>
    }
  </defs>
}

pub view Layers(layers: [Layer], ...g) {
  <g stroke={pen.Paint.ink.css} stroke-linejoin="round" stroke-linecap="round" ...>
    for i, layer in layers key i {
      <path d={layer.path} fill={layer.fill.css} stroke-width={layer.line_width}/>
    }
  </g>
}
