// A finished picture as an SVG file, with a border and a caption.
import markup
import ../rules/board { Layout }
import ./elephant
import ./outlines
import ./pen { Gradient, Layer, Paint }
import ./scenery
import ./shading
import ./sheet
import ./washes

pub fn layers(layout: Layout) -> List<Layer> {
  scenery.background()
    + washes.layers(layout)
    + elephant.layers()
    + scenery.footing(layout.plate)
    + [shading.layer(layout), outlines.layer(layout)]
}

pub fn svg(layout: Layout, title: Str, caption: Str) -> Text {
  (width, height) = (sheet.width, sheet.height)
  file: Html = """
    <svg xmlns="http://www.w3.org/2000/svg" viewBox="-40 -40 {width + 80.0} {height + 140.0}">
    <defs>{pen.gradients().map(gradient_tag)}</defs>
    <rect x="-40" y="-40" width="100%" height="100%" fill="{Paint.paper.css}"/>
    <g stroke="{Paint.ink.css}" stroke-linejoin="round" stroke-linecap="round">
    {layers(layout).map(path_tag)}
    <rect width="{width}" height="{height}" fill="none" stroke-width="2"/>
    </g>
    <g fill="{Paint.ink.css}" font-family="Georgia, serif" text-anchor="middle">
    <text x="{width / 2.0}" y="{height + 44.0}" font-size="28" font-style="italic">{title}</text>
    <text x="{width / 2.0}" y="{height + 74.0}" font-size="18">{caption}</text>
    </g>
    </svg>
    """
  file.text()
}

fn gradient_tag(gradient: Gradient) -> Html {
  """
    <linearGradient id="{gradient.id}" gradientUnits="userSpaceOnUse" x2="0" y1="{sheet.grid_top}" y2="{sheet.grid_bottom}">
    <stop offset="0" stop-color="{gradient.top}"/><stop offset="1" stop-color="{gradient.bottom}"/>
    </linearGradient>
    """
}

fn path_tag(layer: Layer) -> Html {
  "<path d='{layer.path}' fill='{layer.fill.css}' stroke-width='{layer.line_width}'/>"
}
