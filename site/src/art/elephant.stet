// The elephant, from its back down to the stumps where the grid begins.
import ./pen { Form, Layer, Point, curve, filled, line, ramp, roundness, spot }
import ./sheet

pub fn layers() -> List<Layer> { tail() + body() + head() + tusk() + ear() }

fn tail() -> List<Layer> {
  form = Form {
    lit: curve([(880, 190), (916, 262), (926, 340), (936, 420)]),
    middle: curve([(888, 178), (924, 260), (932, 341), (940, 421)]),
    shaded: curve([(884, 150), (933, 255), (938, 338), (944, 419)]),
  }

  var tuft = ""
  for hair in -4..=4 {
    root = Point { x: 940.0 + F64(hair) * 0.7, y: 412.0 }
    tip = Point { x: 946.0 + F64(hair) * 4.0, y: 486.0 - F64(hair.abs()) * 7.0 }
    middle = (root + tip) / 2.0 + Point { x: F64(hair) * 1.4 + 2.0 }
    tuft += pen.cut(root, middle, tip, (along, _) => 2.6 * (1.0 - along))
  }

  [
    Layer { path: form.silhouette(), fill: :hide, line_width: 2.2 },
    form.hatch(4.5, (across, _) => roundness(across)),
    filled(tuft, :ink),
  ]
}

// Each stump ends in the two lanes that the rules give it, which a test checks.
const back = "M318 424C318 380 304 350 300 300L300 80C350 52 420 44 480 58C540 72 590 66 660 58"
  + "C780 46 872 96 898 196C916 270 894 350 894 424"

const belly: [Str; 3] = [
  "M798 424C798 400 794 382 778 364C760 380 750 400 750 424",
  "M654 424C654 412 652 402 648 394C620 402 590 402 564 397C560 406 558 414 558 424",
  "M462 424C462 404 456 386 440 372C422 384 414 402 414 424",
]

fn body() -> List<Layer> {
  barrel = Form {
    lit: curve([
      (310, 76), (400, 52), (490, 60), (580, 67), (670, 57), (770, 66), (850, 112), (895, 186),
    ]),
    middle: curve([
      (330, 240), (430, 230), (528, 230), (622, 230), (712, 228), (796, 225), (866, 232),
      (902, 250),
    ]),
    shaded: curve([
      (320, 380), (410, 372), (500, 385), (590, 400), (670, 385), (770, 366), (850, 350),
      (900, 330),
    ]),
  }

  [filled(back + belly.join("").replace("M", "L"), :hide), barrel.hatch(5.5, barrel_tone)]
    + [thigh(0, 306, 440), thigh(3, 440, 572), thigh(7, 636, 778), thigh(10, 778, 898)]
    + [line(back + belly.join(""), 3.0), line(creases, 1.3)]
}

fn barrel_tone(down: F64, point: Point) -> F64 {
  lit = 0.1 + 0.2 * ramp(0.14, 0.0, down) + 0.5 * ramp(0.42, 0.95, down)
  shadows = 0.55 * spot(point, 440.0, 250.0, 70.0, 170.0)
    + 0.3 * spot(point, 905.0, 230.0, 70.0, 170.0)
    + 0.22 * spot(point, 715.0, 230.0, 50.0, 140.0)
  lights =
    0.1 * spot(point, 570.0, 160.0, 120.0, 90.0) + 0.11 * spot(point, 795.0, 160.0, 70.0, 90.0)

  // The rings of the legs take over from these lines, except on the belly between them.
  legs = ramp(290.0, 385.0, point.y) * (1.0 - spot(point, 606.0, 380.0, 75.0, 200.0))
  (lit + shadows - lights) * (1.0 - legs)
}

// The top of the leg that comes down to this lane. Its rings fade into the body.
fn thigh(lane: Int, from: Int, to: Int) -> Layer {
  left = sheet.lane_x(lane).to_int_clamped(0, 1000)
  right = sheet.lane_x(lane + 2).to_int_clamped(0, 1000)
  middle = (left + right) / 2
  form = Form {
    lit: curve([(from, 260), (from + (left - from) / 5, 350), (left - 1, 396), (left, 424)]),
    middle: curve([(middle, 274), (middle, 360), (middle, 402), (middle, 429)]),
    shaded: curve([(to, 260), (to - (to - right) / 5, 350), (right, 396), (right, 424)]),
  }

  form.hatch(sheet.spacing, (across, point) => roundness(across) * ramp(275.0, 375.0, point.y))
}

const creases = "M440 372C434 352 436 330 446 308M778 364C768 336 752 300 750 250"
  + "M564 397C574 372 578 340 570 306M648 394C638 372 634 350 638 326"

fn head() -> List<Layer> {
  form = Form {
    lit: curve([
      (345, 72), (282, 44), (208, 52), (152, 106), (126, 190), (108, 290), (98, 400), (100, 500),
      (112, 570), (100, 612), (72, 606), (62, 572),
    ]),
    middle: curve([
      (360, 170), (304, 176), (252, 188), (212, 212), (184, 262), (158, 328), (138, 412),
      (133, 500), (137, 578), (112, 634), (60, 626), (48, 570),
    ]),
    shaded: curve([
      (370, 270), (330, 312), (292, 330), (258, 330), (228, 328), (200, 346), (176, 410),
      (164, 494), (162, 578), (126, 650), (48, 644), (34, 574),
    ]),
  }

  [
    Layer { path: lip, fill: :hide, line_width: 2.4 },
    line("M232 356Q268 356 288 332M240 348Q264 348 276 332M244 340Q256 340 262 332", 1.5),
    Layer { path: form.silhouette() + "Z", fill: :hide, line_width: 3.0 },
    form.hatch(5.0, head_tone),
  ] + eye()
}

const lip = "M300 322C290 352 258 366 222 364C212 362 214 354 222 350C232 344 236 336 236 320Z"

fn head_tone(across: F64, point: Point) -> F64 {
  hollows = 0.3 * spot(point, 232.0, 140.0, 44.0, 40.0)
    + 0.3 * spot(point, 204.0, 196.0, 40.0, 28.0)
    + 0.4 * spot(point, 290.0, 200.0, 44.0, 150.0)
  domes = 0.14 * spot(point, 190.0, 110.0, 50.0, 50.0) + 0.3 * spot(point, 232.0, 250.0, 44.0, 40.0)
  roundness(across) * (0.65 + 0.35 * ramp(250.0, 360.0, point.y)) + hollows - domes
}

fn eye() -> List<Layer> {
  [
    Layer { path: "M186 200Q200 182 221 196Q206 210 186 200Z", fill: :paper, line_width: 2.2 },
    filled("M195 197a7.5 7.5 0 1 0 15 0a7.5 7.5 0 1 0 -15 0", :ink),
    filled("M198 194a2 2 0 1 0 4 0a2 2 0 1 0 -4 0", :paper),
    line("M180 192Q200 168 228 188M184 210Q206 222 228 204M192 222Q212 230 232 216", 1.5),
  ]
}

fn tusk() -> List<Layer> {
  form = Form {
    lit: curve([(188, 292), (156, 342), (100, 372), (36, 356)]),
    middle: curve([(199, 303), (165, 354), (101, 381), (36, 356)]),
    shaded: curve([(214, 308), (176, 364), (104, 390), (36, 356)]),
  }

  [
    Layer { path: form.silhouette() + "Q206 294 188 292", fill: :paper, line_width: 2.4 },
    form.hatch(4.0, (across, _) => 0.45 * ramp(0.55, 0.95, across)),
    line("M180 290C190 276 214 284 224 306", 2.0),
  ]
}

fn ear() -> List<Layer> {
  form = Form {
    lit: curve([
      (280, 104), (286, 118), (286, 138), (282, 162), (280, 190), (280, 216), (284, 240),
      (288, 262),
    ]),
    middle: curve([
      (296, 72), (334, 78), (362, 112), (372, 166), (358, 214), (338, 256), (320, 292), (298, 300),
    ]),
    shaded: curve([
      (326, 52), (396, 62), (448, 116), (456, 190), (424, 256), (388, 300), (358, 348), (326, 334),
    ]),
  }

  rim = pen.polyline(form.shaded.samples()).replace("M", "L")
  outline = "M280 104Q290 62 326 52" + rim + "Q296 304 288 262"
  [filled(outline + "Q274 200 286 130Z", :ear), form.hatch(4.6, ear_tone), line(outline, 3.0)]
}

// The ear hangs in folds that fan out from its root.
fn ear_tone(out: F64, point: Point) -> F64 {
  folds = ((point.y - 170.0).atan2(point.x - 230.0) * 13.0).sin()
  0.14
    + 0.3 * ramp(0.5, 0.05, out)
    + 0.2 * folds * ramp(0.1, 0.7, out)
    + 0.22 * ramp(0.85, 1.0, out)
    + 0.12 * ramp(200.0, 340.0, point.y)
}
