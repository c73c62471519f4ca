// The made-up places that the page comes with. Positions are in meters from the top left corner,
// and heights are in centimeters.
import ./rules/contours { Contour, Contours }
import ./rules/polyline
import ./rules/sheet { Height, Point }
import ./rules/spots { Spot }
import ./rules/survey { House, Street, Survey }
import ./rules/vector { Vector }
import ./rules/walls { Corner, Wall }

pub table Sample | label: Str {
  saltby         | "Saltby, a village behind dunes"
  gull_island    | "Gull Island, with a sunken middle"
  herring_haven  | "Herring Haven, a harbor with a low stretch of wall"
  blank          | "A blank sheet, with only a shoreline"
}

pub fn Sample.survey(self) -> Survey {
  match self {
    :saltby => saltby()
    :gull_island => gull_island()
    :herring_haven => herring_haven()
    :blank => Survey {
      title: "Untitled coast",
      contours: contours_of([line(0, "0,335 150,355 300,330 450,355 600,340")]),
    }
  }
}

// Three of its spots disagree with the lines. One of them is a breach in the dunes.
fn saltby() -> Survey {
  Survey {
    title: "Saltby",
    contours: contours_of([
      line(
        0,
        "0,342 60,356 130,362 200,352 270,360 335,348 380,322 392,280 408,250 422,275 422,312 448,348 505,364 560,355 600,340",
      ),
      line(
        100,
        "0,318 60,333 130,338 200,329 265,336 322,322 360,296 370,252 380,208 412,188 442,210 446,255 450,298 476,328 522,338 565,330 600,313",
      ),
      line(200, "0,300 50,313 102,320 132,304 122,282 85,278 40,268 0,258"),
      ring(
        200,
        "150,294 195,313 262,320 314,303 345,274 354,236 338,222 320,244 294,266 250,274 196,274",
      ),
      ring(300, "232,296 262,306 300,294 322,272 296,280 262,286"),
      line(200, "600,294 565,310 525,319 488,308 468,280 476,254 515,262 560,258 600,242"),
      ring(
        100,
        "38,232 88,258 142,260 200,256 258,254 298,230 320,198 328,162 290,138 230,154 170,138 108,148 56,182",
      ),
      ring(0, "112,205 150,232 205,228 232,206 205,184 150,180"),
      ring(100, "496,218 532,242 576,218 582,160 544,120 502,138 492,178"),
      line(
        200,
        "0,165 40,142 90,114 160,106 230,120 290,104 345,116 378,150 414,156 452,132 470,90 530,68 600,86",
      ),
      ring(200, "288,48 300,78 336,82 362,58 350,26 312,22"),
      line(300, "0,110 50,88 110,62 180,62 236,76 264,46 266,0"),
      line(400, "0,58 50,40 110,22 170,32 208,24 216,0"),
      line(300, "388,0 382,50 398,104 428,104 440,56 500,26 600,38"),
    ]),
    spots: [
      spot(186, 294, 120),
      spot(222, 131, 235),
      spot(480, 214, 85),
      spot(142, 294, 180),
      spot(350, 198, 156),
      spot(466, 182, 185),
      spot(470, 238, 190),
      spot(172, 206, -35),
      spot(70, 296, 270),
      spot(274, 293, 335),
      spot(540, 288, 280),
      spot(326, 96, 245),
      spot(130, 12, 440),
      spot(414, 60, 360),
      spot(150, 86, 255),
      spot(556, 200, 45),
      spot(326, 64, 130),
      spot(90, 346, 45),
    ],
    houses: [
      house("Ferry Hut", 436, 262),
      house("Mill Cottage", 92, 204),
      house("Reed House", 262, 196),
      house("The Forge", 410, 174),
      house("Pound Farm", 532, 170),
      house("Quarry Yard", 324, 38),
      house("Chapel", 84, 56),
    ],
    streets: [
      street("High Street", "0,138 90,92 200,94 270,122 350,140 400,166 470,160 520,106 600,112"),
      street("Marsh Lane", "96,101 78,160 104,190 92,236 140,268 146,332"),
      street("Drove", "282,124 276,180 272,226 210,246 116,252"),
      street("Ferry Road", "452,160 458,215 456,262 442,272"),
    ],
  }
}

fn gull_island() -> Survey {
  Survey {
    title: "Gull Island",
    contours: contours_of([
      ring(
        0,
        "30,200 70,90 180,36 310,48 420,26 540,80 578,200 520,322 400,368 310,336 200,372 80,320",
      ),
      ring(
        100,
        "58,200 92,106 186,60 310,72 418,52 520,98 550,200 500,302 398,340 310,308 202,344 100,300",
      ),
      ring(
        200,
        "80,200 110,120 190,80 268,88 262,116 196,116 146,150 132,205 160,264 206,296 196,324 116,286",
      ),
      ring(300, "96,200 118,138 160,108 132,156 116,204 128,258"),
      ring(
        200,
        "338,92 416,72 504,112 530,200 486,286 404,320 358,296 402,276 452,246 468,192 440,140 384,122",
      ),
      ring(300, "440,106 492,130 514,200 482,260 486,198 470,148"),
      ring(
        100,
        "156,206 178,152 240,136 304,122 372,144 428,164 446,206 410,252 330,272 262,286 196,262",
      ),
      ring(0, "236,206 270,176 330,180 362,208 326,238 270,240"),
    ]),
    spots: [
      spot(302, 94, 170),
      spot(364, 96, 135),
      spot(290, 298, 160),
      spot(238, 306, 175),
      spot(330, 290, 180),
      spot(300, 208, -60),
      spot(108, 204, 340),
      spot(500, 190, 365),
      spot(150, 204, 215),
      spot(400, 210, 55),
    ],
    houses: [
      house("Boathouse", 404, 348),
      house("Net Loft", 204, 200),
      house("Croft", 384, 176),
      house("Bothy", 420, 98),
      house("Lighthouse", 478, 140),
    ],
    streets: [
      street("Sheep Walk", "396,346 340,300 250,262 200,222 230,160 320,150 390,160 430,110"),
    ],
  }
}

// The quay is low at the head of the harbor, and five houses depend on those two corners.
fn herring_haven() -> Survey {
  Survey {
    title: "Herring Haven",
    contours: contours_of([
      line(
        0,
        "0,346 80,358 170,350 222,326 220,262 296,246 378,258 384,322 430,352 520,360 600,342",
      ),
      line(
        100,
        "0,326 70,336 116,302 104,222 150,156 290,128 440,150 496,214 486,296 530,336 600,322",
      ),
      line(
        200,
        "0,304 50,312 86,288 72,206 124,124 290,92 466,116 528,200 516,286 550,312 600,300",
      ),
      line(300, "0,282 54,280 42,190 100,92 280,54 486,80 560,184 548,280 600,276"),
    ]),
    spots: [
      spot(160, 284, 45),
      spot(300, 166, 60),
      spot(446, 284, 50),
      spot(216, 120, 160),
      spot(498, 170, 170),
      spot(380, 82, 265),
      spot(60, 50, 360),
    ],
    houses: [
      house("Ice House", 462, 340),
      house("Chandlery", 160, 246),
      house("Custom House", 232, 184),
      house("The Anchor", 366, 184),
      house("Sail Loft", 444, 236),
      house("Smokehouse", 330, 138),
      house("Lookout", 520, 70),
    ],
    streets: [
      street("Harbor Street", "130,300 134,220 200,204 300,204 400,204 470,212 472,300"),
      street("Church Hill", "268,204 272,140 250,80 262,0"),
    ],
    walls: [
      wall("Town Quay", [
        (30, 268, 240), (92, 324, 240), (164, 324, 245), (200, 304, 240), (202, 246, 235),
        (252, 230, 230), (280, 226, 130), (318, 226, 135), (346, 230, 230), (400, 244, 235),
        (404, 302, 240), (438, 322, 245), (508, 324, 240), (572, 264, 240),
      ]),
      wall("Mole", [(176, 346, 280), (220, 374, 280), (318, 378, 280)]),
    ],
  }
}

// Reads positions that are written as in an SVG polyline.
fn positions(text: Str) -> List<Vector> {
  text.words().list().map(word => {
    (x, some(y)) = word.cut(',') else panic("a position has a comma")
    Vector { x: number(x), y: number(y) }
  })
}

fn number(text: Str) -> F64 { text.to_float() else panic("a position is two numbers") }

fn line(height: Height, corners: Str) -> Contour { smooth_contour(height, positions(corners)) }

fn ring(height: Height, corners: Str) -> Contour {
  points = positions(corners)
  smooth_contour(height, points + [points[0]])
}

fn smooth_contour(height: Height, corners: [Vector]) -> Contour {
  polyline.to_contour(polyline.rounded(corners, 4), height) else panic("it cuts the sheet in two")
}

fn contours_of(take lines: List<Contour>) -> Contours {
  Contours.of(lines) else panic("a sample's lines don't cross")
}

fn point(x: Int, y: Int) -> Point { Point.near(Vector { x: F64(x), y: F64(y) }) }
fn spot(x: Int, y: Int, height: Height) -> Spot { Spot { at: point(x, y), height } }
fn house(name: Str, x: Int, y: Int) -> House { House { name, at: point(x, y) } }

fn street(name: Str, corners: Str) -> Street {
  Street { name, points: polyline.rounded(positions(corners), 3).map(place => Point.near(place)) }
}

fn wall(name: Str, corners: [(Int, Int, Height)]) -> Wall {
  Wall { name, corners: corners.map(((x, y, height)) => Corner { at: point(x, y), height }) }
}
