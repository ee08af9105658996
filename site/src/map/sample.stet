// The resort that a new visitor sees. Beginners can reach all three valleys, but none of the
// summits. Getting home from the bottom of the east valley takes two lifts.
import shading { vec2 }
import ../rules/clock { hour, minute }
import ./paths { Spot }
import ./plan { ClosingTime, Lift, Model, Piece, Plan, village_spot }

const midway = Spot { x: 3640, y: 2130 }
const west_saddle = Spot { x: 2420, y: 2080 }
const east_saddle = Spot { x: 4770, y: 2020 }
const west_bowl = Spot { x: 3130, y: 1990 }
const east_bowl = Spot { x: 4130, y: 1960 }
const west_col = Spot { x: 2950, y: 1000 }
const east_col = Spot { x: 4480, y: 1000 }
const summit = Spot { x: 3760, y: 640 }
const nursery = Spot { x: 4380, y: 2600 }
const knoll = Spot { x: 2440, y: 2560 }
const west_base = Spot { x: 1480, y: 2950 }
const west_mid = Spot { x: 1560, y: 1980 }
const west_top = Spot { x: 1330, y: 1080 }
const west_peak = Spot { x: 2290, y: 790 }
const west_ridge = Spot { x: 720, y: 1900 }
const east_base = Spot { x: 5760, y: 2960 }
const east_mid = Spot { x: 5800, y: 2150 }
const east_top = Spot { x: 5720, y: 1060 }
const east_peak = Spot { x: 6480, y: 880 }
const east_ridge = Spot { x: 6620, y: 2060 }

pub fn three_valleys() -> Plan {
  Plan { pieces: lifts() + middle_runs() + west_runs() + east_runs() }
}

fn lifts() -> List<Piece> {
  [
    lift("Midway", village_spot, midway, :gondola, 16 * hour),
    lift("Sunset", village_spot, west_saddle, :gondola, 16 * hour),
    lift("Sunrise", village_spot, east_saddle, :gondola, 16 * hour),
    lift("Snowdrop", village_spot, nursery, :six, 16 * hour + 30 * minute),
    lift("Woodpecker", village_spot, knoll, :eight, 16 * hour + 30 * minute),
    lift("Eagle", midway, summit, :quad, 15 * hour + 30 * minute),
    lift("Chamois", west_bowl, west_col, :eight, 16 * hour),
    lift("Ibex", east_bowl, east_col, :eight, 16 * hour),
    lift("Homeward", west_base, west_saddle, :gondola, 16 * hour + 15 * minute),
    lift("Larch", west_base, west_mid, :eight, 16 * hour),
    lift("Ptarmigan", west_mid, west_top, :six, 15 * hour + 45 * minute),
    lift("Chough", west_mid, west_peak, :quad, 15 * hour + 30 * minute),
    lift("Owl", west_base, west_ridge, :six, 15 * hour + 45 * minute),
    lift("Lakeside", east_base, east_mid, :gondola, 16 * hour + 15 * minute),
    lift("Last Chair", east_mid, east_saddle, :eight, 16 * hour),
    lift("Marmot", east_mid, east_top, :six, 15 * hour + 45 * minute),
    lift("Lynx", east_mid, east_peak, :double, 15 * hour + 15 * minute),
    lift("Squirrel", east_base, east_ridge, :six, 15 * hour + 30 * minute),
  ]
}

fn middle_runs() -> List<Piece> {
  [
    run("Home Run", midway, [(349, 228), (349, 244), (344, 269), (357, 283)], village_spot),
    run("Meadow", midway, [(379, 225), (376, 246), (386, 265), (371, 285)], village_spot),
    run("Cowbell", west_saddle, [(256, 197), (264, 185), (285, 191), (299, 188)], west_bowl),
    run("Brook", west_bowl, [(328, 210), (349, 210)], midway),
    run(
      "Long Way Down",
      west_bowl,
      [(312, 217), (308, 236), (325, 245), (318, 272), (336, 278), (351, 298)],
      village_spot,
    ),
    run("Link", east_bowl, [(398, 204), (382, 208)], midway),
    run("Balcony", east_saddle, [(472, 198), (460, 168), (435, 172), (415, 177)], east_bowl),
    run("Plunge", east_saddle, [(466, 216), (461, 236), (451, 244)], nursery),
    run("Gentian", east_bowl, [(415, 213), (412, 231), (430, 245)], nursery),
    run("First Turns", nursery, [(444, 277), (419, 289), (406, 303), (383, 301)], village_spot),
    run("Spine", west_saddle, [(256, 216), (250, 243)], knoll),
    run(
      "Timber",
      knoll,
      [(267, 254), (281, 264), (297, 280), (301, 298), (327, 297), (345, 301)],
      village_spot,
    ),
    run(
      "Ribbon",
      west_col,
      [(308, 112), (324, 126), (320, 147), (332, 168), (323, 182)],
      west_bowl,
    ),
    run(
      "Corniche",
      west_col,
      [(290, 116), (279, 133), (295, 148), (287, 172), (303, 181)],
      west_bowl,
    ),
    run("Silk", east_col, [(429, 111), (418, 126), (404, 141), (407, 158), (402, 181)], east_bowl),
    run("Racer", east_col, [(447, 118), (451, 142), (429, 144), (427, 166), (411, 177)], east_bowl),
    run(
      "Couloir",
      summit,
      [(361, 80), (363, 103), (341, 119), (342, 142), (316, 156), (315, 175)],
      west_bowl,
    ),
    run(
      "The Wall",
      summit,
      [(382, 87), (394, 105), (379, 128), (384, 153), (374, 170), (376, 192)],
      midway,
    ),
    run("Skyline", summit, [(391, 74), (405, 70), (420, 91), (437, 89)], east_col),
  ]
}

fn west_runs() -> List<Piece> {
  [
    run(
      "Larchwood",
      west_saddle,
      [(230, 208), (216, 177), (201, 169), (180, 164), (170, 181)],
      west_mid,
    ),
    run(
      "Tumble",
      west_saddle,
      [(223, 218), (209, 220), (197, 240), (174, 245), (172, 268), (154, 277)],
      west_base,
    ),
    run("Sawmill", knoll, [(231, 270), (210, 269), (204, 290), (182, 282), (162, 294)], west_base),
    run(
      "Lullaby",
      west_mid,
      [(147, 210), (146, 229), (136, 245), (148, 265), (140, 279)],
      west_base,
    ),
    run(
      "Bluebird",
      west_top,
      [(144, 122), (170, 132), (161, 146), (168, 163), (159, 178)],
      west_mid,
    ),
    run("Ember", west_top, [(125, 117), (129, 140), (116, 158), (135, 169), (141, 188)], west_mid),
    run(
      "Gully",
      west_peak,
      [(216, 99), (200, 110), (200, 132), (186, 154), (192, 171), (171, 187)],
      west_mid,
    ),
    run(
      "High Road",
      west_peak,
      [(241, 97), (248, 110), (239, 135), (244, 151), (236, 168), (245, 187)],
      west_saddle,
    ),
    run(
      "Outback",
      west_ridge,
      [(78, 210), (75, 232), (92, 245), (91, 271), (118, 272), (131, 290)],
      west_base,
    ),
    run("Amble", west_ridge, [(86, 187), (108, 185), (125, 193), (136, 193)], west_mid),
  ]
}

fn east_runs() -> List<Piece> {
  [
    run(
      "Panorama",
      east_saddle,
      [(491, 189), (506, 180), (533, 174), (546, 195), (565, 200)],
      east_mid,
    ),
    run(
      "Firs",
      east_saddle,
      [(501, 202), (513, 217), (515, 248), (533, 253), (540, 280), (562, 286)],
      east_base,
    ),
    run("Lakeshore", east_mid, [(575, 230), (558, 242), (561, 262), (562, 278)], east_base),
    run(
      "Glide",
      east_top,
      [(560, 120), (541, 131), (553, 146), (549, 171), (568, 180), (568, 197)],
      east_mid,
    ),
    run("Flame", east_top, [(577, 123), (587, 141), (599, 161), (587, 177), (590, 196)], east_mid),
    run(
      "Fang",
      east_peak,
      [(640, 104), (643, 127), (627, 148), (630, 169), (607, 187), (599, 204)],
      east_mid,
    ),
    run(
      "Far Side",
      east_peak,
      [(656, 106), (659, 125), (653, 147), (660, 166), (658, 189)],
      east_ridge,
    ),
    run("Dawdle", east_ridge, [(644, 206), (625, 206), (617, 220), (595, 213)], east_mid),
    run(
      "Pine Cone",
      east_ridge,
      [(657, 226), (644, 240), (644, 260), (623, 268), (617, 285), (596, 289)],
      east_base,
    ),
  ]
}

fn lift(name: Str, from: Spot, to: Spot, model: Model, closes: ClosingTime) -> Piece {
  Piece { name, path: [from, to], lift: Lift { model, closes } }
}

// The bends are in tens of meters.
fn run(name: Str, from: Spot, bends: [(Int, Int)], to: Spot) -> Piece {
  between = bends.map(((x, y)) => vec2(F32(x), F32(y)) * 10)
  Piece { name, path: paths.through([from.at()] + between + [to.at()]) }
}
