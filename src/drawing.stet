// The plan as SVG. The map is drawn in metres with north up, and then scaled to fit the page.
import markup
import unicode
import ./crowns
import ./geometry { Bounds, Point }
import ./metres
import ./schedule
import ./site { Exclusion, Kind, Site }
import ./species { Species }
import ./stand { Trunk }

// These are in pixels.
const map_size = 1100.0
const page_margin = 30.0
const legend_row_height = 46.0
const footer_height = 40.0

const ink: Literal = "#33392b"

table fill_of(kind: Kind) -> Literal {
  :pond     => "#9cc7dc"
  :path     => "#ecc98f"
  :building => "#a89c94"
  :other    => "#d9d6cb"
}

// Where the map goes on the page. `scale` is in pixels per metre, and the rest are in pixels.
data Frame { scale: F64, left: F64, top: F64, width: F64, height: F64 }

// Leaves room for crowns that hang over the outline.
fn Frame.new(site: Site, all: [Species]) -> Frame {
  bounds = Bounds.around(site.outline)
  overhang = 0.6 * F64(all.map(row => row.crown).max() else panic("there's at least one species"))
  width = F64(bounds.width()) + 2.0 * overhang
  height = F64(bounds.height()) + 2.0 * overhang
  per_millimetre = map_size / max(width, height)
  Frame {
    scale: 1000.0 * per_millimetre,
    left: page_margin + (overhang - F64(bounds.low.x)) * per_millimetre,
    top: page_margin + (overhang + F64(bounds.high.y)) * per_millimetre,
    width: width * per_millimetre,
    height: height * per_millimetre,
  }
}

fn Frame.in_metres(self, pixels: F64) -> Text { (pixels / @scale).to_fixed(5) }

fn px(pixels: F64) -> Text { pixels.to_fixed(2).without_trailing_zeros() }
fn x_of(point: Point) -> Text { metres.short(point.x) }
fn y_of(point: Point) -> Text { metres.short(-point.y) }
fn points(corners: [Point]) -> Text { corners.map(p => "{x_of(p)},{y_of(p)}").join(" ") }

fn exclusion_shape(exclusion: Exclusion) -> Html {
  fill = fill_of(exclusion.kind)
  match exclusion.shape {
    :polygon(corners) => "<polygon points='{points(corners)}' fill='{fill}'/>\n"
    :circle(centre, radius) =>
      "<circle cx='{x_of(centre)}' cy='{y_of(centre)}' r='{metres.short(radius)}' fill='{fill}'/>\n"
    :path(route, half_width) => "<polyline points='{points(route)}' fill='none' stroke='{fill}' stroke-width='{metres.short(2 * half_width)}'/>\n"
  }
}

fn crown_symbols(all: [Species]) -> List<Html> {
  var symbols = List<Html>()
  for row, species in all {
    for variant in 0..crowns.variants {
      symbols.push("<g id='crown-{row}-{variant}'>{crowns.symbol(species, variant)}</g>\n")
    }
  }

  symbols
}

// Wider crowns are taken to be taller, so they're drawn over the others.
fn canopy(all: [Species], trunks: [Trunk]) -> Html {
  var drawn: Html = ""
  for index, trunk in trunks.sorted_by(trunk => all[trunk.species].crown) {
    (x, y) = (x_of(trunk.position), y_of(trunk.position))
    drawn.add("<use href='#crown-{trunk.species}-{index % crowns.variants}' x='{x}' y='{y}'/>\n")
  }

  drawn
}

// These go over every crown, so that no planting position is hidden.
fn trunk_dots(all: [Species], trunks: [Trunk]) -> Html {
  var drawn: Html = ""
  for trunk in trunks {
    radius = metres.short(min(all[trunk.species].crown / 24, trunk.spacing / 6) + 1)
    drawn.add("<circle cx='{x_of(trunk.position)}' cy='{y_of(trunk.position)}' r='{radius}'/>\n")
  }

  drawn
}

// The exclusions are drawn again over the canopy, faintly, so that a path can be followed under it.
fn map(site: Site, all: [Species], trunks: [Trunk], frame: Frame) -> Html {
  outline = points(site.outline)
  exclusions = site.exclusions.map(exclusion => exclusion_shape(exclusion))
  """
    <g transform="translate({px(frame.left)} {px(frame.top)}) scale({frame.scale})" fill-rule="nonzero" stroke-linecap="round" stroke-linejoin="round">
    <clipPath id="site"><polygon points="{outline}" clip-rule="nonzero"/></clipPath>
    <polygon id="ground" points="{outline}" fill="#e3e9cb"/>
    <g id="exclusions" clip-path="url(#site)">{exclusions}</g>
    <g id="crowns">{canopy(all, trunks)}</g>
    <use href="#exclusions" opacity="0.55"/>
    <g id="trunks" fill="#33261a">{trunk_dots(all, trunks)}</g>
    <polygon id="outline" points="{outline}" fill="none" stroke="{ink}" stroke-width="{frame.in_metres(1.2)}" stroke-dasharray="{frame.in_metres(9.0)} {frame.in_metres(5.0)}"/>
    </g>
    """
}

// The crowns here are all one size, since a shrub's could be too small to see at the map's scale.
fn legend(all: [Species], trunks: [Trunk]) -> Html {
  total = trunks.size.with_noun("trunk", "trunks")
  var drawn: Html = """
    <text y="22" font-size="22">Planting plan</text>
    <text y="44">{total}</text>

    """
  for row, count in schedule.counts(all.size, trunks) {
    species = all[row]
    details = "{count.with_commas()} · spacing {metres.short(species.spacing)} m · crown {metres.short(species.crown)} m"
    drawn.add("""
      <g transform="translate(16 {px(legend_row_height * F64(row + 2))})">
      <use href="#crown-{row}-0" transform="scale({32_000.0 / F64(species.crown)})"/>
      <text x="28" y="-3" font-size="15" font-weight="bold">{species.name}</text>
      <text x="28" y="14">{details}</text>
      </g>

      """)
  }

  drawn
}

// A guess that's wide enough for the longest name, since the viewer chooses the font.
fn legend_width(all: [Species]) -> F64 {
  longest =
    all.map(row => unicode.display_width(row.name)).max() else panic("there's at least one species")
  max(300.0, 50.0 + 10.0 * F64(longest))
}

// The longest length of 1, 2 or 5 times a power of ten that's within the limit, in millimetres.
fn scale_bar_length(limit: F64) -> Int {
  var power = 1
  while F64(10 * power) <= limit { power *= 10 }
  if F64(5 * power) <= limit {
    5 * power
  } else if F64(2 * power) <= limit {
    2 * power
  } else {
    power
  }
}

fn north_arrow_and_scale_bar(frame: Frame) -> Html {
  length = scale_bar_length(200.0 * 1000.0 / frame.scale)
  pixels = F64(length) / 1000.0 * frame.scale
  """
    <polygon points="7,-20 14,4 7,-2 0,4"/>
    <text x="18" y="4">N</text>
    <rect id="scale-bar" x="60" y="-3" width="{px(pixels)}" height="6" fill="none" stroke="{ink}"/>
    <rect x="60" y="-3" width="{px(pixels / 2.0)}" height="6"/>
    <text x="{px(68.0 + pixels)}" y="4">{metres.short(length)} m</text>
    """
}

pub fn svg(site: Site, all: [Species], trunks: [Trunk]) -> Text {
  frame = Frame(site, all)
  legend_left = frame.width + 2.0 * page_margin
  footer_top = page_margin + max(frame.height, legend_row_height * F64(all.size + 2))
  width = px(legend_left + legend_width(all) + page_margin)
  height = px(footer_top + footer_height + page_margin)
  page: Html = """
    <svg xmlns="http://www.w3.org/2000/svg" width="{width}" height="{height}" viewBox="0 0 {width} {height}" font-family="sans-serif" font-size="13" fill="{ink}">
    <title>Planting plan</title>
    <defs>{crown_symbols(all)}</defs>
    <rect width="100%" height="100%" fill="#faf8f1"/>
    {map(site, all, trunks, frame)}
    <g id="legend" transform="translate({px(legend_left)} {px(page_margin)})">{legend(all, trunks)}</g>
    <g transform="translate({px(page_margin)} {px(footer_top + footer_height)})">{north_arrow_and_scale_bar(frame)}</g>
    </svg>

    """
  page.xml()
}
