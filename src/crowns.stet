// The symbols for trees. Each is drawn around (0, 0), in metres, with y running down the page.
import colors { Color }
import markup
import math { pi, tau }
import ./species { Species }

// Each species has this many outlines, so that a patch doesn't look stamped.
pub const variants = 5

const lobes = 9

fn number(metres: F64) -> Text { metres.to_fixed(4).without_trailing_zeros() }

// A scalloped ring, whose lobes reach the radius and don't pass it.
fn outline(radius: F64, variant: Int) -> List<(F64, F64)> {
  phase = F64(variant) * 2.4
  List.filled_by(lobes * 8, corner => {
    angle = tau * F64(corner) / F64(lobes * 8)

    // The lobes stay equal in depth, but their widths vary around the ring.
    turned = angle + phase + 0.12 * (2.0 * angle + 3.0 * phase).sin()
    reach = radius * (0.86 + 0.14 * (pi * F64(corner) / 8.0).sin().abs())
    (reach * turned.cos(), reach * turned.sin())
  })
}

fn points(radius: F64, variant: Int) -> Text {
  outline(radius, variant).map(((x, y)) => "{number(x)},{number(y)}").join(" ")
}

fn lighter(color: Color, amount: F64) -> Color {
  (lightness, a, b) = color.to_oklab()
  colors.oklab((lightness + amount).clamp(0.0, 1.0), a, b)
}

// A crown that's lit from the north-west, with its shadow.
pub fn symbol(species: Species, variant: Int) -> Html {
  radius = F64(species.crown) / 2000.0
  shift = number(0.2 * radius)
  """
    <circle cx="{shift}" cy="{shift}" r="{number(0.95 * radius)}" fill="#1c2a14" opacity="0.2"/>
    <polygon points="{points(radius, variant)}" fill="{species.color}" fill-opacity="0.92" stroke="{lighter(species.color, -0.18)}" stroke-width="{number(0.05 * radius)}" stroke-linejoin="round"/>
    <polygon points="{points(0.6 * radius, variant + 1)}" transform="translate(-{shift} -{shift})" fill="{lighter(species.color, 0.08)}" opacity="0.6"/>
    """
}

test "a crown's outline reaches its radius and no further" {
  reach = outline(5.5, each(0..variants)).map(((x, y)) => x.hypot(y))
  expect reach.all(length => 4.7 < length < 5.500001) and reach.any(length => length > 5.499999)
}
