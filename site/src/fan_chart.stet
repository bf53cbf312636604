// The chances as a genealogist's fan. The shared ancestors are at its hub, each ring is a
// generation, and each entrant's wedge reaches the rim, where its width is their chance.
import ../../share/chances { Slice, in_person, passes_through, slices }
import ../../share/tree { Line, above, end_of, line_key }
import ../../src/family { Family }

const hub = 62.0
const rim = 396.0

// Angles are in degrees, from the left over the top.
data Wedge { line: Line, one_in: Int, from: F64, to: F64, inner: F64, outer: F64, is_entrant: Bool }

pub view FanChart(everyone: Family, selected: Line, on.select: Text) {
  live all_wedges = wedges(everyone.entrants)
  live branches = everyone.tree.children_of(selected[0])

  <svg
    class="fan"
    viewBox="-400 -400 800 402"
    role="img"
    aria-label="Each line's share of the chances. The tree below has the same figures."
  >
    <text y="-22" class="hub">"The whole"</text>
    for wedge in @all_wedges key (line_key(wedge.line), wedge.is_entrant) {
      name = everyone.tree.name_of(end_of(wedge.line))
      <g
        role="presentation"
        class="branch-{(@branches.find(wedge.line[1]) else 0) % 6}"
        class.entrant={wedge.is_entrant}
        class.traced={
          passes_through(selected, wedge.line) and (not wedge.is_entrant or selected == wedge.line)
        }
        on.click={on.select(line_key(wedge.line))}
      >
        <title>"{name}: 1 in {wedge.one_in}"</title>
        <path d={wedge.outline()}/>
        <WedgeLabel wedge={wedge} name={name.cut(' ').0}/>
      </g>
    }
  </svg>
}

// A name is written level if there's room, and otherwise along the radius, or not at all.
view WedgeLabel(wedge: Wedge, name: Str) {
  angle = (wedge.from + wedge.to) / 2.0
  radius = if wedge.is_entrant {
    max(rim - 48.0, (wedge.inner + rim) / 2.0)
  } else {
    (wedge.inner + wedge.outer) / 2.0
  }

  (width, length) = ((wedge.to - wedge.from).to_radians() * radius, F64(name.char_count()) * 7.0)

  if width < 11.0 or wedge.outer - wedge.inner < length { return }

  tilt = if width > length + 40.0 { 0.0 } else if angle < 90.0 { angle } else { angle - 180.0 }

  <text transform="translate({point(angle, radius)}) rotate({tilt})">{name}</text>
}

fn wedges(entrants: [Line]) -> List<Wedge> {
  all = slices(entrants)
  own_odds = Map.of(all.filter(is_own), slice => (above(slice.line), slice.one_in))
  line_odds = Map.of(all, slice => (slice.line, slice.one_in))
  ring = (rim - hub) / F64((entrants.map(line => line.size).max() else 2) - 1)

  all.filter_map(slice => {
    line = if is_own(slice) { above(slice.line) } else { slice.line }

    // An entrant who has their line to themself gets one wedge, and not one for each.
    is_alone = own_odds.get(line) == line_odds.get(line)
    if line.size == 1 or (is_alone and is_own(slice)) { return none }
    is_entrant = is_alone or is_own(slice)
    (from, inner) = (slice.start * 180.0, hub + ring * F64(slice.line.size - 2))
    outer = if is_entrant { rim } else { inner + ring }
    Wedge {
      line,
      one_in: slice.one_in,
      from,
      to: from + 180.0 / F64(slice.one_in),
      inner,
      outer,
      is_entrant,
    }
  })
}

fn is_own(slice: Slice) -> Bool { end_of(slice.line) == in_person }

fn Wedge.outline(self) -> Text {
  over = "M {point(@from, @outer)} A {@outer} {@outer} 0 0 1 {point(@to, @outer)}"
  "{over} L {point(@to, @inner)} A {@inner} {@inner} 0 0 0 {point(@from, @inner)} Z"
}

fn point(angle: F64, radius: F64) -> Text {
  "{(-radius * angle.to_radians().cos()).to_fixed(1)} {(-radius * angle.to_radians().sin()).to_fixed(1)}"
}
