// A chance, traced down from the shared ancestors.
import locale
import ../../share/chances { Share, in_person, passes_through, path_of, trace_down }
import ../../share/tree { Line, Tree, end_of }
import ../../src/family { Family }

pub view ChanceTrace(everyone: Family, line: Line) {
  name = everyone.tree.name_of(end_of(line))
  is_vacant = not everyone.entrants.any(entrant => passes_through(entrant, line))
  others = everyone.entrants.filter(entrant => end_of(entrant) != end_of(line))
  entrants = if is_vacant { others + [line] } else { everyone.entrants }
  shares = trace_down(entrants, path_of(line))
    .filter(share => end_of(share.line) != in_person or share.ways > 1)
  chance = in_words(shares.last()?.one_in else 1)

  <p class="chance">
    if is_vacant and everyone.entrants.any(entrant => end_of(entrant) == end_of(line)) {
      "{name} has entered through another line. Through this one, their chance would be {chance}."
    } else if is_vacant {
      "Nobody in this line is taking part. If one did, their chance of being drawn first would be {chance}."
    } else if entrants.has(line) {
      "{name}'s chance of being drawn first is " <strong>{chance}</strong> "."
    } else {
      "Those who descend from {name} share a chance of " <strong>{chance}</strong> "."
    }
  </p>
  <ol class="trace">
    <li>
      <div>{everyone.tree.name_of(line[0])}<small>"The shared ancestors"</small></div>
      <b>"The whole"</b>
    </li>
    for share in shares key share.line.size {
      <li>
        <div>{line_name(everyone.tree, share.line)}<small>{division(share)}</small></div>
        <b>"1 in {share.one_in}"</b>
      </li>
    }
  </ol>
}

fn in_words(one_in: Int) -> Text {
  "1 in {one_in} ({locale.percent(1.0 / F64(one_in), max_decimals: 1)})"
}

fn line_name(family_tree: Tree, line: Line) -> Text {
  if end_of(line) == in_person {
    return "{family_tree.name_of(line[line.size - 2])}, in person"
  }

  family_tree.name_of(end_of(line))
}

fn division(share: Share) -> Text {
  if share.ways == 1 {
    "The only line taking part"
  } else {
    "One of {share.ways} lines taking part"
  }
}
