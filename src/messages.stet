// Words the warnings, and the reasons for refusing a plan. They all go to standard error.
import io
import ./brief { Brief }
import ./geometry { Bounds }
import ./metres
import ./order_planter { Shortfall }
import ./schedule
import ./stand { Trunk }

// The ways that a run can fail. Each one holds the message for the user.
pub type Failure = bad_input(Text) | write_failed(Text)

pub fn print(message: Str) { io.print_error("forest-stand: {message}") }

pub fn warn_of_ignored_columns(path: Path, headers: [Text]) {
  for header in headers { print("{path}: the column \"{header}\" is ignored") }
}

pub fn warn_of_densities(brief: Brief) {
  for (row, ceiling) in brief.ceilings() {
    cause = match ceiling.cause {
      :spacing => "{metres.short(row.spacing)} m apart"
      :round_step => "--round {metres.short(brief.style.round_step)}"
    }

    most = ceiling.per_hectare.to_fixed(1)
    print("{row.name}: at {cause}, only about {most} fit on a hectare, not {row.density}")
  }
}

pub fn warn_of_missing_trunks(brief: Brief, trunks: [Trunk]) {
  if lowering(brief, trunks.size) is some(change) { print("the mix only fits with {change}") }
  for row, count in schedule.counts(brief.species.size, trunks) {
    if count == 0 {
      print("{brief.species[row].name}: the plan has no trunks of this species")
    }
  }
}

pub fn over_the_limit(brief: Brief, trunks: Int, limit: Int) -> Text {
  numbers = "{trunks.with_commas()} trunks, and the limit is {limit.with_commas()}"
  advice = "If that's right, raise the limit with --max-trunks N"
  if brief.order is some(ordered) and ordered.is_given {
    return "--trunks asks for {numbers}. {advice}"
  }

  bounds = Bounds.around(brief.site.outline)
  (width, height) = (metres.short(bounds.width()), metres.short(bounds.height()))
  "this plan would have about {numbers}. "
    + "The site's width is {width} and its height is {height}, and lengths are in metres. {advice}"
}

pub fn order_does_not_fit(brief: Brief, shortfall: Shortfall) -> Text {
  var message = "the order doesn't fit"
  if lowering(brief, shortfall.wanted.sum()) is some(change) { message.add(", even with {change}") }
  message.add(". ")
  for row, wanted in shortfall.wanted {
    placed = shortfall.placed[row]
    if placed < wanted {
      message.add(
        "{brief.species[row].name}: {wanted.with_commas()} wanted, {placed.with_commas()} placed. "
      )
    }
  }

  finer = if brief.style.round_step > 1 { "a finer --round, " } else { "" }
  message
    + "Try {finer}a lower --trunks, closer spacings, more open ground, or another --patch-size or --seed"
}

// Describes the change, if `total` is under the order's.
fn lowering(brief: Brief, total: Int) -> Text? {
  ordered = try brief.order
  if total == ordered.total { return none }
  "the total lowered from {ordered.total.with_commas()} to {total.with_commas()}"
}
