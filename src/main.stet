// forest-stand SITE SPECIES [OPTIONS]
//
// Reads the two files, plants the site, saves the plan and prints a count for each species.
import cli
import file_changes
import file_details
import io
import ./brief { Brief }
import ./density { Clumping }
import ./drawing
import ./messages { Failure }
import ./metres { Metres }
import ./saving { Output }
import ./schedule
import ./site_file
import ./species
import ./stand { Trunk }
import ./style { Style }

// `run` says what may be saved and where, and this leaves no other way to change a file.
claim never uses files except [run]

type TrunkCount = Int where it >= 1, "must be at least 1"

// Plans a woodland with natural clumps and patches of species.
data Options {
  site: cli.File,  // a JSON file with the outline and the exclusion areas
  species: cli.File,  // a CSV file with the columns name, spacing, density and perhaps mix
  svg: cli.File,  // where to save the drawing
  csv: cli.File,  // where to save the list of trunks
  seed: Int = 1,  // each seed gives a different plan
  clumping: Clumping = 0.7,  // from 0 for even planting to 1 for thickets and glades
  patch_size: Metres?,  // the width of a species patch, fitted to the site by default
  clump_size: Metres?,  // the distance between thickets, fitted to the site by default
  round_step: Metres = 0.001,  // make each trunk's x and y a whole multiple of this step
  trunks: TrunkCount?,  // plant exactly this many trunks
  max_trunks: TrunkCount = 2_000_000,  // refuse a plan that's estimated to have more trunks
}

Options is cli.Cli {
  site as "SITE"
  species as "SPECIES"
  patch_size as "--patch-size METRES"
  clump_size as "--clump-size METRES"
  round_step as "--round METRES"
  trunks as "--trunks N"
  max_trunks as "--max-trunks N"
}

fn Options.style(self) -> Style {
  claim result.patch_size == @patch_size.map(size => size.units)
  claim result.clump_size == @clump_size.map(size => size.units)
  claim result.round_step == @round_step.units

  Style {
    seed: @seed,
    clumping: @clumping,
    patch_size: @patch_size.map(size => metres.to_length(size)),
    clump_size: @clump_size.map(size => metres.to_length(size)),
    round_step: metres.to_length(@round_step),
  }
}

fn read_input(path: Path) -> Text {
  io.read_text(path) catch e { fail Failure.bad_input(e.unquoted()) }
}

fn refuse_if_too_large(brief: Brief, limit: TrunkCount) {
  claim succeeds == (brief.expected_trunks() <= limit)

  trunks = brief.expected_trunks()
  if trunks > limit {
    fail Failure.bad_input(messages.over_the_limit(brief, trunks, limit))
  }
}

fn read_brief(site_path: Path, species_path: Path, style: Style, total: TrunkCount?) -> Brief {
  // The same files and options give the same brief, since a claim can only call code whose result
  // depends on its arguments alone.
  claim if succeeds {
    any io.read_text(first, _) returned site_text {
      any io.read_text(second, _) returned species_text {
        first == site_path
          and second == species_path
          and site_file.parse(site_text) returns site
          and species.parse(species_text) returns all
          and species.parse_mix(species_text) returns mix
          and identical(result, Brief(site, all, style, mix, total))
      }
    }
  }

  site = site_file.parse(read_input(site_path)) catch site_file.Invalid(e) {
    fail Failure.bad_input("{site_path}: {e.message}")
  }

  text = read_input(species_path)
  (all, mix, ignored) = (
    species.parse(text),
    species.parse_mix(text),
    species.ignored_headers(text),
  ) catch e {
    fail Failure.bad_input("{species_path}: {e.message}")
  }

  messages.warn_of_ignored_columns(species_path, ignored)
  Brief(site, all, style, mix, total)
}

fn run(options: Options) {
  // The site and the species table are never overwritten or removed.
  claim never uses files except [
    files.read,
    io.save_or_print,
    file_changes.save_by_writer,
    file_changes.Writer.add,
    file_changes.Writer.sync,
    io.save,
    io.remove,
  ]
  claim before io.save_or_print(out, _) {
    out is some(path)
      and io.is_same_file(path, options.site.path()) returned false
      and io.is_same_file(path, options.species.path()) returned false
  }

  claim before file_changes.save_by_writer(path, _, _) {
    io.is_same_file(path, options.site.path()) returned false
      and io.is_same_file(path, options.species.path()) returned false
  }

  claim before io.save(path, _, _) {
    io.is_same_file(path, options.site.path()) returned false
      and io.is_same_file(path, options.species.path()) returned false
  }

  claim before io.remove(removed, _) {
    last file_details.resolve_link(path) returned target
      and removed == target
      and io.is_same_file(path, options.site.path()) returned false
      and io.is_same_file(path, options.species.path()) returned false
  }

  // Nothing over the limit is planted.
  claim before Brief.plant(brief) { brief.expected_trunks() <= options.max_trunks }

  // What's saved is the whole planting of the user's files.
  claim if succeeds { save_plan returned _ }
  claim save_plan.calls.size <= 1
  claim never uses files except [files.read, save_plan]
  claim before save_plan(brief, trunks, svg_path, csv_path) {
    svg_path == options.svg.path()
      and csv_path == options.csv.path()
      and brief.plant() returns planted
      and trunks == planted
      and last read_brief(site_path, species_path, chosen, total) returned read
      and identical(brief, read)
      and site_path == options.site.path()
      and species_path == options.species.path()
      and identical(chosen, options.style())
      and total == options.trunks
  }

  // The numbers that the CSV gives, here in millimetres, are whole multiples of the --round step.
  claim before save_plan(brief, trunks, _, _) {
    every trunk in trunks {
      (brief.site.origin.0 + trunk.position.x) % options.round_step.units == 0
        and (brief.site.origin.1 + trunk.position.y) % options.round_step.units == 0
    }
  }

  site_path = options.site.path()
  species_path = options.species.path()
  svg_path = options.svg.path()
  csv_path = options.csv.path()
  brief = read_brief(site_path, species_path, options.style(), options.trunks)
  refuse_if_too_large(brief, options.max_trunks)
  for input in [site_path, species_path] {
    saving.refuse_to_overwrite(svg_path, input)
    saving.refuse_to_overwrite(csv_path, input)
  }

  saving.refuse_to_overwrite(csv_path, svg_path)
  messages.warn_of_densities(brief)
  trunks = brief.plant() catch shortfall {
    fail Failure.bad_input(messages.order_does_not_fit(brief, shortfall))
  }

  save_plan(brief, trunks, svg_path, csv_path)
  messages.warn_of_missing_trunks(brief, trunks)
}

fn save_plan(brief: Brief, trunks: [Trunk], svg_path: Path, csv_path: Path) {
  // The drawing, the CSV and the printed counts are all made from the same trunks.
  claim saving.save_both.calls.size <= 1
  claim before saving.save_both(svg, csv) {
    svg.path == svg_path
      and svg.text == drawing.svg(brief.site, brief.species, trunks)
      and csv.path == csv_path
      and csv.text == schedule.trunk_csv(brief.site, brief.species, trunks)
  }

  claim if succeeds {
    saving.save_both returned _
      and io.write_stdout(schedule.count_table(brief.species, trunks)) returned _
  }

  saving.save_both(
    Output { path: svg_path, text: drawing.svg(brief.site, brief.species, trunks) },
    Output { path: csv_path, text: schedule.trunk_csv(brief.site, brief.species, trunks) },
  )

  io.write_stdout(schedule.count_table(brief.species, trunks)) catch e {
    fail Failure.write_failed("the counts weren't printed: {e}")
  }
}

fn main() -> u8 {
  options = cli.read<Options>("forest-stand") catch e { return cli.report(e) }
  run(options) catch failure {
    (exit_code, message) = match failure {
      :bad_input(text) => (u8(2), text)
      :write_failed(text) => (u8(3), text)
    }

    messages.print(message)
    return exit_code
  }

  0
}
