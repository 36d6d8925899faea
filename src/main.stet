// forest-stand SITE SPECIES [OPTIONS]
//
// Reads the two files, plants the site, saves the plan and prints a count for each species.
import cli
import io
import ./density { Clumping }
import ./drawing
import ./metres { Metres }
import ./planter { Design, Style }
import ./schedule
import ./site_file
import ./species { Species }

// Plans a woodland with natural clumps and patches of species.
data Options {
  site: cli.File,            // a JSON file with the outline and the exclusion areas
  species: cli.File,         // a CSV file with the columns name, spacing and density
  svg: cli.File,             // where to save the drawing
  csv: cli.File,             // where to save the list of trunks
  seed: Int = 1,             // each seed gives a different plan
  clumping: Clumping = 0.7,  // from 0 for even planting to 1 for thickets and glades
  patch_size: Metres?,       // the width of a species patch, fitted to the site by default
  clump_size: Metres?,       // the distance between thickets, fitted to the site by default
}

Options is cli.Cli {
  site as "SITE"
  species as "SPECIES"
  patch_size as "--patch-size METRES"
  clump_size as "--clump-size METRES"
}

fn Options.style(self) -> Style {
  Style {
    seed: @seed,
    clumping: @clumping,
    patch_size: @patch_size.map(size => metres.to_length(size)),
    clump_size: @clump_size.map(size => metres.to_length(size)),
  }
}

// The ways that a run can fail. Each one holds the message for the user.
type Failure = bad_input(Text) | write_failed(Text)

fn read_input(path: Path) -> Text {
  io.read_text(path) catch e { fail Failure.bad_input(e.unquoted()) }
}

fn read_design(site_path: Path, species_path: Path, style: Style) -> Design {
  site = site_file.parse(read_input(site_path)) catch site_file.Invalid(e) {
    fail Failure.bad_input("{site_path}: {e.message}")
  }

  all = species.parse(read_input(species_path)) catch species.Invalid(e) {
    fail Failure.bad_input("{species_path}: {e.message}")
  }

  Design(site, all, style)
}

fn refuse_to_overwrite(output: Path, input: Path) {
  is_same = io.is_same_file(output, input) catch e { fail Failure.write_failed(e.unquoted()) }
  if is_same {
    fail Failure.bad_input("saving {output} would overwrite {input}")
  }
}

fn save(path: Path, text: Str) {
  io.save_or_print(path, add => add(text)) catch e { fail Failure.write_failed(e.unquoted()) }
}

fn warn_if_too_dense(row: Species) {
  most = density.most_that_fit(row)
  if row.density <= most { return }
  spacing = metres.short(row.spacing)
  print_message(
    "{row.name}: at {spacing} m apart, only about {most.to_fixed(1)} fit on a hectare, not {row.density}"
  )
}

fn run(options: Options) {
  site_path = options.site.path()
  species_path = options.species.path()
  svg_path = options.svg.path()
  csv_path = options.csv.path()
  design = read_design(site_path, species_path, options.style())
  for input in [site_path, species_path] {
    refuse_to_overwrite(svg_path, input)
    refuse_to_overwrite(csv_path, input)
  }

  refuse_to_overwrite(csv_path, svg_path)
  for row in design.species { warn_if_too_dense(row) }

  trunks = design.plant()
  save(svg_path, drawing.svg(design.site, design.species, trunks))

  // If the file is new, two names for it can only be recognized now that it exists.
  refuse_to_overwrite(csv_path, svg_path)
  save(csv_path, schedule.trunk_csv(design.site, design.species, trunks))
  io.write_stdout(schedule.count_table(design.species, trunks)) catch e {
    fail Failure.write_failed("the counts weren't printed: {e}")
  }
}

fn print_message(message: Str) { io.print_error("forest-stand: {message}") }

fn main() -> u8 {
  options = cli.read<Options>("forest-stand") catch e { return cli.report(e) }
  run(options) catch failure {
    (exit_code, message) = match failure {
      :bad_input(text) => (u8(2), text)
      :write_failed(text) => (u8(3), text)
    }

    print_message(message)
    return exit_code
  }

  0
}
