// glaze-tiles MATERIALS TARGETS [--tiles N] [--batch GRAMS] [--step GRAMS] [--grid N]
//   [--apart PERCENT] [--csv] [--fired FILE]... [--near PERCENT] [--trace GRAMS]
//
// Surveys a grid of glaze blends, and prints weighing cards for a varied set that meets the
// targets.
import cli
import io
import parallel
import system
import ./cards
import ./census
import ./chart { Frame }
import ./fired { Tile }
import ./gauge { Span }
import ./grid { Divisions }
import ./materials { Materials }
import ./picking { Choice }
import ./ranges
import ./record
import ./sheet { Grams, Mistake }
import ./summary
import ./survey { Survey }
import ./targets
import ./tray { Order, Percent, Tiles, Tray }
import ./weighing { Batch }

// Chooses a varied set of glaze blends to fire as test tiles.
data Options {
  materials: cli.File,     // a CSV file of four materials
  targets: cli.File,       // a CSV file of target ranges
  tiles: Tiles = 30,       // how many tiles there is room for
  batch: Grams = 100,      // the weight of each tile's batch
  step: Grams = 0.1,       // the smallest step that the scale shows
  grid: Divisions = 1000,  // try blends in steps of 1/N of the batch
  apart: Percent = 2,      // any two cards differ in some material by this much of the batch
  csv: Bool,               // print the cards as a record to fill in, in place of the report
  fired: List<cli.File>,   // a record of an earlier firing, with its results
  near: Percent = 5,       // each card is within this much of a good fired tile
  trace: Grams = 0,        // leave a weight under this off a card, and add it to the largest
}

Options is cli.Cli {
  materials as "MATERIALS",
  targets as "TARGETS",
  batch as "--batch GRAMS",
  step as "--step GRAMS",
  apart as "--apart PERCENT",
  fired as "--fired FILE",
  near as "--near PERCENT",
  trace as "--trace GRAMS"
}

data BadInput { message: Text }

// `warning` says why there are fewer cards than tiles, if there are.
data Outcome { report: Text, warning: Text? }

fn read_sheet<T: Owned>(file: cli.File, read: fn(Str) -> T fails Mistake) -> T {
  text = io.read_text(file.path()) catch e { fail BadInput { message: "{e.unquoted()}" } }
  read(text) catch mistake {
    place = if mistake.line is some(line) { "{file.text()}:{line}" } else { "{file.text()}" }
    fail BadInput { message: "{place}: {mistake.message}" }
  }
}

fn read_records(files: [cli.File], powders: Materials) -> List<Tile> {
  // No tile of any record is left out.
  claim if succeeds {
    record.read.calls.size == files.size and every record.read(_, _, _) returned read {
      every tile in read { result.has(tile) }
    }
  }

  var tiles = List<Tile>()
  for file in files {
    more = read_sheet(file, text => record.read(text, powders, tiles))
    tiles.extend(more)
  }

  tiles
}

data Request { powders: Materials, order: Order, divisions: Divisions }

fn read_request(options: Options) -> Request {
  // It has the options that were given, and all that was read from the files.
  claim if succeeds {
    order = result.order
    order.tiles == options.tiles
      and order.batch.weight == options.batch
      and order.batch.step == options.step
      and order.apart == options.apart
      and order.near == options.near
      and order.trace == options.trace
      and (any read_records(_, _) returned read { identical(read, order.fired) })
      and (any materials.read(_, _) returned read { identical(read, result.powders) })
      and (any targets.read(_, _) returned read { identical(read, order.targets) })
  }

  claim if succeeds { result.order.is_for(result.powders) }

  // The grid is the one that was asked for, unless the scale is coarser.
  claim if succeeds {
    result.divisions == min(options.grid, result.order.batch.steps)
  }

  batch = Batch.of(options.batch, options.step)
    else fail BadInput { message: "--batch has to be a whole number of --step, and both above 0" }
  if 4 * options.trace.units > batch.weight.units {
    fail BadInput { message: "--trace can't be more than a quarter of --batch" }
  }

  has_record = options.csv or not options.fired.is_empty()
  record_columns: [Text] = if has_record { record.own_columns } else { [] }
  powders = read_sheet(options.materials, text => materials.read(text, record_columns))
  order = Order {
    tiles: options.tiles,
    batch,
    apart: options.apart,
    targets: read_sheet(options.targets, text => targets.read(text, powders)),
    shelf: materials.by_slot(slot => powders[slot].shelf),
    fired: read_records(options.fired, powders),
    near: options.near,
    trace: options.trace,
  }

  Request { powders, order, divisions: batch.useful_divisions(options.grid) }
}

spec fn is_for_request(filled: Tray, powders: Materials, request: Request) -> Bool {
  identical(filled.order, request.order) and identical(powders, request.powders)
}

// The survey and the cards, which needn't wait for the sweep over every blend. The chart may have
// to, for its frame. `weighing` has the report's last sections.
data Plan { found: Survey, choice: Choice, weighing: List<Text> }

spec fn Plan.is_for(self, request: Request) -> Bool {
  identical(@choice.tray.order, request.order)
    and @found.promising.size == census.count_meeting(request.order.targets, request.divisions)
}

fn make_plan(request: Request) -> Plan {
  proved require request.order.is_for(request.powders)

  // The cards and the counts are for the whole request, just as it was read.
  claim before cards.text(filled, mixed, _) { is_for_request(filled, mixed, request) }
  claim before cards.shelf_text(filled, mixed) { is_for_request(filled, mixed, request) }
  claim result.is_for(request)

  Request { powders, order, divisions } = request
  found = survey.run(powders, order.targets, divisions)
  choice = picking.choose(order, found.promising)
  proof tray.suits_its_powders(choice.tray, powders)
  weighing: List<Text> = if choice.tray.cards.is_empty() {
    []
  } else {
    [cards.text(choice.tray, powders, found.columns), cards.shelf_text(choice.tray, powders)]
  }

  Plan { found, choice, weighing }
}

// The sweep over every blend takes longest, and fills the cores that the plan leaves idle.
fn plan_and_sweep(request: Request) -> (Plan, List<Span>) {
  proved require request.order.is_for(request.powders)
  claim result.0.is_for(request)

  Request { powders, order, divisions } = request
  parallel.both_complete(
    () => make_plan(request),
    () => ranges.overall(powders, survey.columns_for(powders, order.targets), divisions),
  )
}

// The chart frames the promising blends, or all of them if that would show nothing. It goes by the
// cards with their traces, so that leaving those off doesn't move its shading.
fn Plan.frame(self, overall: [Span]) -> Frame? {
  cards = @choice.with_traces
  Frame.around(@found, @found.promising_spans(), cards) else Frame.around(@found, overall, cards)
}

fn Plan.report(self, overall: [Span], powders: Materials, has_fired: Bool) -> Text {
  tiles = @choice.tray.order.fired
  var sections: List<Text> = [summary.text(@found, overall, powders)]
  if has_fired { sections.push(summary.fired_text(tiles)) }
  if @frame(overall) is some(frame) {
    sections.push(chart.text(frame, @found.promising, @choice.tray.numbered(), tiles))
  }

  sections.extend(@weighing)
  sections.join("\n")
}

fn run(options: Options) -> Outcome {
  claim if succeeds { read_request never failed }

  // The plan is for the request that these options gave, with nothing changed on the way.
  claim before read_request(given) { identical(given, options) }
  claim before plan_and_sweep(planned) {
    any read_request(_) returned read { identical(read, planned) }
  }

  claim before record.text(filled, mixed) {
    any read_request(_) returned read { is_for_request(filled, mixed, read) }
  }

  request = read_request(options)
  Request { powders, order, .. } = request
  (plan, overall) = plan_and_sweep(request)
  Choice { tray, shortfall, .. } = plan.choice
  if tray.numbered().last() is some(last) and last.number > fired.highest_number {
    fail BadInput {
      message: "the last card would be tile {last.number}, and a record's numbers stop at {fired.highest_number}",
    }
  }

  Outcome {
    report: if options.csv {
      record.text(tray, powders)
    } else {
      plan.report(overall, powders, not options.fired.is_empty())
    },
    warning: shortfall.map(
      why => "found {tray.cards.size} of {order.tiles.with_noun("tile", "tiles")}: {why.reason}"
    ),
  }
}

fn report_error(exit_code: u8, message: Str) -> u8 {
  io.report(exit_code, "glaze-tiles: {system.unquoted_line(message)}")
}

fn main() -> u8 {
  // The options are those of the command line.
  claim before run(given) {
    any cli.read<Options>(_) returned read { identical(read, given) }
  }

  // Nothing is printed after a mistake in a file or an option.
  claim before io.with_stdout(_) { run returned _ }
  claim never uses Stdout except [io.with_stdout, cli.read, cli.report]

  // Once there is a report, 0 means that it was written, and that there was no warning.
  claim if result == 0 { not run called or io.with_stdout returned _ }
  claim if result == 0 {
    every run(_) returned outcome { outcome.warning is none }
  }

  options = cli.read<Options>("glaze-tiles") catch e { return cli.report(e) }
  outcome = run(options) catch e { return report_error(2, e.message) }
  io.with_stdout(add => add(outcome.report)) catch e {
    return report_error(3, "the output is incomplete: {e}")
  }

  if outcome.warning is some(warning) { report_error(1, warning) } else { 0 }
}
