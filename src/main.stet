import cli
import io
import ./design
import ./selection { Brief, Count }
import ./sheet
import ./tile { Edge }
import ./wall { Grid, Span }

// Designs a few edge-matched tiles, lays a wall with them, and writes an SVG of both.
data Options {
  edges: List<Edge>,   // the edge types to use beside blank (stem and stripe, if there are none)
  molds: Count = 8,    // the most molds that you can afford
  columns: Span = 12,  // the wall's width in tiles
  rows: Span = 8,      // the wall's height in tiles
  tries: Count = 24,   // how many times to try laying the wall
  seed: Int = 1,       // another number gives another design
  out: cli.File?,      // where to save the SVG, in place of printing it
}

Options is cli.Cli {
  edges as "EDGE",
  molds as "-m --molds",
  columns as "-c --columns",
  rows as "-r --rows",
  tries as "-t --tries",
  seed as "-s --seed",
  out as "-o --out"
}

fn Options.brief(self) -> Brief {
  Brief {
    grid: Grid { columns: @columns, rows: @rows },
    edges: if @edges.is_empty() { [:stem, :stripe] } else { @edges },
    mold_limit: @molds,
  }
}

fn main() -> u8 {
  // The limits that the design is proved to keep are the ones on the command line.
  claim before design.create(asked, tries, seed) {
    any cli.read<Options> returned given {
      asked.grid.columns == given.columns
        and asked.grid.rows == given.rows
        and asked.mold_limit == given.molds
        and asked.edges == (if given.edges.is_empty() { [:stem, :stripe] } else { given.edges })
        and tries == given.tries
        and seed == given.seed
    }
  }

  // The sheet is drawn from that design, unchanged.
  claim before sheet.svg(drawn) { design.create returned drawn }

  options = cli.read<Options>("tiles") catch e { return cli.report(e) }
  brief = options.brief()
  made = design.create(brief, options.tries, options.seed)
  io.save_or_print(options.out?.path(), add => add(sheet.svg(made))) catch e {
    return io.report(1, "tiles: {e}")
  }

  io.print_error(sheet.summary(made))
  for edge in brief.missing_from(made.wall) {
    io.print_error("tiles: the wall has no {edge.name}. More molds or a larger wall may make room.")
  }

  0
}
