import cli
import io
import ./design
import ./drawing
import ./selection { Brief, Count }
import ./sheet
import ./tile { Edge }
import ./wall { Grid, Span }

// Designs a few edge-matched tiles, lays a wall with them, and writes an SVG of both.
// For a wall with openings, draw it in a text file and pass that to --shape. Write one line for
// each row, top first and all of one length, with # for a tile and . for an opening.
data Options {
  edges: List<Edge>,  // the edge types to use beside blank (stem and stripe, if there are none)
  molds: Count = 8,   // the most molds that you can afford
  columns: Span?,     // the wall's width in tiles, 12 by default
  rows: Span?,        // the wall's height in tiles, 8 by default
  shape: cli.File?,   // a drawing of the wall, in place of --columns and --rows
  tries: Count = 24,  // how many times to try laying the wall
  seed: Int = 1,      // another number gives another design
  out: cli.File?,     // where to save the SVG, in place of printing it
}
  where shape is none or (columns is none and rows is none),
    "--shape can't be used with --columns or --rows"

Options is cli.Cli {
  edges as "EDGE",
  molds as "-m --molds",
  columns as "-c --columns",
  rows as "-r --rows",
  shape as "--shape FILE",
  tries as "-t --tries",
  seed as "-s --seed",
  out as "-o --out"
}

fn Options.grid(self) -> Grid {
  file = @shape else return Grid { columns: @columns else 12, rows: @rows else 8 }
  drawing.parse(io.read(file.path()))
}

fn Options.brief(self) -> Brief {
  Brief {
    grid: @grid(),
    edges: if @edges.is_empty() { [:stem, :stripe] } else { @edges },
    mold_limit: @molds,
  }
}

fn main() -> u8 {
  // The limits that the design is proved to keep are the ones on the command line.
  claim before design.create(asked, tries, seed) {
    any cli.read<Options> returned given {
      is_her_wall = if given.shape is some(file) {
        any io.read(path, _) returned contents {
          path == file.path() and drawing.parse(contents) returned asked.grid
        }
      } else {
        asked.grid == Grid { columns: given.columns else 12, rows: given.rows else 8 }
      }

      is_her_wall
        and asked.mold_limit == given.molds
        and asked.edges == (if given.edges.is_empty() { [:stem, :stripe] } else { given.edges })
        and tries == given.tries
        and seed == given.seed
    }
  }

  // The sheet is drawn from that design, unchanged.
  claim before sheet.svg(drawn) { design.create returned drawn }

  // A refusal prints no sheet and leaves --out as it was, since nothing is written without a
  // design.
  claim before io.save_or_print(_, _) { design.create returned _ }
  claim never uses files except [files.read, io.save_or_print]

  options = cli.read<Options>("tiles") catch e { return cli.report(e) }
  brief = options.brief() catch e {
    return match e {
      io.Error(reason) => io.report(1, "tiles: {reason}")
      drawing.Fault(fault) => io.report(2, "tiles: --shape: {fault}")
    }
  }

  made = design.create(brief, options.tries, options.seed)
  io.save_or_print(options.out?.path(), add => add(sheet.svg(made))) catch e {
    return io.report(1, "tiles: {e}")
  }

  io.print_error(sheet.summary(made))
  for edge in brief.missing_from(made.wall) {
    io.print_error("tiles: the wall has no {edge.name}. More molds or a larger wall may make room.")
  }

  0
}
