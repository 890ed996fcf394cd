import cli
import io
import ./brief { Brief, Count }
import ./design
import ./drawing
import ./messages
import ./mold_names
import ./sheet
import ./shelf
import ./tile { Edge, Tile }
import ./wall { Grid, Span }

// Designs a few edge-matched tiles, lays a wall with them, and writes an SVG of both.
// For a wall with openings, draw it in a text file and pass that to --shape. Write one line for
// each row, top first and all of one length, with # for a tile and . for an opening.
// To lay the wall from molds that you already have, give --use once for each, with its edges as
// they're printed under it on a sheet: top, right, bottom, left, as in stem,stripe,blank,blank.
// If your molds complete no layout, the plain mold is added. --molds still limits the wall, so
// one of yours may be left out to make room for it.
data Options {
  edges: List<Edge>,  // the edge types to use beside blank (stem and stripe, if there are none)
  use: List<cli.AnyText>,  // a mold that you have, in place of EDGE
  molds: Count = 8,  // the most molds that you can afford
  columns: Span?,  // the wall's width in tiles, 12 by default
  rows: Span?,  // the wall's height in tiles, 8 by default
  shape: cli.File?,  // a drawing of the wall, in place of --columns and --rows
  tries: Count = 24,  // how many times to try laying the wall
  seed: Int = 1,  // another number gives another design
  out: cli.File?,  // where to save the SVG, in place of printing it
}
  where shape is none or (columns is none and rows is none),
    "--shape can't be used with --columns or --rows",
    use.is_empty() or edges.is_empty(), "--use can't be used with EDGE"

Options is cli.Cli {
  edges as "EDGE",
  use as "--use EDGES",
  molds as "-m --molds",
  columns as "-c --columns",
  rows as "-r --rows",
  shape as "--shape FILE",
  tries as "-t --tries",
  seed as "-s --seed",
  out as "-o --out"
}

fn Options.grid(self) -> Grid {
  claim if succeeds {
    if @shape is some(file) {
      any io.read(path, _) returned contents {
        path == file.path() and drawing.parse(contents) returned result
      }
    } else {
      result == Grid { columns: @columns else 12, rows: @rows else 8 }
    }
  }

  file = @shape else return Grid { columns: @columns else 12, rows: @rows else 8 }
  drawing.parse(io.read(file.path()))
}

fn Options.would_replace_drawing(self) -> Bool {
  file = @shape else return false
  out = @out else return false
  io.is_same_file(file.path(), out.path())
}

fn Options.own_molds(self) -> List<Tile> {
  claim if succeeds {
    mold_names.are_named_by(result, @use.map(name => name.text()))
  }

  mold_names.parse(@use.map(name => name.text()))
}

fn Options.brief(self, own_molds: [Tile]) -> Brief {
  Brief {
    grid: @grid(),
    edges: if not own_molds.is_empty() {
      tile.edges_on(own_molds)
    } else if @edges.is_empty() {
      [:stem, :stripe]
    } else {
      @edges
    },
    mold_limit: @molds,
  }
}

fn main() -> u8 {
  // The limits that the design is proved to keep are the ones on the command line.
  claim before design.create(asked, tries, seed) {
    any cli.read<Options> returned given {
      given.use.is_empty()
        and Options.grid(given) returned asked.grid
        and asked.mold_limit == given.molds
        and asked.edges == (if given.edges.is_empty() { [:stem, :stripe] } else { given.edges })
        and tries == given.tries
        and seed == given.seed
    }
  }

  // With --use, the molds are those that she named, and her edges are the ones on them.
  claim before shelf.lay(asked, molds, tries, seed) {
    any cli.read<Options> returned given {
      given.edges.is_empty()
        and Options.own_molds(given) returned molds
        and Options.grid(given) returned asked.grid
        and asked.mold_limit == given.molds
        and asked.edges == tile.edges_on(molds)
        and tries == given.tries
        and seed == given.seed
    }
  }

  // If the plain mold was added, she's told.
  claim after shelf.lay returned outcome {
    if result == 0 and outcome.added_plain is some(addition) {
      io.print_error(messages.plain_added(addition)) called
    }
  }

  // The sheet is drawn from that design, unchanged.
  claim before sheet.svg(drawn) {
    design.create returned drawn or any shelf.lay returned outcome { outcome.made == drawn }
  }

  // A refusal prints no sheet and leaves --out as it was, since nothing is written without a
  // design.
  claim before io.save_or_print(_, _) { design.create returned _ or shelf.lay returned _ }

  // Her drawing is never overwritten: the sheet only goes to a file that was found to be another.
  claim before io.save_or_print(out, _) {
    any cli.read<Options> returned given {
      if given.shape is some(file) and out is some(path) {
        io.is_same_file(file.path(), path) returned false
      }
    }
  }

  claim never uses files except [files.read, io.save_or_print]

  options = cli.read<Options>("tiles") catch e { return cli.report(e) }
  own_molds = options.own_molds() catch e {
    return io.report(
      2,
      "tiles: --use: {quoted_line(e.name)} isn't four edge types with commas between them (see --help)",
    )
  }

  would_replace_drawing = options.would_replace_drawing() catch e {
    return io.report(1, "tiles: {e}")
  }

  if would_replace_drawing {
    return io.report(
      2,
      "tiles: --out is the same file as --shape, and would replace your drawing (see --help)",
    )
  }

  brief = options.brief(own_molds) catch e {
    return match e {
      io.Error(reason) => io.report(1, "tiles: {reason}")
      drawing.Fault(fault) => io.report(2, "tiles: --shape: {fault}")
    }
  }

  shelf.Outcome { made, added_plain } = if own_molds.is_empty() {
    shelf.Outcome { made: design.create(brief, options.tries, options.seed), added_plain: none }
  } else {
    shelf.lay(brief, own_molds, options.tries, options.seed) catch e {
      return io.report(1, messages.refused(e))
    }
  }

  io.save_or_print(options.out?.path(), add => add(sheet.svg(made))) catch e {
    return io.report(1, "tiles: {e}")
  }

  io.print_error(sheet.summary(made))
  if added_plain is some(addition) { io.print_error(messages.plain_added(addition)) }
  for edge in brief.missing_from(made.wall) {
    io.print_error("tiles: the wall has no {edge.name}. More molds or a larger wall may make room.")
  }

  0
}
