// The command line, and what it asks for.
import cli
import io
import ./brief { Brief, Count }
import ./drawing
import ./mold_names
import ./tile { Edge, Tile }
import ./wall { Grid, Span }

// Designs a few edge-matched tiles, lays a wall with them, and writes an SVG of both.
// For a wall with openings, draw it in a text file and pass that to --shape. Write one line for
// each row, top first and all of one length, with # for a tile and . for an opening.
// To lay the wall from molds that you already have, give --use once for each, with its edges as
// they're printed under it on a sheet: top, right, bottom, left, as in stem,stripe,blank,blank.
// If your molds complete no layout, the plain mold is added. --molds still limits the wall, so
// one of yours may be left out to make room for it.
pub data Options {
  edges: List<Edge>,  // the edge types to use beside blank (stem and stripe, if there are none)
  use: List<cli.AnyText>,  // a mold that you have, in place of EDGE
  molds: Count = 8,  // the most molds that you can afford
  columns: Span?,  // the wall's width in tiles, 12 by default
  rows: Span?,  // the wall's height in tiles, 8 by default
  shape: cli.File?,  // a drawing of the wall, in place of --columns and --rows
  tries: Count = 24,  // how many times to try laying the wall
  seed: Int = 1,  // another number gives another design
  out: cli.File?,  // where to save the SVG, in place of printing it
}
  where shape is none or (columns is none and rows is none),
    "--shape can't be used with --columns or --rows",
    use.is_empty() or edges.is_empty(), "--use can't be used with EDGE"

Options is cli.Cli {
  edges as "EDGE",
  use as "--use EDGES",
  molds as "-m --molds",
  columns as "-c --columns",
  rows as "-r --rows",
  shape as "--shape FILE",
  tries as "-t --tries",
  seed as "-s --seed",
  out as "-o --out"
}

fn Options.grid(self) -> Grid {
  claim if succeeds {
    if @shape is some(file) {
      any io.read(path, _) returned contents {
        path == file.path() and drawing.parse(contents) returned result
      }
    } else {
      result == Grid { columns: @columns else 12, rows: @rows else 8 }
    }
  }

  file = @shape else return Grid { columns: @columns else 12, rows: @rows else 8 }
  drawing.parse(io.read(file.path()))
}

pub data OutIsDrawing {}

// Fails if saving the sheet would replace her drawing.
pub fn Options.protect_drawing(self) {
  file = @shape else return
  out = @out else return
  if io.is_same_file(file.path(), out.path()) { fail OutIsDrawing {} }
}

pub fn Options.own_molds(self) -> List<Tile> {
  claim if succeeds {
    mold_names.are_named_by(result, @use.map(name => name.text()))
  }

  mold_names.parse(@use.map(name => name.text()))
}

pub fn Options.brief(self, own_molds: [Tile]) -> Brief {
  Brief {
    grid: @grid(),
    edges: if not own_molds.is_empty() {
      tile.edges_on(own_molds)
    } else if @edges.is_empty() {
      [:stem, :stripe]
    } else {
      @edges
    },
    mold_limit: @molds,
  }
}
