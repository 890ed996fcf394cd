import cli
import io
import ./brief { Brief }
import ./design { Design }
import ./drawing
import ./messages
import ./mold_names { BadName }
import ./options { Options, OutIsDrawing }
import ./sheet
import ./shelf { Addition, Refusal }
import ./tile

fn main() -> u8 {
  // The limits that the design is proved to keep are the ones on the command line.
  claim before design.create(asked, tries, seed) {
    any cli.read<Options> returned given {
      given.use.is_empty()
        and Options.grid(given) returned asked.grid
        and asked.mold_limit == given.molds
        and asked.edges == (if given.edges.is_empty() { [:stem, :stripe] } else { given.edges })
        and tries == given.tries
        and seed == given.seed
    }
  }

  // With --use, the molds are those that she named, and her edges are the ones on them.
  claim before shelf.lay(asked, molds, tries, seed) {
    any cli.read<Options> returned given {
      given.edges.is_empty()
        and Options.own_molds(given) returned molds
        and Options.grid(given) returned asked.grid
        and asked.mold_limit == given.molds
        and asked.edges == tile.edges_on(molds)
        and tries == given.tries
        and seed == given.seed
    }
  }

  // If the plain mold was added, she's told.
  claim after shelf.lay returned outcome {
    if result == 0 and outcome.added_plain is some(addition) {
      io.print_error(messages.plain_added(addition)) called
    }
  }

  // The sheet is drawn from that design, unchanged.
  claim before sheet.svg(drawn) {
    design.create returned drawn or any shelf.lay returned outcome { outcome.made == drawn }
  }

  // A refusal prints no sheet and leaves --out as it was, since nothing is written without a
  // design.
  claim before io.save_or_print(_, _) { design.create returned _ or shelf.lay returned _ }

  // Her drawing is never overwritten: the sheet only goes to a file that was found to be another.
  claim before io.save_or_print(out, _) {
    any cli.read<Options> returned given {
      if given.shape is some(file) and out is some(path) {
        io.is_same_file(file.path(), path) returned false
      }
    }
  }

  claim never uses files except [files.read, io.save_or_print]

  options = cli.read<Options>("tiles") catch e { return cli.report(e) }
  run(options) catch e {
    return match e {
      BadName(bad) => io.report(2, messages.bad_name(bad.name))
      OutIsDrawing(_) => io.report(2, messages.out_is_drawing)
      drawing.Fault(fault) => io.report(2, messages.bad_drawing(fault))
      Refusal(refusal) => io.report(1, messages.refused(refusal))
      io.Error(error) => io.report(1, messages.file_error(error))
    }
  }

  0
}

fn run(options: Options) {
  // She's only told of the first fault, so the order of these matters.
  own_molds = options.own_molds()
  options.protect_drawing()
  brief = options.brief(own_molds)

  if own_molds.is_empty() {
    made = design.create(brief, options.tries, options.seed)
    write_sheet(made, options.out)
    describe(brief, made)
  } else {
    outcome = shelf.lay(brief, own_molds, options.tries, options.seed)
    write_sheet(outcome.made, options.out)
    describe(brief, outcome.made, outcome.added_plain)
  }
}

// The sheet is printed if there's no file for it.
fn write_sheet(made: Design, out: cli.File?) {
  io.save_or_print(out?.path(), add => add(sheet.svg(made)))
}

fn describe(brief: Brief, made: Design, added_plain: Addition? = none) {
  io.print_error(sheet.summary(made))
  if added_plain is some(addition) { io.print_error(messages.plain_added(addition)) }
  for edge in brief.missing_from(made.wall) { io.print_error(messages.missing_edge(edge)) }
}
