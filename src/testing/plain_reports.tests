// The slow and obvious way to make a report and to carry it out, for tests to compare with.
import ../fonts { Font }
import ../grids { Grid }
import ../moves { Costs }
import ../rectangles { Limit, Rectangle }
import ../reports { Report, ReportKind, RowCopy }
import ./plain_rectangles { plain_rectangles }
import ./plain_screens { plain_moves, plain_wrong }

// The copies and the rectangles for going from one grid to another of the same size.
pub fn plain_report(
  shown: Grid,
  wanted: Grid,
  font: Font,
  costs: Costs,
  kind: ReportKind,
  limit: Limit?,
) -> (List<RowCopy>, List<Rectangle>) {
  moves = if kind is :plain { [] } else { plain_moves(shown, wanted, costs) }
  copies = moves.map(move => RowCopy {
    source: Rectangle {
      x: move.span.start * font.width,
      y: move.from * font.height,
      width: (move.span.end - move.span.start) * font.width,
      height: font.height,
    },
    y: move.to * font.height,
  })

  rectangles = plain_rectangles(plain_wrong(shown, wanted, moves), limit).map(cells => Rectangle {
    x: cells.x * font.width,
    y: cells.y * font.height,
    width: cells.width * font.width,
    height: cells.height * font.height,
  })

  (copies, rectangles)
}

// Does what a display does, a pixel at a time. The display has the framebuffer's stride.
pub fn carry_out_plainly(report: Report, pixels: [u32], edit display: [u32], stride: Size) {
  for RowCopy { source, y } in report.copies {
    for line in 0..source.height {
      for x in source.x..source.x + source.width {
        display[(y + line) * stride + x] = display[(source.y + line) * stride + x]
      }
    }
  }

  for rectangle in report.rectangles {
    for y in rectangle.y..rectangle.y + rectangle.height {
      for x in rectangle.x..rectangle.x + rectangle.width {
        display[y * stride + x] = pixels[y * stride + x]
      }
    }
  }
}
