// Lays out a whole plate.
import ../art/flight_view
import ../art/geometry { rectangle }
import ../art/shapes { ink, paper }
import ../art/side_view
import ../rules/plate { Block, Plate }
import ../rules/scale { Scale }
import ../rules/plumage { Plumage }
import ../rules/study { Study }
import ../rules/traits { Standard }
import ./flight
import ./formats { Format }
import ./headings { heading }
import ./mark_table
import ./pair_key
import ./season_bars
import ./silhouettes
import ./strips { Strip, gap, rule, stack, text }

pub data Section { key block: Block, strips: List<Strip> }
pub data Sheet { format: Format, title: Strip, sections: List<Section>, pair_key: List<Strip> }

spec fn is_to_scale(drawn: F64, bird: Plumage, measure: Standard, by: Scale) -> Bool {
  bird.range(measure) is some(recorded) and identical(drawn, by.units(recorded.middle()))
}

pub fn lay_out(plate: Plate, study: Study, format: Format) -> Sheet {
  // A plate has just one scale, and every bird and every scale bar is drawn by it.
  claim Scale.fitting.calls.size <= 1
  claim before side_view.draw(bird, length) {
    last Scale.fitting returned one and is_to_scale(length, bird, :length, one)
  }

  claim before flight_view.draw(bird, length, span) {
    last Scale.fitting returned one
      and is_to_scale(length, bird, :length, one)
      and is_to_scale(span, bird, :wingspan, one)
  }

  claim before headings.heading_with_scale(_, _, used) {
    last Scale.fitting returned one and used == one
  }

  scale = format.scale_for(study.birds, plate.blocks.has(:flight))
  sections = plate.blocks.map(block => {
    drawn = match block {
      :silhouettes => silhouettes.lay_out(study, format, scale, plate.is_solid)
      :seasons => season_bars.lay_out(study, format)
      :comparison => mark_table.lay_out(study, format)
      :flight => flight.lay_out(study, format, scale)
      :note => note(plate.note, format)
    }

    Section { block, strips: drawn }
  })

  title = stack([text(plate.name(), :title, format.width), gap(6), rule(format.width, ink), gap(1)])
  Sheet { format, title, sections, pair_key: pair_key.lay_out(plate, study, format) }
}

fn note(words: Str, format: Format) -> List<Strip> {
  if words.is_blank() { return [] }
  paragraphs = words.lines().map(line => stack([text(line, :prose, format.width), gap(4)]))
  [heading("Notes", format)] + paragraphs
}

pub fn Sheet.strips(self) -> List<Strip> {
  [@title] + @sections.flat_map(section => section.strips) + @pair_key
}

// The plate as one strip, with its paper and its margins.
pub fn Sheet.in_one_piece(self) -> Strip {
  content = stack(@strips())
  height = (content.height + 2.0 * @format.margin).ceil()
  var whole = Strip { height }
  whole.draw(rectangle(0, 0, @format.outer_width(), height), paper)
  whole.place(content, @format.margin, @format.margin)
  whole
}
