// The marks on a piece's slopes: where they run, how they're drawn, and the words that explain
// them. `Section`, in rules/piece.stet, says which slopes have them.
import ../rules/piece { Piece, Section }
import ./geometry { Point, line_along, svg_points }

// A marked section's `wanted` and `unaltered` slopes, as lines that start at its foot.
pub data Mark {
  key index: Size,
  is_replaced: Bool,
  is_from_sample: Bool,
  wanted: List<Point>,
  unaltered: List<Point>,
}

pub fn mark_on(piece: Piece, index: Size) -> Mark? {
  section = piece.sections[index]
  if not section.is_marked() { return none }
  Mark {
    index,
    is_replaced: section.is_replaced(),
    is_from_sample: section.is_from_sample(),
    wanted: line_along(section.wanted, piece, index),
    unaltered: line_along(section.unaltered, piece, index),
  }
}

pub fn marks_of(piece: Piece, first: Size = 0) -> List<Mark> {
  var marks = List<Mark>()
  for index in first..piece.sections.size {
    if mark_on(piece, index) is some(mark) { marks.push(mark) }
  }

  marks
}

// An alteration can leave a mark well clear of the fabric, so a picture has to make room for these
// points. Slope A's mark never comes loose, since that slope isn't altered and none is below it.
pub fn loose_marks(piece: Piece) -> List<Point> {
  if not piece.is_altered() { return [] }
  marks_of(piece, first: 1).flat_map(mark => mark.wanted + mark.unaltered)
}

// For use inside an <svg>. A replaced slope is red where it was wanted, and has green dashes along
// `unaltered`, which is then the nearest that can be knitted. One from the sample has a hollow blue
// line along `unaltered`, with room for any green inside it.
pub view Marks(marks: [Mark]) {
  for mark in marks {
    (wanted, unaltered) = (svg_points(mark.wanted), svg_points(mark.unaltered))
    if mark.is_replaced {
      <polyline class="casing" points={unaltered}/>
      <polyline class="casing" points={wanted}/>
    }
    if mark.is_from_sample {
      <polyline class="from-sample" points={unaltered}/>
      <polyline class="hollow" points={unaltered}/>
    }
    if mark.is_replaced {
      <polyline class="unknittable" points={wanted}/>
      <polyline class="nearest" points={unaltered}/>
    }
  }
}

// For the caption of a picture that shows these sections.
pub view MarkKey(shown: [Section]) {
  <span class="mark-key">
    if shown.any(section => section.is_replaced()) {
      "On the fabric, a red line is a slope too flat to knit, and green dashes are the nearest "
      "knittable one. "
    }
    if shown.any(section => section.is_from_sample()) {
      "A hollow blue line is a slope that was too flat in the sample."
    }
  </span>
}
