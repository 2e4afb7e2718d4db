// The rule for a stroke's width where other strokes cover it, or other passes of its own.
//
// There it's as wide as it is where it comes clear of them, or the wider of the two if it comes
// clear on both sides. The ink alone can't say where that is, so this looks at the other lines.

import ./nearest { wider_of_nearest }
import ./overlap { Overlaps, Progress }
import ./shape { Shape }
import ./stroke { Point }

// What the ink alone shows of a short, straight part of a stroke.
pub data Section {
  from: Point,
  to: Point,
  along: F64,
  // The distance to the nearer edge at the side, and the last ink within that on each side.
  room: F64,
  edges: [Point; 2],
  // The reach if the stroke meets no other.
  reach: F64,
  // The reach if it's clear of the others here, or none if the ink shows that it isn't.
  full_reach: F64?,
  // How far from its line it's taken to cover the others.
  radius: F64,
  // Whether the ink ends sooner ahead or behind than it does at the side.
  is_at_tip: Bool,
}

fn Section.middle(self) -> Point { @from.toward(@to, 0.5) }

// Returns a reach for each section of each of a letter's strokes.
pub fn reaches(strokes: [List<Section>], shape: Shape) -> List<List<F64>> {
  overlaps = overlaps_of(strokes, shape)
  List.filled_by(strokes.size, stroke => {
    covers = strokes[stroke].map(section => cover_of(section, (stroke, section.along), overlaps))
    stroke_reaches(strokes[stroke], covers)
  })
}

fn overlaps_of(strokes: [List<Section>], shape: Shape) -> Overlaps {
  var places = List<Point>()
  for sections in strokes {
    for section in sections {
      places.extend([section.middle(), section.edges[0], section.edges[1]])
    }
  }

  var overlaps = Overlaps(shape, places)
  for stroke, sections in strokes { add_stroke(edit overlaps, stroke, sections) }
  overlaps
}

// Discs that are the root of their radius apart still make an edge that's smooth to within a
// fraction of a pixel. So a wide stroke needs few of them.
fn add_stroke(edit overlaps: Overlaps, stroke: Int, sections: [Section]) {
  var latest = sections[0]
  for i, section in sections {
    Section { from, to, along, radius, .. } = section
    if radius == 0.0 { continue }
    if i == 0 { overlaps.add_ink(from, radius, (stroke, along)) }
    if i == sections.size - 1 { overlaps.add_ink(to, radius, (stroke, along)) }
    if i == 0 or radius > latest.radius + 0.5 or along - latest.along > radius.sqrt() {
      overlaps.add_ink(section.middle(), radius, (stroke, along))
      latest = section
    }
  }
}

// Whether a section's line is in other ink, and how many of its two edges are.
data Cover { has_line: Bool, edge_count: Int }

fn Cover.is_total(self) -> Bool { @edge_count == 2 }

fn cover_of(section: Section, now: Progress, overlaps: Overlaps) -> Cover {
  Cover {
    has_line: overlaps.is_covered(section.middle(), now),
    edge_count: section.edges.count(edge => overlaps.is_covered(edge, now)),
  }
}

fn stroke_reaches(sections: [Section], covers: [Cover]) -> List<F64> {
  if covers.all(cover => cover.edge_count == 0) { return sections.map(section => section.reach) }

  clearings = wider_of_nearest(clear_sections(sections, covers), Clearing {}, wider)
  List.filled_by(sections.size, i => {
    (section, Clearing { reach, is_past_tip }) = (sections[i], clearings[i])
    by_rule = min(section.room, reach)

    // A stroke that comes clear only at its tips, or not at all, may be wider than they are. So may
    // one that still has an edge of its own here.
    if is_past_tip and covers[i].is_total() { by_rule } else { max(by_rule, section.reach) }
  })
}

// A place where a stroke is clear of the others, and its reach there.
data Clearing { reach: F64 = 0.0, is_past_tip: Bool = false }

fn wider(a: Clearing, b: Clearing) -> Clearing {
  Clearing { reach: max(a.reach, b.reach), is_past_tip: a.is_past_tip or b.is_past_tip }
}

// A stroke is clear where it has an edge of its own. But the others' ink is known only roughly, and
// deep inside it a look may slip past that. So the line has to come out too, in the same stretch.
fn clear_sections(sections: [Section], covers: [Cover]) -> List<Clearing?> {
  var clear: List<Clearing?> = List.filled_by(sections.size, i => {
    if covers[i].is_total() { return none }
    Clearing { reach: try sections[i].full_reach, is_past_tip: not sections[i].is_at_tip }
  })

  var first = 0
  for end in 0..=clear.size {
    if end < clear.size and clear[end] is not none { continue }
    if covers[first..end].all(cover => cover.has_line) {
      for i in first..end { clear[i] = none }
    }

    first = end + 1
  }

  clear
}
