// Decides whether a box's flip is to blame for what runs the wrong way inside it.
import ./context { Context }
import ./details
import ./findings { Cause, Fault, Finding }
import ./layout { Pair }

// Which way some parts run. A part counts as right only if it would be wrong the other way around,
// since that shows that its box isn't reversed as a whole.
pub data Parts {
  has_right: Bool = false,
  has_reversed: Bool = false,  // one runs the wrong way, and no flip has been blamed for it yet
}

fn Parts.add(edit self, other: Parts) {
  @has_right = @has_right or other.has_right
  @has_reversed = @has_reversed or other.has_reversed
}

fn Parts.are_all_reversed(self) -> Bool { @has_reversed and not @has_right }

pub data Evidence {
  all_parts: Parts = Parts {},       // places, padding, arrows, text and pictures
  mirrored_parts: Parts = Parts {},  // just the places, padding and arrows outside marked groups
}

// What one box shows, by its own faults and its children's places.
pub fn Evidence.of(
  pair: Pair,
  context: Context,
  has_right_layout: Bool,
  faults: [Fault],
  placements: [Fault?],
) -> Evidence {
  has_right_arrow = pair.original.arrow is some(:left | :right)
    and pair.edition.arrow == details.expected_arrow(pair.original.arrow, context.direction())
  layout_and_arrow = Parts {
    has_right: has_right_layout or has_right_arrow,
    has_reversed: faults.any(fault => fault.cause is not none and fault.problem is not :backwards)
      or placements.any(placement => placement?.cause is not none),
  }

  faces_forward = details.faces_forward(pair, context)
  var all_parts = Parts { has_right: faces_forward == true, has_reversed: faces_forward == false }
  all_parts.add(layout_and_arrow)
  Evidence {
    all_parts,
    mirrored_parts: if context.keeps_direction { Parts {} } else { layout_and_arrow },
  }
}

pub fn Evidence.add(edit self, other: Evidence) {
  @all_parts.add(other.all_parts)
  @mirrored_parts.add(other.mirrored_parts)
}

pub fn Evidence.has_reversed_part(self) -> Bool {
  @all_parts.has_reversed or @mirrored_parts.has_reversed
}

pub fn Evidence.forget_reversed_parts(edit self) {
  @all_parts.has_reversed = false
  @mirrored_parts.has_reversed = false
}

// `evidence` is from the box and everything inside it.
pub fn is_to_blame(pair: Pair, outer: Context, evidence: Evidence) -> Bool {
  // A marked group that's reflected with its parent needs a flip of its own to turn it back.
  can_be_flipped =
    pair.changes_flip() or (outer.begins_marked_group(pair) and outer.inside(pair).is_reflected)

  // A second flip puts text and marked groups right again, so they can't vouch for the rest.
  is_reversed = evidence.mirrored_parts.are_all_reversed() or evidence.all_parts.are_all_reversed()
  can_be_flipped and is_reversed
}

// What a box's flip affects runs the wrong way, so the mistake begins at that box.
pub fn blame(edit faults: List<Fault>, edit inside: List<Finding>) {
  claim not faults.is_empty()
  claim if every fault in old faults { not fault.is_knock_on } {
    every fault in faults { not fault.is_knock_on }
  }

  if faults.all(fault => fault.cause is none) {
    is_twice = inside.any(finding => finding.faults.any(fault => fault.cause == :mirrored_twice))
    cause: Cause = if is_twice { :mirrored_twice } else { :not_kept }
    faults.push(Fault { problem: :reflected_contents, cause })
  }

  findings.mark_knock_ons(edit inside, fault => fault.cause is not none)
}
