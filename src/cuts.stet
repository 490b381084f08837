// What a cut would run through at each row of a strip.
import ./spans { Span, crosses_any }

// A seam is where two panels touch, so a cut there leaves both whole but has art on either side.
pub type CutKind = in_blank | on_seam | through_panel

pub spec fn kind_at(panels: [Span], row: Int) -> CutKind {
  if crosses_any(panels, row) { return :through_panel }
  ends_one = any above in panels { above.bottom == row }
  begins_one = any below in panels { below.top == row }
  if ends_one and begins_one { :on_seam } else { :in_blank }
}
