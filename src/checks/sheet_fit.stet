// Finds whether the blank is too big for its sheet.
import ../blank { blank_of }
import ../design { Design }
import ../faults { is_oversize }
import ../guarantees { fits_its_sheet }
import ../layout { Layout }
import ../problem { Oversize, Problem, SheetSize }
import ../sizes { in_mm }

pub fn oversize_blank(design: Design, layout: Layout) -> List<Problem> {
  claim result.is_empty() == fits_its_sheet(design, layout)
  claim every problem: Problem { result.has(problem) == is_oversize(design, layout, problem) }

  sheet = design.sheet else return []
  least = (blank_of(layout) else return []).grown(in_mm(sheet.margin))
  needs = SheetSize { width: least.x.size(), height: least.y.size() }
  if needs.width <= in_mm(sheet.width) and needs.height <= in_mm(sheet.height) { return [] }
  [:too_big_for_sheet(Oversize { needs })]
}
