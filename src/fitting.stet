// Chooses how many panels a section needs.
import ./design { Design }
import ./jacket { Jacket }
import ./measure { PanelCount, max_panels }

// Whether none of the section's panels is too large, lacks room for its overlap or lies in a hole.
// Those are all the flags that a panel can have to itself.
pub fn has_sound_panels(jacket: Jacket, section: Size) -> Bool {
  not jacket.flags().any(flag => flag.part == :section(section) and flag.panel is not none)
}

fn will_do(design: Design, section: Size, count: PanelCount) -> Bool {
  has_sound_panels(Jacket(design.with_panels(section, count)), section)
}

// More panels can do worse than fewer, so each count is tried in turn.
pub fn fewest_panels(design: Design, section: Size) -> PanelCount? {
  claim if result is some(count) { will_do(design, section, count) }
  claim every count: PanelCount {
    if result is none or (result is some(fewest) and count < fewest) {
      not will_do(design, section, count)
    }
  }

  for count in 1..max_panels + 1 {
    if will_do(design, section, count) { return count }
  }

  none
}
