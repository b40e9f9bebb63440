// Refuses a map that can be read, but may not describe the ground that was meant.

import system
import ./drawing { Fault }
import ./forest { Forest }

// `place` is a path in the map's file, such as permits[3].outline.
pub data BadOutline { place: Text, fault: Fault }

pub BadOutline is Shown {
  fn text(self) -> LogLine { "{@place}: {system.unquoted_line(@fault.message())}" }
}

pub spec fn has_none(forest: Forest) -> Bool {
  (every permit in forest.permits { drawing.fault_in(permit.outline) is none })
    and (every patch in forest.patches { drawing.fault_in(patch.outline) is none })
}

pub fn refuse_any(forest: Forest) {
  claim succeeds == has_none(forest)

  for i, permit in forest.permits {
    fault = drawing.fault_in(permit.outline) else continue
    fail BadOutline { place: "permits[{i}].outline", fault }
  }

  for i, patch in forest.patches {
    fault = drawing.fault_in(patch.outline) else continue
    fail BadOutline { place: "patches[{i}].outline", fault }
  }
}
