// One straight length of a town wall. A street may pass through it, which makes a gate.
import ./era { Month }
import ./geometry { Segment }
import ./polygon { Polygon }
import ./treasury { Crowns }

// `footing` is the ground that it stands on, with room for a ditch.
pub data Wall { line: Segment, footing: Polygon, built: Month, price: Crowns }
