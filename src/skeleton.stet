// All that's settled about a tube before the profile is placed on it.
import ./miter { Miter }
import ./rings { Ring }
import ./route { Stretch }
import ./spine { Joint }
import ./triangles { Ends }

pub data Skeleton {
  // One for each point of the caller's path that isn't a repeat.
  stretches: List<Stretch>,
  // One for each point of the route, so an arc has several. They have their final frames.
  joints: List<Joint>,
  // One for each joint.
  miters: List<Miter>,
  // One for each joint, and more at a step.
  rings: List<Ring>,
  ends: Ends,
}
