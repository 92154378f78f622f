// Laws about several calls. This module is only here for its proofs, and users can't import it.

// Each of these has the laws on one subject, which are `pub`, and then the helpers that they need.
part laws/undoing
part laws/order
part laws/tracking
part laws/shrinking
part laws/saving
part laws/estimating
part laws/searching

// These have the helpers that several subjects share.
part laws/steps, laws/calls

import bytes
import ./counters { Row }
import ./counts { Counts, count_in }
import ./hashing { Fingerprint, KeyHash }
import ./joinsize { AnyKey, CannotShrink, Confidence, Count, Shape, Sketch, TrackedKey }
import ./keys { key_effect }
import ./margins
import ./rest { Rest }
