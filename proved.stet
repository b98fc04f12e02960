// This file is only here to have the laws in laws/ proved together, and users can't import it.
//
// What one call does is claimed on that call, in veb.stet or keyed.stet. A law is a function that
// makes real calls, and claims what they do together. README.md names each beside its rule.

// This covers both maps. On their own modules it would stop the release of any library that imports
// them, since Stet doesn't use this package's claims to prove the guards of a library's instances.
must not panic

import ./laws/any_conversion
import ./laws/keyed_moves
import ./laws/keyed_ranges
import ./laws/keyed_single_keys
import ./laws/moves
import ./laws/ranges
import ./laws/single_keys
