// The laws about any sequence of calls, on any number of requests. Each is a function that makes
// the calls, and is named for what its claims promise. Users can't import them.

import ./laws/budget
import ./laws/requests
import ./laws/steering
