#!/usr/bin/env node
// A flood that's all for one department, in which no letters come twice. It takes 120,000 requests.
import { longLetters, withFlood } from "../test/support/flood.mjs"

await withFlood({ members: 12, departments: 1, lettersFor: longLetters })
