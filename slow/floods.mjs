#!/usr/bin/env node
// Floods in which no letters come twice. The one that's all for one department takes 120,000 requests.
import { longLetters, withFlood } from "../test/support/flood.mjs"

await withFlood({ members: 12, departments: 50, lettersFor: longLetters })
await withFlood({ members: 12, departments: 1, lettersFor: longLetters })
