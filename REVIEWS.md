# Reviews

The owner has settled the questions below as the app works today. The bugs have been fixed, apart from the unexplained `Ph.D.`, which README.md gives as a limit.

## 2027-01-08, at f0e5cae

I read the code, and tried the built server by its calls and in Chromium.
- **Memos:** about fifty, with ties, clashes, times, links, emoji, other scripts and markup, and one with 20,000 acronyms. No memo was sent or stored, or left for the next person at the browser.
- **Callers:** a visitor, another department's editor, an admin, a forged preview, and odd addresses for joining.
- **Importing and undoing:** 6,000 generated cells, a download of 584 awkward meanings read back in, four undos at once after the server was killed, 40 races between imports and then between an undo and an approval, a reply lost for 45 seconds, and a phone's screen.

I found three bugs, all on the Read screen, and none in permissions, saved data or undoing.

### Bugs

In each, Finance has PO approved as "Purchase order" and Sales has it as "Product owner". HR and PM are company-wide. The reader is in Sales, and the memo is from Finance.

**1. An acronym, a time or a link is misread if it comes straight after an emoji such as ⚠️, ✔️ or ➡️.** Each of these ends in U+FE0F, which can't be seen. `✅PO overdue`, `⏰5 PM` and `⚠️ PO overdue` are read correctly.

| Memo | Right answer | What it did |
|-|-|-|
| `⚠️PO overdue` | `PO [Purchase order]`, and a warning that Sales uses it differently | No meaning and no warning. The note on PO says "Nobody has explained this." |
| `✔️PO approved. The PO is filed.` | The first PO is spelled out | The second is, and PO is also listed as unexplained |
| `➡️5 PM: call. Ask the PM.` | The time is left alone, and the last PM is spelled out | `➡️5 PM [Project manager]: call. Ask the PM.` |
| `➡️www.HR.example.com` | The link is left alone | `➡️www.HR [Human resources].example.com` |
| `➡️@HR please check` | `@HR [Human resources]`, as after 👉 | HR is neither spelled out nor listed |
| `1️⃣HR` | `HR [Human resources]` | `1️⃣HR` is listed as unexplained |
| `ติดต่อที่HRวันนี้`, which is Thai | `HR [Human resources]`, as in `ติดต่อHRวันนี้` | HR is listed as unexplained, with the Thai marks before it |

SPEC.md has each acronym spelled out at its first appearance, and the reader warned. NOTES.md says that nothing inside a time or a link is spelled out. Also, choosing "Explain" on the first memo's note saves a second "Purchase order" for Finance, under letters that look just like PO, though a department is never to be given a meaning twice.

**2. One sheet with the same letters in every row freezes the first screen for everyone.** Finance's editor imports rows from `FIN,Accounts receivable ledger item 0` onwards, as she might if her Letters column held the department's code. The sheet is within the limits, and is saved. Then another member opens the Read screen, and pastes nothing.

| Rows | 400 | 1,000 | 2,000 | 5,000 |
|-|-|-|-|-|
| Time until it's drawn | 0.7 s | 3.7 s | 12 s | 61 s |

With 5,000, the memo `Ask FIN.` then takes another 53 s. Both should take a few seconds at most. FIN's own page shows all 5,000 in 3 s, and the Read screen opens at once with 5,000 different acronyms. It lasts until the import is undone, and the Read screen is where people land when they sign in.

**3. An unexplained acronym isn't listed if it's written like Ph.D.** With neither in the dictionary, `a BSc or PhD` lists both, but `a B.Sc. or Ph.D.` lists nothing. It should list both, since SPEC.md has unexplained acronyms listed, and NOTES.md says that dots don't tell acronyms apart. `M.B.A.` is listed. And while a Finance suggestion for `Ph.D.` is waiting, `She has a PhD` says so, but `She has a Ph.D.` has no note.

### For the owner to decide

I saw each of these. They follow README.md or NOTES.md, or neither rules them out, but they could hurt someone.

1. **Should one department's meaning be able to hide another's?** `The HR/IT budget` from Finance has both acronyms spelled out, until Sales approves a meaning for `HR/IT`. Then it has neither, and the note offers only Sales's meaning. In the same way, a Sales `PO/PM` hides Finance's own PO.
2. **Should an editor's import approve a row that someone else has waiting?** Ann imports GL for Finance. Finance's editor imports the same row, and it's "Already there", though it's only waiting. Ann undoes her import, and nobody has explained GL. The editor isn't told.
3. **Should an undo that can remove nothing be used up?** Ann's one imported meaning is approved. Confirming her undo removes nothing, and ends the offer. This goes with the open question in NOTES.md.
4. **Should a reader be told when text was passed over?** The PO in `hr@example.com,PO` and `请联系hr@example.com确认PO`, the PM in `Phase 2 PM`, and the HR in `Sales&HR` get no meaning, warning or note. README.md doesn't name the last of these.
5. **Should `10.0.0.5/HR` and `\\server\HR` be left alone?** A meaning is put into each, which spoils the address in the copied memo.
6. **Should an admin be able to approve for any department?** She can make herself its editor, approve, and step down again. Only her name on the approval shows it.
7. **Should a department's queue have a limit?** Nine members who each imported 10,000 long rows left its editor with just "Something went wrong." It opened with 80,000. Memos could still be read, and clearing up one account brought it back.
8. **Should a form stay open while the queue moves?** An editor is typing a reason on the 101st card when another editor approves the first. Her form closes. A notice quotes what she had typed, but the form is empty when she opens it again.
9. **Should an invisible meaning be refused?** U+3164 alone is accepted, and the memo then reads `QQ [ ]`, with QQ counted as explained.

## 2027-01-08, at af7c310

The code is the same as in the review above, so its three bugs are still there. I read it all apart from the proofs about privacy, second imports and whole memos, and tried what that review didn't, on the built server and in Chromium.
- **Accounts and mail:** joining while invited or disabled, two admins demoting each other at once, a member moving while she's being made an editor, a changed ADMIN_EMAIL, and a mail relay that was down or refused one address.
- **Screens:** searching and filtering the dictionary, odd names for departments, rewording while someone else decides, double clicks, and long text on a phone.
- **Memos:** about ninety more, with numbers, subscripts and invisible characters, and five of over 200,000 characters. None showed after a sign-out in another tab, by the Back button, or once its reader was disabled.
- **Files and restarts:** sheets in other encodings, doubled or cut short, an import and a batch whose replies were lost as the server was killed, and saved data that was damaged or cut short, which the server refuses to start on.

I found three more bugs, and none in accounts, permissions or a memo's privacy.

### Bugs

**1. A formula with a subscript is given another acronym's meaning.** Finance has CO approved as "Change order", CO2 as "Carbon dioxide" and SO as "Sales order". Sales has CO as "Commercial officer". A reader in Sales pastes a memo from Finance.

| Memo | Right answer | What it did |
|-|-|-|
| `Cut CO₂ by half. The CO is signed.` | The last CO gets "Change order". CO₂ gets "Carbon dioxide", or at least is left whole | `Cut CO [Change order]₂ by half. The CO is signed.` |
| `Cut CO₂ by half.` | No note on CO | The same wrong meaning, and a warning that Sales uses CO differently |
| `Cut CO₂ and SO₂.` | Neither is an order | `CO [Change order]₂ and SO [Sales order]₂` |

The reader is given a wrong meaning with no sign of doubt, and the real CO isn't spelled out at its first appearance, as SPEC.md asks. Written as `CO2`, the first memo is read correctly. An editor can't put it right, since `CO₂` is refused as letters.

**2. Searching the dictionary misses an acronym that's written with other dots, or in the plural.** Finance has `U.S.`, `Ph.D.`, `POC` and `KPI` approved. On the Dictionary screen, search for `US`, `PhD`, `P.O.C.` or `KPIs`. Each should find its meaning, since NOTES.md says that dots and a plural s don't tell acronyms apart. None does, so it seems that nobody has explained them. The memo `US KPIs P.O.C. PhD` has all four spelled out, and the address /dictionary/PhD shows Ph.D.

**3. Rewording an imported meaning runs its words together where the cell had a line break.** Finance's editor imports this sheet, and the meaning is shown as "Travel and entertainment".

    Letters,Meaning
    T&E,"Travel and
    entertainment"

She chooses "Reword", types ` costs` at the end, and saves. It should become "Travel and entertainment costs", since she changed nothing else. The form opens with "Travel andentertainment", and "Travel andentertainment costs" is saved as approved. Changing only the note does no harm.

### For the owner to decide

I saw each of these. They follow README.md or NOTES.md, or neither rules them out, but they could hurt someone.

1. **Should a click count just after the queue has moved?** An editor is about to approve the first card when another editor approves it. The next card takes its place, and her click, 0.15 s later, approves that one unread. Nothing tells her which she approved. A click just after a card is reworded is stopped.
2. **Should ditto marks be able to hide a row?** Cells are pasted with the columns Letters, Meaning and Owner, and the Owner of both AR and the next row, AP, is a lone `"`. The preview has no AP and no problem, and numbers the next row one too low. The two marks are read as one quoted cell, in a column that's ignored.
3. **Which hyphens should tell meanings apart?** NOTES.md says that spacing and hyphens don't, but "Non-disclosure agreement" and "Nondisclosure agreement" count as different, as do "Health care" and "Healthcare". So one department can have both, as a tie, and a reader whose department has the other spelling is warned. Yet "Rated A-" and "Rated A" count as the same, so importing both saves one, and that reader isn't warned.
4. **Should an acronym be found straight after an amount?** With FTE and USD approved, `2.5FTE` and `500USD` get no meaning, and the notes list `5FTE` and `500USD` as unexplained. `USD500` is spelled out. `Q3FY27` likewise gets neither Q3 nor FY, and lists `Q3FY`.
5. **Should a number always be taken off?** `IP67` gets "[Intellectual property]", by the rule for FY27, and isn't listed as unexplained.
6. **Should invisible and full-width characters be seen through?** A PO with a soft hyphen inside it gets no meaning, warning or note, and an SLA with a zero-width space is listed as `LA`. `ＰＯ`, as Japanese text may have it, is listed as unexplained though PO is approved.
7. **Should rewording undo a decline that came while the form was open?** Ann is mending a typo when her editor declines the suggestion. In the form, only the button changes, from "Save" to "Suggest it again". Pressing it puts the suggestion back in the queue and erases the reason, which she may never have read.
8. **Should an editor be told that ticked suggestions tie with each other?** She ticks two meanings of GL and approves them together, and nothing says that memos will show both. Approving one at a time says so, and so does her own import's preview.
9. **Should two people be able to have one name?** With COMPANY_DOMAIN set, a member can join as "Fay", which is also the name of Finance's editor. Cards and the queue give only names, and no screen lets a name be corrected once its owner has joined.
