# Reviews

## 2027-01-08, at f0e5cae

I read the code, and tried the built server by its calls and in Chromium.
- **Memos:** about fifty, with ties, clashes, times, links, emoji, other scripts and markup, and one with 20,000 acronyms. No memo was sent or stored, or left for the next person at the browser.
- **Callers:** a visitor, another department's editor, an admin, a forged preview, and odd addresses for joining.
- **Importing and undoing:** 6,000 generated cells, a download of 584 awkward meanings read back in, four undos at once after the server was killed, 40 races between imports and then between an undo and an approval, a reply lost for 45 seconds, and a phone's screen.

I found three bugs, all on the Read screen, and none in permissions, saved data or undoing.

### Bugs

In each, Finance has PO approved as "Purchase order" and Sales has it as "Product owner". HR and PM are company-wide. The reader is in Sales, and the memo is from Finance.

**1. An acronym, a time or a link is misread if it comes straight after an emoji such as ⚠️, ✔️ or ➡️.** Each of these ends in U+FE0F, which can't be seen. `✅PO overdue`, `⏰5 PM` and `⚠️ PO overdue` are read correctly.

| Memo | Right answer | What it did |
|-|-|-|
| `⚠️PO overdue` | `PO [Purchase order]`, and a warning that Sales uses it differently | No meaning and no warning. The note on PO says "Nobody has explained this." |
| `✔️PO approved. The PO is filed.` | The first PO is spelled out | The second is, and PO is also listed as unexplained |
| `➡️5 PM: call. Ask the PM.` | The time is left alone, and the last PM is spelled out | `➡️5 PM [Project manager]: call. Ask the PM.` |
| `➡️www.HR.example.com` | The link is left alone | `➡️www.HR [Human resources].example.com` |
| `➡️@HR please check` | `@HR [Human resources]`, as after 👉 | HR is neither spelled out nor listed |
| `1️⃣HR` | `HR [Human resources]` | `1️⃣HR` is listed as unexplained |
| `ติดต่อที่HRวันนี้`, which is Thai | `HR [Human resources]`, as in `ติดต่อHRวันนี้` | HR is listed as unexplained, with the Thai marks before it |

SPEC.md has each acronym spelled out at its first appearance, and the reader warned. NOTES.md says that nothing inside a time or a link is spelled out. Also, choosing "Explain" on the first memo's note saves a second "Purchase order" for Finance, under letters that look just like PO, though a department is never to be given a meaning twice.

**2. One sheet with the same letters in every row freezes the first screen for everyone.** Finance's editor imports rows from `FIN,Accounts receivable ledger item 0` onwards, as she might if her Letters column held the department's code. The sheet is within the limits, and is saved. Then another member opens the Read screen, and pastes nothing.

| Rows | 400 | 1,000 | 2,000 | 5,000 |
|-|-|-|-|-|
| Time until it's drawn | 0.7 s | 3.7 s | 12 s | 61 s |

With 5,000, the memo `Ask FIN.` then takes another 53 s. Both should take a few seconds at most. FIN's own page shows all 5,000 in 3 s, and the Read screen opens at once with 5,000 different acronyms. It lasts until the import is undone, and the Read screen is where people land when they sign in.

**3. An unexplained acronym isn't listed if it's written like Ph.D.** With neither in the dictionary, `a BSc or PhD` lists both, but `a B.Sc. or Ph.D.` lists nothing. It should list both, since SPEC.md has unexplained acronyms listed, and NOTES.md says that dots don't tell acronyms apart. `M.B.A.` is listed. And while a Finance suggestion for `Ph.D.` is waiting, `She has a PhD` says so, but `She has a Ph.D.` has no note.

### For the owner to decide

I saw each of these. They follow README.md or NOTES.md, or neither rules them out, but they could hurt someone.

1. **Should one department's meaning be able to hide another's?** `The HR/IT budget` from Finance has both acronyms spelled out, until Sales approves a meaning for `HR/IT`. Then it has neither, and the note offers only Sales's meaning. In the same way, a Sales `PO/PM` hides Finance's own PO.
2. **Should an editor's import approve a row that someone else has waiting?** Ann imports GL for Finance. Finance's editor imports the same row, and it's "Already there", though it's only waiting. Ann undoes her import, and nobody has explained GL. The editor isn't told.
3. **Should an undo that can remove nothing be used up?** Ann's one imported meaning is approved. Confirming her undo removes nothing, and ends the offer. This goes with the open question in NOTES.md.
4. **Should a reader be told when text was passed over?** The PO in `hr@example.com,PO` and `请联系hr@example.com确认PO`, the PM in `Phase 2 PM`, and the HR in `Sales&HR` get no meaning, warning or note. README.md doesn't name the last of these.
5. **Should `10.0.0.5/HR` and `\\server\HR` be left alone?** A meaning is put into each, which spoils the address in the copied memo.
6. **Should an admin be able to approve for any department?** She can make herself its editor, approve, and step down again. Only her name on the approval shows it.
7. **Should a department's queue have a limit?** Nine members who each imported 10,000 long rows left its editor with just "Something went wrong." It opened with 80,000. Memos could still be read, and clearing up one account brought it back.
8. **Should a form stay open while the queue moves?** An editor is typing a reason on the 101st card when another editor approves the first. Her form closes. A notice quotes what she had typed, but the form is empty when she opens it again.
9. **Should an invisible meaning be refused?** U+3164 alone is accepted, and the memo then reads `QQ [ ]`, with QQ counted as explained.
