# Notes

## Open questions
None.

## Rules that must always hold
### Who may see and do what
- A **visitor** sees nothing but the forms for signing in and joining. Only staff can join, who are those that are invited or can read mail at the company's domain.
- A **member** reads memos and the dictionary, chooses their own department, and suggests meanings for any departments. They can reword or withdraw a suggestion of their own until it's approved.
- An **editor** is a member who also approves, declines, rewords and retires meanings, and only her own department's. Nobody else can change or remove one that's approved. Each approval shows who gave it.
- An **admin** keeps the list of departments, manages accounts, is alone in seeing other people's email addresses, and is the editor of the company-wide meanings. Only an admin can appoint an editor, so nobody becomes one by changing departments. She can appoint herself, but apart from clearing up, being an admin gives no say over a department's meanings.
- **Clearing up** withdraws all of one account's waiting suggestions, in every department, and removes nothing else. Only an admin can do it, and only while the account is disabled. Disabling an account removes nothing by itself.
- Only a meaning's author and its editors can see it once it's **declined**, or read why it was declined or retired. Only its editor can give that reason, and only she or the author can erase it. To anyone else a declined one isn't there: an import takes no account of it, and whoever acts on it is told that it has been removed. Every member can see waiting and retired meanings.

### The dictionary
- A meaning never moves to another department, to other letters or into another person's name.
- A department is never given the same meaning twice for the same letters.
- A department that has people or meanings can't be removed.
- A meaning with no letter or digit, in any script, can't be suggested, reworded to or approved. Its note doesn't count.
- New letters can't begin with a mark, or hold an emoji or its invisible mark.
- What an earlier release saved stays, even if it would now be refused, and can be reworded, turned down or removed like any other.
  - Letters that would be refused can be approved, but match nothing in a memo.
  - A suggestion with no letter or digit isn't said to be waiting beside a memo until it's reworded.
  - Both kinds are problems in a sheet, even one that was downloaded.
  - A meaning that a department has twice is shown once in a memo.

### A memo
- A pasted memo is never saved or shown to anyone else.
- No number of waiting suggestions keeps anyone from reading a memo, or from opening the Dictionary screen.
- Opening the Read screen, and explaining a short memo, each take a few seconds at most, however the meanings are spread among letters and departments.
- Each acronym is spelled out at its first appearance, and only there. None of the memo's own text is lost or changed, its spaces included.
- Nothing inside a time, a link or an email address is spelled out, warned about, listed or counted as a first appearance. README.md says what counts as one.
- Changing an ordinary space to a no-break one never changes which acronyms are found.
- An emoji just before an acronym never changes what it's taken to mean. An acronym, a time or an address reads the same after any emoji as after 👉, and after any Thai.
- Only approved meanings are used. The meaning of the department that wrote the memo comes before the company-wide one, and another department's is never put in its mouth.
- When two meanings are equally entitled to apply, both are shown and neither is chosen, however many there are.
- A reader who has chosen a department is warned whenever it would take the letters to mean something that isn't shown. A department with no meaning of its own uses the company-wide one. A tie that includes the reader's own meaning needs no warning.
- An acronym that has no meaning to apply is listed as unexplained. Other departments' meanings are only hints beside it.
- Beside an unexplained acronym, a suggestion is said to be waiting exactly when approving one would explain it in that memo, within the limits that README.md gives. For a department's memo that's one for that department or a company-wide one, for a company-wide memo only a company-wide one, and with "I'm not sure" any.

### Importing, deciding together and downloading
- A preview saves nothing. An import saves exactly what its preview showed, or nothing, and never changes a meaning that was already saved.
- Importing the same sheet twice in a row adds nothing the second time.
- An import doesn't add a meaning that its department has retired, or has declined where the importer may see that.
- Suggestions that are decided together are all decided, or none is. They're just those that were ticked, as they were when they were ticked.
- Neither importing nor deciding together lets anyone approve, decline or learn of anything that she couldn't one at a time.
- The download has every approved meaning and no other, and no cell of it runs as a formula. Importing it gives back the same letters, meanings, departments and notes, apart from old ones that would now be refused.
- An undo never touches a meaning that the import didn't add, and leaves what only an editor may remove unless the importer is its editor when she undoes.
- A person can undo only her own latest import that saved something, in one step, and only once. If she has imported another sheet since she was asked to confirm, nothing is removed.

## Other rules
### People
- A person belongs to one department. A department may have several editors.
- An editor can't change her own department, unless she's an admin and uses the People screen. She stops being an editor if her account is disabled, and can't be made one until it's enabled.
- The People screen shows how many suggestions each person has waiting, counted once for each department. Before an admin clears them up, she confirms whose they are and how many. If that number changes meanwhile, nothing is withdrawn, and she's told.

### Suggesting and deciding
- A suggestion for several departments is decided by each of them separately, and counts once for each toward its author's limit, whatever its status.
- An editor's own suggestion is approved at once for her own department. In a department with no editor, suggestions wait until it has one.
- An editor's queue names up to three meanings that a suggestion would tie with, and three that it would come before, and counts the rest. The acronym's own page has them all. "Recently decided" has the latest twenty, newest first.
- Turning a meaning down takes a reason. Its editor can later approve it after all, or delete it. A declined one goes back to waiting if its author rewords it.
- In the form, a declined or retired meaning doesn't count as a duplicate, so it can be suggested afresh. The old one then can't come back beside the new.
- The form for rewording shows a line break in a meaning as a space. The break is kept unless the meaning's words are changed.
- Only waiting suggestions can be decided together. If there are too many to decide at once, ticking them all takes the oldest.
- A ticked suggestion has no buttons of its own until it's unticked. If deciding together is refused, the ticks are cleared, and one button brings back those that weren't at fault.

### Letters and words
- An acronym has two capitals, or a capital and a digit. It may have &, /, - or . in it, but no mark straight after one of those, and no Thai mark.
- ℹ, Ⓜ, 🅰, 🅱, 🅾, 🅿 and a keycap such as 1️⃣ are emoji, and not letters or digits.
- Case, dots and a plural s don't tell acronyms apart, so PoC, P.O.C. and POCs are one. After a small letter, as in MScs, an s is a plural only in a memo, and only if the dictionary has just the word without it.
- A subscript digit counts as that digit, in a memo, a search and saved letters, so CO₂ and CO2 are one acronym. A superscript is a footnote's mark, so PO² is PO.
- Two meanings are the same if their words are, apart from case, spacing and hyphens. Their notes don't count.
- In a memo or a meaning, a no-break hyphen is a hyphen, a curly apostrophe is an apostrophe, and it doesn't matter whether an accent was typed apart from its letter. A dash isn't a hyphen.
- The dictionary's search finds any part of a row, and also a whole acronym with other dots or a plural's small s, even in small letters. So "pos" finds both POS and PO, but "POS" doesn't find PO.

### Finding a memo's acronyms
- "it" and "It" are never IT, but a shouted "DO IT NOW" has IT in it.
- FY27 is looked up as FY, and HR/IT as HR and IT, unless the dictionary has the whole thing. A subscript number is never taken off, so PM₁₀ isn't PM. An & never parts two acronyms, so HR&IT is one, and a row of lone letters such as A/B/C is one too.
- A word that isn't in the dictionary is listed as unexplained only if it has at most 8 characters, at least two capitals, no more small letters than capitals, and isn't a commonly shouted word such as URGENT. Dots only join lone letters.
- A word that ends in N'T, with either apostrophe and in any case, is ordinary text, and so is its plural, such as DON'Ts. Any other apostrophe parts two words, so WE'RE has WE in it.
- Longer letters after a number, as in "3 PMs", "3 PM&R" or "3 P.M.O.", are an acronym and not a time. In "SOC-2 PM" the PM is taken for a time, and SOC-2 is read whole.
- An @ makes an email address if a letter or a digit that isn't Thai comes just before it, or if it's between other text and a dotted name. So @HR and cc:@HR hold an acronym, and PM@5 doesn't. A link's name can be Thai, as in ที่.com/HR.

### The Read screen
- If the reader isn't sure where a memo came from, every approved meaning is equally entitled. A company-wide memo gets only company-wide meanings. Meanings that tie are given in the order in which they were suggested.
- An acronym is spelled out even if the memo's author has already done so.
- A dot after dotted letters stays with them, ahead of their meaning. That suits U.S., but also happens to an ASP.NET that ends a sentence.
- A suggestion for FY27, CI/CD or MSc counts as waiting beside the FY, CI or MScs that it would explain, if it covers every appearance.
- The screen doesn't wait to hear which suggestions are waiting. Until it has, the note on an unexplained acronym says that they haven't loaded.
- Before a memo is pasted, it shows up to six acronyms that have several meanings, those with the most first, and then in the order of their letters. It names up to five meanings of each, and counts the rest.
- In the notes beside a memo, letters of up to eight characters stay on one line, on a phone too. If they leave too little room, their note goes below them.
- A memo lasts while its tab moves between screens, and is gone after a reload or a sign-out.

### Importing and undoing
- For rows that have no department, the choice starts at the importer's own, or at Company-wide if she has none.
- A row's outcome has changed since the preview even if it has only gained or lost its mark as a tie, or its department's name has passed to another department. Two rows that tie with each other are both marked.
- An import that would take someone past their limit can be previewed, and is refused when it's confirmed. Only the rows that it would save count.
- An undo removes reasons along with their meanings, so a row that was turned down can then be imported again.
- If fewer meanings can go than she was told, those go. An undo is offered even if none can, and confirming it ends the offer.
