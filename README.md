# Which Acronym Is That

A company's acronym dictionary, in which the same letters can mean different things in different departments. Staff suggest meanings, and each department's editor approves its own. A reader pastes a memo and says where it came from, and gets it back with its acronyms spelled out, with warnings where their own department would read one differently, and with a list of those that nobody has explained.

The page downloads the whole approved dictionary and explains the memo in the browser, so the server never receives a memo.

## Starting it

    ADMIN_EMAIL=you@example.com ADMIN_PASSWORD=a-long-password stet run --watch

Open http://127.0.0.1:8081 and sign in. Add the departments, and then choose "Appoint editors". Mail, such as an invitation or a code to join, is printed in the terminal. This and `stet test` need Node 22.15 or later, and the tests of layout need Chromium.

To read the code, start with src/state.stet, which has the data and its rules, src/access.stet, which says who may do what, site/src/memo/, which explains a memo, and src/import_plan.stet, which judges a sheet's rows. NOTES.md has the rules.

## Importing a spreadsheet

On the Dictionary screen, choose "Import", and paste a spreadsheet's cells or choose a CSV file that was saved as UTF-8.

    Letters,Meaning,Department,Note
    GL,General ledger,Finance,
    HR,Human resources,Company-wide,
    T&E,"Travel, and entertainment",,Claimed monthly

- The first row names the columns, in any order and case. Department and Note are optional, and others are ignored. You choose a department for the rows that have none.
- Cells are parted by whichever of a tab, a comma or a semicolon comes first in that row. They're trimmed, and blank rows are skipped, even above the names.
- A cell that begins with a quote is quoted as in CSV, so `"Star" bonus` can't be read, and has to be written `"""Star"" bonus"`. Anywhere else, even after a space, a quote is plain text.
- The last column is the last that has a name. A row with text beyond it is a problem.
- **Limits.** A sheet can have 5,000 rows of meanings and 2 MB (2,000,000 bytes). As in the form, letters have up to 16 characters, a meaning 120 and a note 400, and one person can have 10,000 meanings in their name.

The preview says what will become of each row, and nothing is saved until you confirm it. An editor's rows for her own department are approved at once, and the rest wait. On the Review screen, an editor can tick up to 5,000 suggestions, and approve or decline them together.

"Download" gives every approved meaning in the same four columns, parted by commas.
- Where a spreadsheet would run text as a formula or change it into a number, a ' is put before it. Excel shows that mark, and importing takes it off again, from any sheet.
- Excel still shows letters such as MAR1 as a date, and may not split at commas where its lists use semicolons. The file hasn't been tried in Excel itself.
- A download of over 5,000 meanings or 2 MB has to be split before it's imported.

## Undoing an import

"Undo import" is on the screen that follows an import, and on "Your suggestions". It's for your latest import that saved something, however long ago that was. It says when you made that import and how many meanings will go, and asks you to confirm.

- The meanings that the import added are removed in one step, even if they've been reworded. No reason is needed, and the sheet can be imported again.
- **A meaning that has been approved stays, unless you're its editor,** even if it has since been retired. You're told how many stay, and their editor can retire and delete them.
- Nothing is removed if you've imported another sheet since you were asked, or if more would go than you were told.
- Afterwards the undo is no longer offered, and it doesn't go on to the import before. An import that was made before the app had this feature can't be undone.

## Times and addresses

Times, links and email addresses are left alone. Text can't always settle what is one, so the rules are simple and have limits.

**A time** is a clock reading and then AM, PM, A.M. or P.M. on the same line, directly or after any number of spaces of any kind. A clock reading is an hour from 1 to 12, with or without minutes and seconds, each of two digits after a colon or a dot.
- "Q1 PM" and "2027 PM" hold an acronym, and so do "17:05 PM", "530 PM" and a "5 P.M" with no last dot.
- "Phase 2 PM" is taken for a time, and a time that's split over two lines isn't.

**A link** begins with a scheme such as `https://`, or with `www.` in any case, or with a dotted name whose last part is two or more small letters followed by a slash.
- File names such as `HR.pdf` are ordinary text. So are `HR.example.com`, `EXAMPLE.COM/HR`, `example.com:8080/HR`, `10.0.0.5/HR` and `\\server\HR`, and a WWW that ends a sentence. A meaning can be put inside these, and the copied address then no longer works.
- `HR.pdf/PO.pdf` and `Node.js/API` are taken for links, and so is the whole of `HR-https://example.com` or `HR.www.example.com`. Letters such as `Node.js/API` can be suggested and approved, but are left alone where a memo writes them that way.

**An address** is a link or an email address. White space of any kind, < and > part it from the text around it, and so does a ( or [ just before its start. Brackets inside a link belong to it.
- Nothing else ends an address, so the PO is missed in `hr@example.com,PO` and in `(https://example.com)PO`.
- Nothing else starts an email address, so the HR is missed in `HR:hr@example.com`. It's found in `HR:https://example.com`, since a link shows where it begins.
- So every acronym is missed in a line of CSV, or a paragraph of Chinese or Japanese, that has an email address and no spaces.

## A flood of suggestions

One person can have 10,000 meanings in their name, and the company has no limit. The Read and Dictionary screens open however many suggestions are waiting, but a flood may keep an editor's queue or an acronym's own page from opening until it's cleared. To recover, an admin:
1. Opens People, from the account menu, and sorts it by Waiting.
2. Chooses "Disable" in the menu of each account that's to blame.
3. Chooses "Withdraw waiting suggestions" in the same menu, and confirms. That person's approved, declined and retired meanings stay, and the account can be enabled again.

If a flood has filled the server's memory, nothing new can be saved, and with 1 GB or less there may be no room to withdraw it either. Restart with a higher STET_MEMORY, and then clear up.

The notes beside a memo take longer to say what's waiting in a flood. With the longest letters, that took under a second with 120,000 suggestions, and ten seconds with 1.2 million. With two million they only say "Suggestions haven't loaded", and the memo is still explained at once.

## Other limits

- An unexplained `Ph.D.` isn't listed, though `PhD` and `M.B.A.` are. Once it's in the dictionary, it's spelled out.
- One department's `HR/IT` hides HR and IT in the others' memos, where they're written that way. It's then listed as unexplained, with that department's meaning as a hint.
- Two ditto marks can hide a sheet's rows. A lone `"` begins a quoted cell, and the next one ends it, so the rows between them become part of that cell, and the preview doesn't say so.
- About 60,000 of the largest approved meanings are too many to send to readers, who each download the whole dictionary.
- A meaning needs a letter or a decimal digit, as Unicode counts them. So ½ or Ⅳ alone is refused, and the few invisible characters that it counts as letters, such as the Hangul filler U+3164, are accepted.
- In the review queue and in your own suggestions, the cards after the first hundred are drawn only near the window, so a phone's Find doesn't see them all.
- A memo with 20,000 acronyms may be slow to draw. Only its reader's tab waits.
- With about two million waiting suggestions, the notes beside a memo can't say which are waiting (see above).
- If two waiting suggestions overlap in a memo, as CI/CD and CD/CT do in `CI/CD/CT`, the notes go by how it would be read with both approved. So CT isn't said to be waiting.

## What's proved and what's tested

A proof is about the calls that return, so none rules out a panic or says how long something takes. Those about the server trust Stet's store and its sign-in. That only an admin can make someone an admin, or disable an account, is only tested.

**Proved for every change that the server can make,** in src/state_rules.stet and src/state.stet:
- Only a department's own editor can approve its meanings, or change or remove an approved one. For company-wide meanings that's an admin.
- Nobody but its author or its editor can change or remove a suggestion, except that an admin can remove one that's waiting if its author is disabled.
- Only an admin can appoint, move or unseat an editor, move or rename someone else, or change the list of departments.
- A disabled account can't be made an editor. That disabling an editor unseats her is only tested.
- A meaning keeps its department, its letters and its author, and no person or meaning is left in a department that has gone.
- No change leaves a meaning that it touches waiting or approved with no letter or digit. Telling what is a letter or a digit is only tested.
- Nobody can add a meaning that leaves over 10,000 in their name. That they can reach 10,000 is only tested.
- Only a meaning's editor can save a reason for it, and only its editor or its author can erase one.
- Only the importer can save, replace or end the record of her latest import, and it lists only meanings that were added along with it.

Each is also checked before a change is saved. Data that another release saved is checked when the server starts, but only for departments that have gone.

**Proved about what the server answers:**
- The dictionary that the page is sent has each approved meaning once, just as it was saved, and no other. They're in the order of their ids, which the store gives out as they're suggested.
- The server says that a suggestion is waiting for just those letters and departments that have one with a letter or a digit in its meaning.
- Clearing up succeeds only for an admin and a disabled account. It then removes all of that person's waiting suggestions, and leaves every other meaning and every reason as it was. That it does succeed for an admin is only tested.
- Looking up an acronym shows a declined suggestion only to its author and its editors. That the other lists don't show it to anyone else is only tested.
- Nobody but a meaning's author and editors can learn why it was turned down from a look-up, "Your suggestions", the review queue or an import's preview, even one that's refused. The other requests are only tested for such a leak, and how long a reply takes isn't covered.
- The check of permissions lets an editor decide on her own department's meanings, and an author reword or withdraw a suggestion until it's approved. That the request then does what was asked is only tested.

**Proved about importing and deciding together:**
- Each row gets the first outcome that fits: a problem, already there, turned down before, will be approved, or will wait. A declined suggestion counts as turned down only for its author and its editors.
- A row that will be approved is marked as a tie just when another meaning is or will be approved for its letters and department. That these rows can be marked, and those that will wait can't, is only tested.
- Confirming succeeds only if each row's outcome is still the one that was shown. It then adds one meaning for each row that was to be approved or to wait, with the letters, words, note, department and status that were shown, in the importer's name. It changes no saved meaning. If it adds any, it's recorded as her latest import, with just those, and nothing else changes. That it does succeed, and that it's refused if a row has gained or lost its mark as a tie, are only tested.
- Straight after a sheet is confirmed, the same person's preview of it has nothing to save, if she chooses the same department for the rows that have none.
- Deciding suggestions together succeeds only if each was waiting, as she saw it, in a department that she edits. Each is then approved or declined in her name, and every other meaning and reason is as it was. That it does succeed, that her reason is saved, and what a refusal tells her are only tested.

Reading the sheet, finding a row's department, telling whether its cells are valid, and telling when two meanings have the same letters, department or words are only tested. That nothing is saved after a refusal rests on the store, which undoes a change that fails.

**Proved about undoing an import:**
- Whatever someone sends, an undo touches only meanings in her own name that her own latest import added, and leaves everyone else's undo on offer. This trusts the store never to give out an id twice.
- It succeeds just when the import that she was asked about has the same id as her latest, and no more would go than she agreed to. Otherwise it changes nothing. That each import gets a new id, so that importing another sheet meanwhile stops the undo, is only tested.
- It then removes each of those meanings that's waiting or declined, or that she edits, with its reason. It leaves the rest as they were, and she has no import left to undo.

The date and the numbers that she's told, before and after, are only tested.

**Proved about explaining a memo,** from the dictionary that the page is sent to the text that's copied. site/src/memo/promises.stet joins up the steps. This code runs in the page, and Stet's pages are experimental.
- Each acronym that's found gets all of the writer's department's meanings, or if it has none, all of the company-wide ones, and no others. If the reader isn't sure of the writer, it gets every meaning that those letters have.
- Each of those meanings is in the text. Two that differ are given as "either … or …", and one that's shared is given once. An acronym with none counts as unexplained.
- The reader is warned of exactly those meanings that their own department would use and the memo doesn't.
- The text is the whole memo, with nothing added but those words, in brackets after each acronym's first appearance.
- A waiting suggestion counts for a memo just when it's company-wide or for the writer's department, or the reader isn't sure of the writer. Matching it to the memo's acronyms is only tested, by approving each and seeing what it explains.

These proofs take three things on trust, which are only tested: finding a memo's acronyms, telling when two spellings or wordings are the same, and the screen, which passes in the writer and the reader, and draws or copies the answer. An acronym that isn't found, or is taken for another, can miss both its meaning and its warning.

**Checked by the compiler:** the memo's view, with all that it draws, can't use the network, the browser's storage or its console, or change the page's address. That leaves out links, what Stet or the browser keeps of a field by itself, and what's handed to the suggestion form. Only one function can read an editor's reason.

**Checked on every change, but not proved:** a new meaning's letters are an acronym, and a department isn't given a meaning that it already has among those that are approved or waiting. Twins that an earlier release saved stay until an editor retires one, and a memo shows them once.

**Only tested:**
- That a saved acronym is found beside others, in the plural, and however its hyphens, accents and subscripts were typed.
- That times and addresses are left alone, that the acronyms beside them are found, and that a no-break space changes nothing. These are tried on generated emails.
- That an emoji, Thai or a stray mark changes nothing after it. Each one in Unicode's tables is tried.
- Everything that a screen shows. The letters in the notes are measured in Chromium.
- That the page doesn't keep a memo through a reload, a closed tab or a sign-out, that an explained memo has no links, and that "Explain" passes just the letters to a form that stores nothing.
- That a search finds an acronym however it's spelled, and that rewording saves just what the form showed. Both are tried on generated text.
- That a download has no formula and reads back the same, which is tried on generated text.
- That nothing an importer is sent shows that someone else's suggestion was declined.
- That suggesting, approving, turning down, rewording, removing, importing, undoing and deciding together do what was asked. Generated steps are compared with a plain list, in src/model.tests.
- Who may join, and who sees email addresses.
- Stale screens, people acting at once, lost replies and restarts.
- That no flood changes what the Read and Dictionary screens wait for. The built server is tried with 120,000 of the largest suggestions, and slow/floods.mjs spreads them in other ways.
- That the server starts on an earlier release's data, which is in test/old_data, and keeps its empty meanings, and its letters that would now be refused.
- Size. The page and the built server are each tried with 5,000 meanings, and the server's queries are timed and their replies measured with 10,000 of the largest meanings, up to half of them approved. The page is also tried with a memo of a hundred pages, and with 3,000 appearances of a tie of fifty meanings. Both are tried with importing 5,000 and deciding them together, and the server's steps are timed, with 2 MB of the most awkward text too. Both are also tried with an undo of 5,000 by someone who has 10,000. In Chromium, by hand, each step of that import, approval and undo took under a second.
- That large ties don't freeze the Read screen. It's timed in Chromium with 10,000 meanings, spread in several ways among letters and departments, and every meaning and warning is read back.

The page uses Stet's look, data table, dialogs, toasts, tabs, menus, tooltips, MultiSelect and file button. A department is chosen with a plain select and not the combobox, since the list is short. The queue has ticks of its own and isn't a data table, so that it keeps its cards, with their history and their rivals. A sheet isn't put in the queue of uploads, since it's only read for a preview.

## Putting it online
Stet's pages are experimental.

For a hosting service, run `stet release --verify --target x86_64-linux-gnu` and then `stet deploy docker`, which adds a Dockerfile and out/backup. Ship everything in out/, and give it these settings. `stet doc DEPLOY BACKUPS` has the rest.
- HOST=0.0.0.0 serves other machines, and PORT is 8080 by default. HOSTS lists the names that people call it by, separated by commas, such as notes.example.com or a router's nas.lan or nas.fritz.box. The server refuses any other, apart from an address or a local name such as localhost.
- STET_BEHIND_PROXY=https says that a proxy in front of it handles TLS. With no proxy, as on a local network, set it to `none`. Passwords and cookies then travel unencrypted.
- DATA is the folder that it saves in, which has to be on a disk that lasts. After the first start, set DATA_THERE=1, so that it won't start empty if that disk is missing. Back it up with `out/backup --from FOLDER --to NEW_FOLDER`, and never with cp.
- ADMIN_EMAIL and ADMIN_PASSWORD add an admin. Use an address that's yours, since its mail can reset the password. If no admin can sign in, a new address adds another. Any admin can demote or disable the others.
- COMPANY_DOMAIN, such as example.com, lets anyone who can read mail at that domain join. Without it, everyone needs an invitation once mail is really being sent.
- SMTP is the mail relay's HOST:PORT, and SMTP_LOGIN is user:password@HOST if it needs a login. MAIL_FROM is the sender's address, and SITE_URL is where a mail's links lead.
