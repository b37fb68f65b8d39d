# Which Acronym Is That

This is a company's acronym dictionary, in which the same letters can mean different things in different departments. Staff suggest meanings, and each department's editor approves its own. A reader pastes a memo and says where it came from. It comes back with its acronyms spelled out, with warnings where the reader's own department would read one differently, and with a list of those that nobody has explained.

The page downloads the whole approved dictionary and explains the memo in the browser, so the server never receives a memo.

## From an empty server to an explained memo

Start the server, which needs Node 22.15 or later.

    ADMIN_EMAIL=you@example.com ADMIN_PASSWORD=a-long-password stet run --watch

Open http://127.0.0.1:8081 and sign in with that address and password. You're the admin, and in this example you'll also play two editors and a reader.

1. On the Departments screen, add Finance and Sales.
2. Choose "Appoint editors". In the menu on your own row, choose "Set department or editor". Pick Finance, tick "Editor of that department", and save.
3. On the Dictionary screen, choose "Import" and paste this sheet. Choose "Preview", and then "Import 5 meanings".

       Letters,Meaning,Department
       PO,Purchase order,Finance
       AR,Accounts receivable,Finance
       AR,Annual report,Finance
       HR,Human resources,Company-wide
       PO,Product owner,Sales

4. Four are approved at once, but the last has to wait for an editor in Sales. Move yourself to Sales as in step 2, and approve it on the Review screen.
5. On the Read screen, paste this memo, and choose Finance as where it came from.

       Send HR the PO and the AR by EOD. The PO is urgent.

You're now a reader in Sales, and the memo comes back like this.

    Send HR [Human resources] the PO [Purchase order] and the AR [either Accounts receivable or Annual report] by EOD. The PO is urgent.

- PO gets Finance's own meaning, at its first appearance only. A note beside the memo warns you: "Sales uses it for Product owner, but here it’s Purchase order."
- HR gets the company-wide meaning, since Finance has none of its own.
- AR is a tie between two of Finance's meanings, so both are shown.
- EOD is listed under "Not explained yet", with a button for suggesting a meaning.

To bring in colleagues, choose "Invite someone" on the People screen. Until the server has a mail relay, each invitation is printed in the terminal.

## What's proved and what's tested

These are the main things that `stet prove` proves. A proof is about the calls that return, so none rules out a panic or says how long something takes. Those about the server trust Stet's store and its sign-in.

**Explaining a memo**
- The page is sent each approved meaning once, just as it was saved, and no other.
- Each acronym that's found gets all of the writer's department's meanings, or if it has none, all of the company-wide ones. If the reader isn't sure of the writer, it gets every meaning that its letters have.
- The copied text is the whole memo, with nothing added but those meanings, in brackets after each acronym's first appearance. A tie is given as "either … or …".
- The reader is warned of exactly those meanings that their own department would use and the memo doesn't.

Finding the acronyms, matching waiting suggestions to them, and telling when two spellings or wordings are the same are only tested. So is the screen, which passes in the writer and the reader, and draws or copies the answer. An acronym that isn't found misses both its meaning and its warning.

**Who can do what**
- Only a department's own editor can approve its meanings, or change or remove an approved one. For company-wide meanings that's an admin.
- Only its author or its editor can change or remove a suggestion, except that an admin can remove a disabled account's waiting ones.
- Only an admin can appoint, move or unseat an editor, or change the list of departments.
- Nobody but a meaning's author and editors can learn why it was turned down from a look-up, "Your suggestions", the review queue or an import's preview. How long a reply takes isn't covered.

The other requests are only tested for such a leak. Who may join, see email addresses, make an admin or disable an account is only tested too.

**Importing, undoing and deciding together**
- An import that succeeds adds just the rows that its preview said it would, and changes no saved meaning.
- An undo touches only meanings in the importer's name that her latest import added.
- Deciding suggestions together succeeds only if each was waiting, as the editor saw it, in a department that she edits. It then decides those and no others.

Reading a sheet, finding a row's department and telling whether its cells are valid are only tested.

**Two things are checked, but not proved.** The server checks on every change that new letters are an acronym, and that no department is given the same meaning twice. The compiler checks that the memo's view can't use the network, the browser's storage, its console or the page's address. That leaves out links, what's kept of a field's typing, and what's handed to the suggestion form, which are only tested.

**The tests also cover** all that a screen shows, the download, and that a fair request succeeds and does what was asked. They try stale screens, people acting at once, lost replies, restarts and an earlier release's data. They also try a memo of a hundred pages, 10,000 meanings and a flood of 120,000 suggestions.

## Importing a spreadsheet

On the Dictionary screen, choose "Import", and paste a spreadsheet's cells or choose a CSV file that was saved as UTF-8.

- The first row names the columns, in any order and case. Letters and Meaning are required, Department and Note are optional, and others are ignored. You choose a department for the rows that have none.
- Cells are parted by whichever of a tab, a comma or a semicolon comes first in that row. They're trimmed, and blank rows are skipped, even above the names.
- A cell that begins with a quote is quoted as in CSV, so `"Star" bonus` can't be read, and has to be written `"""Star"" bonus"`. Anywhere else, even after a space, a quote is plain text.
- The last column is the last that has a name. A row with text beyond it is a problem.
- A sheet can have 5,000 rows of meanings and 2 MB (2,000,000 bytes). As in the form, letters have up to 16 characters, a meaning 120 and a note 400, and one person can have 10,000 meanings in their name.

The preview gives each row the first outcome that fits: a problem, already there, turned down before, will be approved, or will wait. Only the last two are saved, in your name, and only once you confirm. An editor's rows for her own department are approved at once, and are marked if they'll tie with another meaning. On the Review screen, an editor can tick up to 5,000 suggestions, and approve or decline them together.

"Download" gives every approved meaning in the same four columns, parted by commas.
- Where a spreadsheet would run text as a formula or change it into a number, a ' is put before it. Excel shows that mark, and importing takes it off again, from any sheet.
- Excel still shows letters such as MAR1 as a date, and may not split at commas where its lists use semicolons. The file hasn't been tried in Excel itself.
- A download of over 5,000 meanings or 2 MB has to be split before it's imported.

## Undoing an import

"Undo import" is on the screen that follows an import, and on "Your suggestions". It's for your latest import that saved something, however long ago that was. It says when you made that import and how many meanings will go, and asks you to confirm.

- The meanings that the import added are removed in one step, even if they've been reworded. No reason is needed, and the sheet can be imported again.
- **A meaning that has been approved stays, unless you're its editor,** even if it has since been retired. You're told how many stay, and their editor can retire and delete them.
- Nothing is removed if you've imported another sheet since you were asked, or if more would go than you were told.
- Afterwards the undo is no longer offered, and it doesn't go on to the import before. An import that was made before the app had this feature can't be undone.

## Times and addresses

Times, links and email addresses are left alone. Text can't always settle what is one, so the rules are simple and have limits.

**A time** is a clock reading and then AM, PM, A.M. or P.M. on the same line, directly or after any number of spaces of any kind. A clock reading is an hour from 1 to 12, with or without minutes and seconds, each of two digits after a colon or a dot.
- "Q1 PM" and "2027 PM" hold an acronym, and so do "17:05 PM", "530 PM" and a "5 P.M" with no last dot.
- "Phase 2 PM" is taken for a time, and a time that's split over two lines isn't.

**A link** begins with a scheme such as `https://`, or with `www.` in any case, or with a dotted name whose last part is two or more small letters followed by a slash.
- File names such as `HR.pdf` are ordinary text. So are `HR.example.com`, `EXAMPLE.COM/HR`, `example.com:8080/HR`, `10.0.0.5/HR` and `\\server\HR`, and a WWW that ends a sentence. A meaning can be put inside these, and the copied address then no longer works.
- `HR.pdf/PO.pdf` and `Node.js/API` are taken for links, and so is the whole of `HR-https://example.com` or `HR.www.example.com`. Letters such as `Node.js/API` can be suggested and approved, but are left alone where a memo writes them that way.

**An address** is a link or an email address. White space of any kind, < and > part it from the text around it, and so does a ( or [ just before its start. Brackets inside a link belong to it.
- Nothing else ends an address, so the PO is missed in `hr@example.com,PO` and in `(https://example.com)PO`.
- Nothing else starts an email address, so the HR is missed in `HR:hr@example.com`. It's found in `HR:https://example.com`, since a link shows where it begins.
- So every acronym is missed in a line of CSV, or a paragraph of Chinese or Japanese, that has an email address and no spaces.

## Other limits

- An unexplained `Ph.D.` isn't listed, though `PhD` and `M.B.A.` are. Once it's in the dictionary, it's spelled out.
- One department's `HR/IT` hides HR and IT in the others' memos, where they're written that way. It's then listed as unexplained, with that department's meaning as a hint.
- Two ditto marks can hide a sheet's rows. A lone `"` begins a quoted cell, and the next one ends it, so the rows between them become part of that cell, and the preview doesn't say so.
- About 60,000 of the largest approved meanings are too many to send to readers, who each download the whole dictionary.
- A meaning needs a letter or a decimal digit, as Unicode counts them. So ½ or Ⅳ alone is refused, and the few invisible characters that it counts as letters, such as the Hangul filler U+3164, are accepted.
- In the review queue and in your own suggestions, the cards after the first hundred are drawn only near the window, so a phone's Find doesn't see them all.
- A memo with 20,000 acronyms may be slow to draw. Only its reader's tab waits.
- If two waiting suggestions overlap in a memo, as CI/CD and CD/CT do in `CI/CD/CT`, the notes go by how it would be read with both approved. So CT isn't said to be waiting.

## A flood of suggestions

One person can have 10,000 meanings in their name, and the company has no limit. The Read and Dictionary screens open however many suggestions are waiting, but a flood may keep an editor's queue or an acronym's own page from opening until it's cleared. To recover, an admin:
1. Opens People, from the account menu, and sorts it by Waiting.
2. Chooses "Disable" in the menu of each account that's to blame.
3. Chooses "Withdraw waiting suggestions" in the same menu, and confirms. That person's approved, declined and retired meanings stay, and the account can be enabled again.

If a flood has filled the server's memory, nothing new can be saved, and with 1 GB or less there may be no room to withdraw it either. Restart with a higher STET_MEMORY, and then clear up.

The notes beside a memo take longer to say what's waiting in a flood. With the longest letters, that took under a second with 120,000 suggestions, and ten seconds with 1.2 million. With two million they only say "Suggestions haven't loaded", and the memo is still explained at once.

## Putting it online
Stet's pages are experimental.

For a hosting service, run `stet release --verify --target x86_64-linux-gnu` and then `stet deploy docker`, which adds a Dockerfile and out/backup. Ship everything in out/, and give it these settings. `stet doc DEPLOY BACKUPS` has the rest.
- HOST=0.0.0.0 serves other machines, and PORT is 8080 by default. HOSTS lists the names that people call it by, separated by commas, such as notes.example.com or a router's nas.lan or nas.fritz.box. The server refuses any other, apart from an address or a local name such as localhost.
- STET_BEHIND_PROXY=https says that a proxy in front of it handles TLS. With no proxy, as on a local network, set it to `none`. Passwords and cookies then travel unencrypted.
- DATA is the folder that it saves in, which has to be on a disk that lasts. After the first start, set DATA_THERE=1, so that it won't start empty if that disk is missing. Back it up with `out/backup --from FOLDER --to NEW_FOLDER`, and never with cp.
- ADMIN_EMAIL and ADMIN_PASSWORD add an admin. Use an address that's yours, since its mail can reset the password. If no admin can sign in, a new address adds another. Any admin can demote or disable the others.
- COMPANY_DOMAIN, such as example.com, lets anyone who can read mail at that domain join. Without it, everyone needs an invitation once mail is really being sent.
- SMTP is the mail relay's HOST:PORT, and SMTP_LOGIN is user:password@HOST if it needs a login. MAIL_FROM is the sender's address, and SITE_URL is where a mail's links lead.

## Reading the code

Start with src/state.stet and src/state_rules.stet, which have the data and its rules, src/access.stet, which says who may do what, and site/src/memo/, which explains a memo. NOTES.md has the program's rules, and AGENTS.md says where a change goes. `stet test` runs the tests, some of which need Chromium.

The page uses Stet's look, data table, dialogs, toasts, tabs, menus, tooltips, MultiSelect and file button. A department is chosen with a plain select and not the combobox, since the list is short. The queue has ticks of its own and isn't a data table, so that it keeps its cards, with their history and their rivals. A sheet isn't put in the queue of uploads, since it's only read for a preview.
