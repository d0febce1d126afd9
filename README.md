# Translated There and Back

A livestock insurer's phrasebook. An editor explains a term such as "waiting period", a translator renders it, and a checker who hasn't seen the original turns it back into English. The editor gets the two English texts side by side, with the numbers and required words marked, and approves the rendering or returns it with a note. Field agents search, enlarge and print the approved ones, with no account.

A rendering stays in use while its revision is checked and reviewed. To prepare a season ahead, an editor opens the phrase and chooses "Start a next wording". Its renderings wait as ready, and "Put into use" then changes every language in one step.

When a phrase loses its entry in a language, agents find a notice above the entries, under "Don't use for now". It says when and why, with the editor's note if it was withdrawn. That note is hidden while the phrase is being checked, and gives way to "The English has changed since." once the explanation in use changes.

NOTES.md has the rules, and any open question.

## Starting it

    ADMIN_EMAIL=you@example.com ADMIN_PASSWORD=… stet run --watch

Open the address that it prints, and choose "Team sign-in". Add a language, invite a translator and a checker, and write a phrase. `stet run` prints each invitation in place of mailing it. With no settings the server starts, but has no admin. Admins give out roles, and can demote or disable each other.

`stet prove` proves the claims, and `stet test --scripts` runs the tests. The tests and `--watch` need Node 22.15 or later.

## How numbers are read, and the limits

No rule reads all English rightly, so an editor still has to read both texts. These are the only units that the app knows:
- **Shillings:** KSh, KShs, KES, Sh or Shs before the amount, in any capitals and with or without a full stop or a space, or any of those, "/=", "/-", "shillings" or "bob" after it. A sign between two numbers goes with the second in "in 2027 KSh 500", and with the first in "500 KSh. 30 days later". So "the first KSh. 500" is misread, and flagged needlessly against "the first 500 shillings".
- **Percent:** "%", "percent" or "per cent".
- **Periods:** hours, days, weeks, months, seasons and years. A fortnight is 14 days.
- **Times:** "3 times", "once", "twice", "thrice", "double" and "triple". "Once" is always 1 time, even in "once you pay".
- **Animals:** cattle or cows, camels, goats and sheep.

"Working", "business", "calendar", "full", "whole", "head of" or a closing bracket may stand between a number and the unit after it. With anything else between them the number has no known unit, so "5 goats" is flagged, needlessly, if it comes back as "5 of your goats".

"A" or "an" before hour, day, week, month, season or year is the number 1, and "half a year" is 0.5 years. So "a year" is flagged, needlessly, if it comes back as "every year".

A whole figure of two or more digits that begins with 0, as in a telephone number, matches only those same digits. Groups that make ten such digits are one number, so "0722 000 123" matches "0722.000.123" and "0722000123", and not "0722 123 000".

A date in figures is one number, so "15.10.2027" matches "15/10/2027" and no other date. It doesn't match one with its month in words, or with a year of another length, so it's flagged needlessly against "15 October 2027" and "15.10.27". A date with its year first, or two that run together as in "1-10-2027-5-10-2027", is read as separate numbers, whose order doesn't count.

The letters k, m and bn multiply a figure only when they touch it, and the M of M-Pesa never does. A comma after "thousand", "million" or "billion" doesn't end a number that would have gone on without it, so "two thousand, five hundred" is 2,500 even where it was meant as a list.

"Point" before a number in words is a decimal point, even in "the trigger point twenty percent". Some rarer forms match only the same wording, and are flagged needlessly against a plain figure: "two dozen", "2¼", "a million and a half", "5 hundred thousand" and "one hundred and twentieth". "Between five hundred and two thousand" is read as 502,000.

The app doesn't notice:
- **One number standing in for another of the same value,** if neither has a known unit. "Zone 1" passes as "your first payment".
- **An ordinal coming back as a count.** "Your third goat" passes as "your three goats", and "the second season" as "two seasons".
- **An ordinal in figures before "hundred" or "thousand",** which multiplies it. "The 1st thousand shillings" passes as "a thousand shillings", and "the 2nd hundred goats" as "200 goats". The faithful "the first thousand shillings" is flagged.
- **Two numbers of the same unit changing places.** "Wait 30 days, and claim in 7 days" passes as "Wait 7 days, and claim in 30 days". The order of the numbers doesn't count, so two whole dates can change places too, and `*384*96#` passes as `*96*384#`.
- **Zeros at the end, after a full stop.** "Clause 4.10" passes as "clause 4.1", and "10.000 shillings" as "10 shillings".
- **A "thousand" that two numbers share.** "Five to ten thousand shillings" passes as "5 to 10,000 shillings".
- **Shuffled groups in any other telephone number,** such as "+254 722 000 123" or "(0722) 000 123". Each group is a number of its own.
- **A change between two units that it doesn't know,** as from "30 minutes" to "30 nights", or from "30 dry days" to "30 dry months". In "5 to 10 days" and "thirty (30) days", only the second number has a unit.
- **The unit after a number that comes straight after a sign for shillings.** In "pay 500 KSh 30 days before", the 30 is read as shillings, so "30 months" there isn't flagged.
- **The unit after a price and a slash.** "KSh 500/6 months" passes as "KSh 500/6 weeks", and "KSh 500/5 goats" as "KSh 500/5 camels".
- **A period, an animal or a time that has no number of its own,** unless it's a required word. "KSh 500 per month" passes as "per year", "per goat" as "per camel", "monthly" as "yearly", "1 March" as "1 May", "8 am" as "8 pm", and "30 days" as "30 days, and a further month".
- **A number that it can't read,** such as "Zone II", "a decade", "a couple", or the millions of "5 M" and "5mn". "5 M" is 5, so "KSh 5 M" passes as "KSh 5".
- **"7 working days" coming back as "7 calendar days".**
- **A "not" that's added or lost,** unless it's a required word that no longer comes back at all. "Not refundable" and "non-refundable" both have the required word "refundable".
- **"Can't" with an odd apostrophe.** The required word "can" is found in "can‘t", and with a backtick or ´ for the apostrophe.

A required word of one or two letters has no regular plural, so "ID" is flagged, needlessly, if it comes back as "IDs".

## What can still give an original away

A rendering is refused if it has the whole explanation, or a whole sentence of five or more words. An explanation is refused if another phrase has it. Both cover the wording in use and the next one. The app doesn't notice:
- **A copy of the note for translators, or of an earlier wording.**
- **English that moves to another phrase.** A checker who has been shown an explanation can check it once an editor gives it to a different phrase, and the review has no warning.
- **A near twin:** a phrase whose explanation differs from another's by a word, a number or a symbol. One's English can be public while the other is being checked. The same goes for twins that were saved before they were refused, and nothing lists those.
- **A next wording that's much like the one in use.** That one's English is public whenever no check is open, so a checker who read it while signed out knows most of the next. The editor is warned of this at the review.
- **A notice's note that was read or printed while no check was open.** It may say what the English does, even when no language has an entry, and isn't folded away. A note may also give a next wording in other words, and a saved one that quotes a next wording is shown once that's changed or dropped.
- **A shorter sentence, a part of one, or one with a word changed.** The full stop in "KSh. 500" ends a sentence, and one before a closing quotation mark doesn't.

## Other limits

For agents:
- **A printout made during a search leaves out the notices that don't match,** and doesn't say that it's partial.
- **A notice has only the phrase's present term.** Once a phrase is renamed, nothing ties its notice to an old printout.
- **A note is hidden as soon as any rendering of its phrase is sent,** until that's checked.
- **An open phrasebook can change language by itself,** if no tab has been pressed and an earlier language gets its first entry or notice.

For the team:
- **A note can't be corrected.** It's also hidden or refused for a sentence that's already public, if the next wording keeps that sentence.
- **An address can make a phrase impossible to translate.** A rendering is refused if it keeps a web, email or postal address of five or more words that stands as its own sentence, or the whole of an explanation such as "M-Pesa Paybill 247247". The editor isn't warned.
- **A retired phrase's rendering can't be withdrawn** until the phrase is brought back, which gives it to agents again.
- **The history doesn't keep the English.** Once an explanation is changed, no screen shows what an old rendering was approved against.
- **A translator can be told that the English has changed when it hasn't.** That happens if a language's first rendering was in the works when a next wording was started, and the wording is then dropped.
- **Setting the server's clock back muddles the history.** Around the time that a next wording is put into use, a notice can be missed, be given for a rendering that agents never had, or say "The English changed" of a withdrawal and lose its note. A review can lose its warning that the English was public, and a withdrawal's note can be left off the translators' list.
- **Very long lists are slow.** The editors' queue took 5 s with 600 of the longest texts waiting, and a translator's list of 6,000 took 22 s in a slow browser.

## What's proved, and what's only tested

An *original* is the English that's in use, and an *entry* is a rendering that's in the phrasebook. Where a rule says "found", the proof covers what the app does with what it finds in a text. The finding is only tested, and it misses things: see the sections above.

### The blind check

| Proved | Only tested |
|-|-|
| Translators and editors can read an original. The public can read it exactly when its phrase has an entry and no open check. A signed-in checker must also be on record as having seen it. | That signing in finds the right person and role. |
| What a hidden original says makes no difference to the phrasebook or to a checker's sheet, even when they refuse a request. No other request reads an original for a checker or the public. | That the app copies an original nowhere else, and that a checker's work never shows the term. |
| Only translators and editors are given a next wording, or a comparison with it. The phrasebook reads one only to hide a note that's found to quote it. | That the app copies a next wording nowhere else, and that a withdrawal whose note quotes it is refused. |
| A new rendering isn't saved if a sentence of its phrase's English, in use or next, is found in it. | That the translator is shown the sentence, and that a copy of the whole explanation is refused. |
| No phrase is given an explanation that's found to be the same as another's, in use or next, retired or not. | That the editor is told the other term. |
| Nobody who's on record as having seen an original can check that phrase, and the record is never erased. | That stepping aside makes such a record. |
| A translator or an editor who becomes a checker goes on record for every phrase so far. | Looking up their old role, and whether they had accepted their invitation. Who may give out roles. |
| People translate and check only in their own languages, and never a retired phrase. Nobody checks their own rendering. | Which checks a checker is offered. |
| A checker can't read another checker's saved English. | That the app copies it nowhere else. |

### Flags and approval

| Proved | Only tested |
|-|-|
| Of the numbers found in the two texts, exactly those that are missing or added are flagged as such. A required word is flagged exactly when it isn't found in what came back. | Reading each number's value, so that different numbers or dates aren't taken for the same. That the required words are those that the editor typed or picked. |
| A number that's found is flagged for its unit exactly when it came back less often in one unit and more often in another. "No known unit" counts as a unit here. | Reading each number's unit, and that each changed mention gets one flag. |
| Nothing is flagged exactly when every required word is found, and the numbers found in the two texts agree in value, in unit and in how often they're said. | The count of flags in the editors' queue. |
| The review screen is sent every flag, and their count, from comparing a rendering's own check with the English that it renders. | Which rendering the screen is about, that the two texts are sent whole, and what's marked in them. |
| Only an editor approves or returns a rendering. It's approved only after its check, and never by whoever translated or checked it. | That editors are told of a check that nobody can do. |
| A flagged rendering is approved only with a reason that isn't blank. | That one with no flags needs no reason. |
| An approval or a return is refused if the rendering's words or its comparison differ from those that the editor's page sends back. | That the page sends back what it showed. That it's also refused if the rendering has moved on, as from ready to in use, and that a translator's out-of-date screen is refused. |
| An approval or a return keeps the editor's reason or note. It changes no other rendering, except the one that an approved revision replaces. | |
| A rendering's words never change, and a new one begins with no check and no approval. No check, approval or note is altered, erased or signed for someone else. | That a new rendering is sent just once, even through a crash. |
| A rendering ends with no note only if another replaces it, its explanation is changed or dropped, or it's in the works when a next wording is started. | |

### The phrasebook and its notices

| Proved | Only tested |
|-|-|
| Every entry is checked, approved, not withdrawn and of the wording in use, and has its own words, term, language and English. The public gets every entry in the language that they ask for. | Their order, topics and dates, the list of languages, and which entries a checker gets. |
| Going by the saved history, the public gets a notice for exactly those phrases, not retired, that had an entry in that language and have none now. It gives the phrase's present term, and when and why the last entry left. | That the history tells what really happened: which renderings were entries and which were only ready, when each left, and which left last. |
| Nobody gets both a notice and an entry for a phrase. | That a phrase has only one notice. Their order, which of them a checker gets, the search and the printout. |
| A notice's note is the one that its entry was returned with. The phrasebook never gives it to a signed-in checker. It gives it to the public unless a check of that phrase is open, the note is found to quote the next wording, or the explanation has changed. | That no other reply gives the note away during a check, and that the form tells the editor who can read it. |
| Once the explanation in use has changed since a withdrawal, no reader's notice has its note, even if the old words are put back. The notice is marked as changed instead. | That the page then says "The English has changed since.", and that the note is still in the history. |

### Revisions and next wordings

| Proved | Only tested |
|-|-|
| No rendering ends because its explanation, in use or next, gave way to one that's found to differ only by spaces at its ends. | Which characters are spaces. That such a save brings no warning, and saves its other fields. |
| A wording never has two approved renderings in one language. | That a revision with the words in use is refused. |
| While there's a next wording, every new rendering is of that wording, and the explanation in use can't be edited. | That a next wording with the explanation in use is refused. |
| The entries and their words stay as they are when someone sends or checks a rendering, or keeps the words in use. They also stay when an editor starts, changes or drops a next wording, or approves a rendering of it. | Where each language then stands, what's on the translators' list, and that a dropped wording's renderings are never compared with a later one. |
| A next wording is put into use only if it's still the one that the editor's page sends back. In that one step its ready renderings become the phrase's only entries, in every language. | Which languages the editor is told will lose their entry, and that it's refused if those have changed. |
| Only an editor writes a next wording, and only a translator of that language gives up a returned revision. The record of either is never altered, erased or signed for someone else. | That each step of a next wording is recorded, and the order of the history. |

One rule is checked on every save instead: no rendering stays in use or in the works after its explanation is changed or dropped.

### Where the proofs stop
- **They keep the saved English hidden, but not what people retype.** A rendering or an editor's note can repeat it, and a note can be public while the original isn't.
- **The app can't know what a checker has read while signed out, or been told.** For that it has only their word. It knows accounts and not people, so an editor could invite a second address of their own as a checker.
- **Nothing about the page, signing in or invitations is proved.**
- **A server that refused every request would meet them.** That a fair one is accepted is only tested. They also say nothing of a panic or of how long a reply takes.
- **They trust what's already saved.** The rules about saving cover the changes that this version makes. So an old approval may have flags and no reason, and an old rendering may have an English sentence. A required word that an old release put in place of the one that was typed stays until an editor corrects it.
- **Notices trust the server's clock.** "Other limits" says what can go wrong if it's set back.

### The tests
Three kinds of test cover much of what's only tested:
- **A plain model** (src/model.tests) follows one phrase in two languages, with its revisions, next wordings and notices. src/workflow.tests takes drawn steps in it and on the server, and compares each reply and what everyone is then shown.
- **Races** (src/races.tests) send every pair of requests in both orders, from eleven that touch a new rendering, seven that touch a revision and eight that touch a next wording. They also send seven sets of three at once. The model has to explain what comes of them.
- **Two worlds** (src/secrets.tests) play a scene twice with different secrets, and compare what every route sends to outsiders. An original is tried with a check open, hidden again, public but not asked for, retired, returned and not yet approved. A next wording is tried with a check open, ready and dropped, and a withdrawal's note with a check open.

## Reading the code

- src/rendering.stet and src/state.stet have what's saved, and src/rules.stet says how it may change. src/access.stet says who may see and do what, and src/secrecy.stet proves that a hidden original stays hidden.
- src/comparison.stet works out the flags, from what src/english/ finds and src/pairing.stet pairs off.
- src/phrases, translating, checking, reviewing and phrasebook.stet follow a phrase on its way, and src/next_wordings.stet prepares its next words. src/notices.stet finds the lost entries in the history. Their screens are in site/src/.
- Each explanation has an edition number, which its renderings carry. An approved rendering is in use if that's the phrase's edition, and ready if it's the next one. src/progress.stet works out where a language stands.

The page uses Stet's look, data_table, dialog, toasts, tabs, menus, tooltips and combobox. It leaves out diff_view, which marks every word that differs: a back-translation is meant to be worded differently, so that would bury the numbers and words that matter.

## Putting it online
Stet's pages are experimental.

A release from before next wordings may refuse the data that this one has saved, so take a backup before you upgrade.

An upgrade from a release without notices makes old notes public, wherever a withdrawn entry hasn't been replaced. They were written for translators, so read each language's notices afterward.

For a hosting service, run `stet release --verify --target x86_64-linux-gnu` and then `stet deploy docker`, which adds a Dockerfile and out/backup. Ship everything in out/, and give it these settings. `stet doc DEPLOY BACKUPS` has the rest.
- HOST=0.0.0.0 serves other machines, and PORT is 8080 by default. HOSTS lists the names that people call it by, separated by commas, such as notes.example.com or a router's nas.lan or nas.fritz.box. The server refuses any other, apart from an address or a local name such as localhost.
- STET_BEHIND_PROXY=https says that a proxy in front of it handles TLS. With no proxy, as on a local network, set it to `none`. Passwords and cookies then travel unencrypted.
- DATA is the folder that it saves in, which has to be on a disk that lasts. After the first start, set DATA_THERE=1, so that it won't start empty if that disk is missing. Back it up with `out/backup --from FOLDER --to NEW_FOLDER`, and never with cp.
- ADMIN_EMAIL and ADMIN_PASSWORD add an admin. Use an address that's yours, since its mail can reset the password. If no admin can sign in, a new address adds another.
- SMTP is the mail relay's HOST:PORT, and SMTP_LOGIN is user:password@HOST if it needs a login. MAIL_FROM is the sender's address, and SITE_URL is where a mail's links lead.
