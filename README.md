# Translated There and Back

This is a phrasebook for a Kenyan livestock insurer, whose herders need to hear terms such as "waiting period" explained correctly in their own languages. Each explanation is translated, and then turned back into English by someone who hasn't seen the original. An editor compares the two English texts before field agents may use the translation. It's a web app with a server of its own.

## The words that it uses

Everyone on the team has one role. An **editor** writes the English and approves the translations, a **translator** translates it, and a **checker** turns it back into English. An **admin** is an editor who also gives out roles. A field **agent** needs no account to search, enlarge and print the phrasebook.

- A **phrase** is a **term**, such as "Premium", with its **explanation** in English.
- A **wording** is an explanation with its note for translators and its **required words**, which have to survive the trip. The wording that's in use is the phrase's **original**.
- A **rendering** is a translation of an explanation into one language.
- A **check** turns a rendering back into English. It's **open** until the checker hands it in, and meanwhile the original is hidden from checkers and the public.
- A **flag** marks a number that was lost or added on the way back, a number whose unit changed, or a required word that was lost.
- An **entry** is an approved rendering that's in the phrasebook, and is said to be **in use**. A rendering that's still on its way there is **in the works**.
- A **revision** is a new rendering that's meant to replace an entry. The entry stays in use until the revision has been checked and approved.
- A **next wording** is English that's being prepared for later, such as next season's price. Its approved renderings wait as **ready**, until an editor chooses "Put into use" and every language changes in one step.
- An editor can **return** a rendering to the translators with a note. Returning an entry **withdraws** it. **Retiring** a phrase takes it out of the phrasebook in every language, until it's brought back.
- A **notice** tells agents that a phrase has lost its entry in their language, and says when and why.

## Taking one phrase to the phrasebook

Start the server from this folder. It saves its data in data/, so begin without one.

    ADMIN_EMAIL=admin@example.com ADMIN_PASSWORD=rain-in-marsabit stet run

Once it prints "ready 8080", open http://127.0.0.1:8080. You'll play all three people in one browser, and can give each of them the same password.

1. Choose "Team sign-in", and sign in as `admin@example.com` with the password `rain-in-marsabit`.
2. Under "Languages", type `Swahili` and choose "Add language".
3. Under "People", choose "Invite someone". Invite `Tito` at `tito@example.com` as a translator, and then `Chege` at `chege@example.com` as a checker. Tick Swahili for both. No mail is sent, and the terminal shows each one's link instead.
4. Under "Phrases", choose "New phrase". The term is `Waiting period`, and the explanation is `Your cover starts 30 days after you pay.` Type `cover` under "Required words", press Enter, and choose "Send to translators".
5. Open Tito's link, set a password, and sign in as `tito@example.com`. Open "Waiting period", and send this for checking. It has 13 for 30 on purpose: `Bima yako inaanza siku 13 baada ya kulipa.`
6. Open Chege's link, set a password, and sign in as `chege@example.com`. Open the rendering, which is all that he's shown. Type `Your cover begins thirteen days after you pay.`, tick "I haven't seen the English original", and choose "Hand it in".
7. Sign out, sign in as the admin, and open the phrase under "Review". The two English texts are side by side, with the flags **Number missing: 30** and **Number added: 13**. Type `It's 30 days, not 13.` and choose "Return with this note".
8. As Tito, send `Bima yako inaanza siku 30 baada ya kulipa.` As Chege, hand in `Your cover begins thirty days after you pay.`
9. As the admin, open the review again. Nothing is flagged now, so choose "Approve for the phrasebook".
10. Sign out, and choose "There and Back" in the corner. You're now seeing what an agent sees, and "Waiting period" is there in Swahili.

NOTES.md has the rules for everything else that people can do.

## What's proved, and what's only tested

It's proved that the app keeps a saved original from checkers and the public while any of its checks is open, and that nobody checks a phrase whose original they're on record as having seen. It's proved that every entry was checked and then approved by an editor, and is of the wording now in use. It's also proved that each number or required word that the app finds is flagged if it doesn't come back, and that a flagged rendering is approved only with a reason.

Finding those numbers and words in a text is only tested, and it misses things, so an editor still has to read both texts. The page, signing in and invitations are only tested too.

`stet prove` proves the claims, and `stet test --scripts` runs the tests, which need Node 22.15 or later. Where a rule below says "found", the proof covers what the app does with what it finds in a text, and "Limits" says what it doesn't find.

### The blind check

These rules are proved:
- Translators and editors can read an original. The public can read it exactly when its phrase has an entry and no open check. A signed-in checker must also be on record as having seen it.
- What a hidden original says makes no difference to the phrasebook or to a checker's sheet, even when they refuse a request. No other request reads an original for a checker or the public.
- Only translators and editors are given a next wording, or a comparison with it. The phrasebook reads one only to hide a note that's found to quote it.
- A new rendering isn't saved if a sentence of its phrase's English, in use or next, is found in it.
- No phrase is given an explanation that's found to be the same as another's, in use or next, retired or not.
- Nobody who's on record as having seen an original can check that phrase, and the record is never erased.
- A translator or an editor who becomes a checker goes on record for every phrase so far.
- People translate and check only in their own languages, and never a retired phrase. Nobody checks their own rendering.
- A checker can't read another checker's saved English.

These things are only tested:
- Signing in finds the right person and role, and only an admin gives out roles. A new checker's old role is looked up rightly, and so is whether they had accepted their invitation.
- The app copies an original, a next wording or a checker's English nowhere else, and a checker's work never shows the term.
- A withdrawal is refused if its note quotes the next wording.
- A copy of the whole explanation is refused, and a translator is shown the sentence that they left in English.
- An editor whose explanation another phrase has is told that phrase's term.
- A checker is offered the right checks, and stepping aside puts them on record as having seen the original.

### Flags and approval

These rules are proved:
- Of the numbers found in the two texts, exactly those that are missing or added are flagged as such. A required word is flagged exactly when it isn't found in what came back.
- A number that's found is flagged for its unit exactly when it came back less often in one unit and more often in another. "No known unit" counts as a unit here.
- Nothing is flagged exactly when every required word is found, and the numbers found in the two texts agree in value, in unit and in how often they're said.
- The review screen is sent every flag, and their count, from comparing a rendering's own check with the English that it renders.
- Only an editor approves or returns a rendering. It's approved only after its check, and never by whoever translated or checked it.
- A flagged rendering is approved only with a reason that isn't blank.
- An approval or a return is refused if the rendering's words or its comparison differ from those that the editor's page sends back.
- An approval or a return keeps the editor's reason or note. It changes no other rendering, except the one that an approved revision replaces.
- A rendering's words never change, and a new one begins with no check and no approval. No check, approval or note is altered, erased or signed for someone else.
- A rendering ends with no note only if another replaces it, its explanation is changed or dropped, or it's in the works when a next wording is started.

These things are only tested:
- Each number's value and unit are read rightly, so that different numbers or dates aren't taken for the same. Each changed mention gets one flag.
- The required words are those that the editor typed or picked.
- The review screen is about the right rendering, has both texts whole, and marks the right parts of them. The editors' queue has the right count of flags.
- Editors are told of a check that nobody can do.
- A rendering with no flags needs no reason.
- The page sends back what it showed. A decision is also refused if the rendering has moved on, as from ready to in use, and so is a translator's out-of-date screen.
- A new rendering is sent just once, even through a crash.

### The phrasebook and its notices

These rules are proved:
- Every entry is checked, approved, not withdrawn and of the wording in use, and has its own words, term, language and English. The public gets every entry in the language that they ask for.
- Going by the saved history, the public gets a notice for exactly those phrases, not retired, that had an entry in that language and have none now. It gives the phrase's present term, and when and why the last entry left.
- Nobody gets both a notice and an entry for a phrase.
- A notice's note is the one that its entry was returned with. The phrasebook never gives it to a signed-in checker. It gives it to the public unless a check of that phrase is open, the note is found to quote the next wording, or the explanation has changed.
- Once the explanation in use has changed since a withdrawal, no reader's notice has its note, even if the old words are put back. The notice is marked as changed instead.

These things are only tested:
- The entries have the right order, topics and dates, the right languages are listed, and a checker gets the right entries.
- The history tells what really happened: which renderings were entries and which were only ready, when each left, and which left last.
- A phrase has only one notice. The notices are in order, a checker gets the right ones, and the search and the printout have them.
- No other reply gives a notice's note away during a check, and the form tells the editor who can read it.
- Once the explanation has changed, the page says "The English has changed since." in place of the note, which is still in the history.

### Revisions and next wordings

These rules are proved:
- No rendering ends because its explanation, in use or next, gave way to one that's found to differ only by spaces at its ends.
- A wording never has two approved renderings in one language.
- While there's a next wording, every new rendering is of that wording, and the explanation in use can't be edited.
- The entries and their words stay as they are when someone sends or checks a rendering, or keeps the words in use. They also stay when an editor starts, changes or drops a next wording, or approves a rendering of it.
- A next wording is put into use only if it's still the one that the editor's page sends back. In that one step its ready renderings become the phrase's only entries, in every language.
- Only an editor writes a next wording, and only a translator of that language gives up a returned revision. The record of either is never altered, erased or signed for someone else.

These things are only tested:
- The right characters count as spaces. A save that changes only those at an explanation's ends brings no warning, and saves its other fields.
- A revision with the words in use is refused, and so is a next wording with the explanation in use.
- After each step, every language stands where it should, and the translators' list is right. A dropped wording's renderings are never compared with a later one.
- The editor is told which languages will lose their entry, and the wording isn't put into use if those have changed.
- Each step of a next wording is recorded, and the history is in order.

One rule is checked on every save instead: no rendering stays in use or in the works after its explanation is changed or dropped.

### Where the proofs stop
- **They keep the saved English hidden, but not what people retype.** A rendering or an editor's note can repeat it, and a note can be public while the original isn't.
- **The app can't know what a checker has read while signed out, or been told.** For that it has only their word. It knows accounts and not people, so an editor could invite a second address of their own as a checker.
- **Nothing about the page, signing in or invitations is proved.**
- **A server that refused every request would meet them.** That a fair one is accepted is only tested. They also say nothing of a panic or of how long a reply takes.
- **They trust what's already saved.** The rules about saving cover the changes that this version makes. So an old approval may have flags and no reason, and an old rendering may have an English sentence. A required word that an old release put in place of the one that was typed stays until an editor corrects it.
- **Notices trust the server's clock.** "Limits" says what can go wrong if it's set back.

### The tests
src/readme.tests follows the example above. Three kinds of test cover much of what's only tested:
- **A plain model** (src/model.tests) follows one phrase in two languages, with its revisions, next wordings and notices. src/workflow.tests takes drawn steps in it and on the server, and compares each reply and what everyone is then shown.
- **Races** (src/races.tests) send every pair of requests in both orders, from eleven that touch a new rendering, seven that touch a revision and eight that touch a next wording. They also send seven sets of three at once. The model has to explain what comes of them.
- **Two worlds** (src/secrets.tests) play a scene twice with different secrets, and compare what every route sends to outsiders. An original is tried with a check open, hidden again, public but not asked for, retired, returned and not yet approved. A next wording is tried with a check open, ready and dropped, and a withdrawal's note with a check open.

## Limits

No rule reads all English rightly, so editors need to know what the app can miss.

### How numbers are read

The app knows only these units:
- **Shillings** are written as KSh, KShs, KES, Sh or Shs before the amount, in any capitals and with or without a full stop or a space. After the amount, they're written as any of those, "/=", "/-", "shillings" or "bob".
- **Percent** is written as "%", "percent" or "per cent".
- **Periods** are hours, days, weeks, months, seasons and years. A fortnight is 14 days.
- **Times** are written as "3 times", "once", "twice", "thrice", "double" or "triple". "Once" is always 1 time, even in "once you pay".
- **Animals** are cattle or cows, camels, goats and sheep.

"Working", "business", "calendar", "full", "whole", "head of" or a closing bracket may stand between a number and the unit after it. With anything else between them the number has no known unit, so "5 goats" is flagged, needlessly, if it comes back as "5 of your goats".

"A" or "an" before hour, day, week, month, season or year is the number 1, and "half a year" is 0.5 years. So "a year" is flagged, needlessly, if it comes back as "every year".

A sign for shillings before a number outranks a unit after it, so "KSh 500 goat cover" is in shillings. But "a month", "half a year", "twice" and "a fortnight" are never amounts, as in "500 KSh a month". A sign between two numbers goes with the second in "in 2027 KSh 500". It goes with the first if a full stop and a space follow it, as in "500 KSh. 30 days later", unless that number has a sign already. So "the first KSh. 500" is misread, and flagged needlessly against "the first 500 shillings".

A whole figure of two or more digits that begins with 0 matches only those same digits, even when it's multiplied, so "05k" doesn't match "5k". A figure with a decimal point drops such zeros.

A telephone number is one number of exactly ten digits. Its first group begins with 0 and has three digits or more, and one space, hyphen or full stop stands between each two groups. So "0722 000 123" matches "0722.000.123" and "0722000123", and not "0722 123 000". Its flag shows the ten digits.

A date in figures is one number too. It's exactly three groups with no spaces, joined by two full stops, two slashes or two hyphens: a day from 1 to 31, a month from 1 to 12, and a year of two or four digits. Two digits that only begin a figure, as in "5-10-12.5", "5-10-15,000" or "5-10-20k", aren't a year. The sign makes no difference, and nor does a zero before the day or month, so "05/10/2027" matches "5.10.2027", which is how a flag shows it. A date has a unit as any number does, so "3/6/12 months" can't come back as weeks.

A date doesn't match one with its month in words, or with a year of another length, so "15.10.2027" is flagged needlessly against "15 October 2027" and "15.10.27". A date with its year first, or two that run together as in "1-10-2027-5-10-2027", is read as separate numbers, whose order doesn't count.

Neither a date nor a telephone number is ever multiplied or part of a fraction, so "0722 000 123 / 0733 000 456" is two numbers. A date outranks a telephone number, so "0722 10-11-12" is read as 0722 and a date.

The letters k, m and bn multiply a figure only when they touch it, and the M of M-Pesa never does. A comma after "thousand", "million" or "billion" doesn't end a number that would have gone on without it, so "two thousand, five hundred" is 2,500 even where it was meant as a list.

"Point" before a number in words is a decimal point, even in "the trigger point twenty percent". Some rarer forms match only the same wording, and are flagged needlessly against a plain figure: "two dozen", "2¼", "a million and a half", "5 hundred thousand" and "one hundred and twentieth". "Between five hundred and two thousand" is read as 502,000.

### What gets no flag

The app doesn't notice:
- **One number standing in for another of the same value,** if neither has a known unit. "Zone 1" passes as "your first payment".
- **An ordinal coming back as a count.** "Your third goat" passes as "your three goats", and "the second season" as "two seasons".
- **An ordinal in figures before "hundred" or "thousand",** which multiplies it. "The 1st thousand shillings" passes as "a thousand shillings", and "the 2nd hundred goats" as "200 goats". The faithful "the first thousand shillings" is flagged.
- **Two numbers of the same unit changing places.** "Wait 30 days, and claim in 7 days" passes as "Wait 7 days, and claim in 30 days". The order of the numbers doesn't count, so two whole dates can change places too, and `*384*96#` passes as `*96*384#`.
- **Zeros at the end, after a full stop.** "Clause 4.10" passes as "clause 4.1", and "10.000 shillings" as "10 shillings".
- **A "thousand" that two numbers share.** "Five to ten thousand shillings" passes as "5 to 10,000 shillings".
- **Shuffled groups in any other telephone number,** such as "+254 722 000 123" or "(0722) 000 123". Each group is a number of its own.
- **A change between two units that it doesn't know,** as from "30 minutes" to "30 nights", or from "30 dry days" to "30 dry months". In "5 to 10 days" and "thirty (30) days", only the second number has a unit.
- **The unit after a number that comes straight after a sign for shillings.** In "pay 500 KSh 30 days before", the 30 is read as shillings, so "30 months" there isn't flagged.
- **The unit after a price and a slash.** "KSh 500/6 months" passes as "KSh 500/6 weeks", and "KSh 500/5 goats" as "KSh 500/5 camels".
- **A period, an animal or a time that has no number of its own,** unless it's a required word. "KSh 500 per month" passes as "per year", "per goat" as "per camel", "monthly" as "yearly", "1 March" as "1 May", "8 am" as "8 pm", and "30 days" as "30 days, and a further month".
- **A number that it can't read,** such as "Zone II", "a decade", "a couple", or the millions of "5 M" and "5mn". "5 M" is 5, so "KSh 5 M" passes as "KSh 5".
- **"7 working days" coming back as "7 calendar days".**
- **A "not" that's added or lost,** unless it's a required word that no longer comes back at all. "Not refundable" and "non-refundable" both have the required word "refundable".
- **"Can't" with an odd apostrophe.** The required word "can" is found in "can‘t", and with a backtick or ´ for the apostrophe.

A required word of one or two letters has no regular plural, so "ID" is flagged, needlessly, if it comes back as "IDs".

### What can still give an original away

A rendering is refused if it has the whole explanation, or a whole sentence of five or more words. An explanation is refused if another phrase has it. Both cover the wording in use and the next one. The app doesn't notice:
- **A copy of the note for translators, or of an earlier wording.**
- **English that moves to another phrase.** A checker who has been shown an explanation can check it once an editor gives it to a different phrase, and the review has no warning.
- **A near twin,** which is a phrase whose explanation differs from another's by a word, a number or a symbol. One's English can be public while the other is being checked. The same goes for two with the same explanation that were saved before they were refused, and nothing lists those.
- **A next wording that's much like the one in use.** That one's English is public whenever no check is open, so a checker who read it while signed out knows most of the next. The editor is warned of this at the review.
- **A notice's note that was read or printed while no check was open.** It may say what the English does, even when no language has an entry, and isn't folded away. A note may also give a next wording in other words, and a saved one that quotes a next wording is shown once that's changed or dropped.
- **A shorter sentence, a part of one, or one with a word changed.** The full stop in "KSh. 500" ends a sentence, and one before a closing quotation mark doesn't.

### Limits for agents
- **A printout made during a search leaves out the notices that don't match,** and doesn't say that it's partial.
- **A notice has only the phrase's present term.** Once a phrase is renamed, nothing ties its notice to an old printout.
- **A note is hidden as soon as any rendering of its phrase is sent,** until that's checked.
- **An open phrasebook can change language by itself,** if no tab has been pressed and an earlier language gets its first entry or notice.

### Limits for the team
- **A note can't be corrected.** It's also hidden or refused for a sentence that's already public, if the next wording keeps that sentence.
- **An address can make a phrase impossible to translate.** A rendering is refused if it keeps a web, email or postal address of five or more words that stands as its own sentence, or the whole of an explanation such as "M-Pesa Paybill 247247". The editor isn't warned.
- **A retired phrase's rendering can't be withdrawn** until the phrase is brought back, which gives it to agents again.
- **The history doesn't keep the English.** Once an explanation is changed, no screen shows what an old rendering was approved against.
- **A translator can be told that the English has changed when it hasn't.** That happens if a language's first rendering was in the works when a next wording was started, and the wording is then dropped.
- **Setting the server's clock back muddles the history.** Around the time that a next wording is put into use, a notice can be missed, be given for a rendering that agents never had, or say "The English changed" of a withdrawal and lose its note. A review can lose its warning that the English was public, and a withdrawal's note can be left off the translators' list.
- **Very long lists are slow.** The editors' queue took 5 s with 600 of the longest texts waiting, and a translator's list of 6,000 took 22 s in a slow browser.

## Reading the code

The server is in src/, and its page is in site/src/. `stet run --watch` rebuilds both after each edit, and needs Node too.

- src/phrase.stet, rendering.stet and state.stet have what's saved. `State.rules` lists how it may change, and src/rules.stet has each rule's test under the same name.
- src/access.stet says who may see and do what, and src/secrecy.stet proves that a hidden original stays hidden.
- src/phrases.stet, translating.stet, checking.stet, reviewing.stet and phrasebook.stet follow a phrase on its way. src/next_wordings.stet prepares its next words, and src/wordings.stet has what saving either wording takes.
- Each explanation has an **edition** number, which its renderings carry. An approved rendering is in use if that's the phrase's edition, and ready if it's the next one.
- src/progress.stet works out where a language stands, src/history.stet tells how it got there, and src/notices.stet finds the lost entries. src/past_use.stet says whether a rendering was in use at some past moment.
- src/english/ finds numbers, required words, copied sentences and twins, which are phrases with the same explanation. src/comparison.stet works out the flags from that, and src/side_by_side.stet gives it a rendering's two texts.

The page uses Stet's look, data_table, dialog, toasts, tabs, menus, tooltips and combobox. It leaves out diff_view, which marks every word that differs: a back-translation is meant to be worded differently, so that would bury the numbers and words that matter.

## Putting it online
Stet's pages are experimental.

A release from before next wordings may refuse the data that this one has saved, so take a backup before you upgrade.

An upgrade from a release without notices makes old notes public, wherever a withdrawn entry hasn't been replaced. They were written for translators, so read each language's notices afterward.

For a hosting service, run `stet release --verify --target x86_64-linux-gnu` and then `stet deploy docker`, which adds a Dockerfile and out/backup. Ship everything in out/, and give it these settings. `stet doc DEPLOY BACKUPS` has the rest.
- HOST=0.0.0.0 serves other machines, and PORT is 8080 by default. HOSTS lists the names that people call it by, separated by commas, such as notes.example.com or a router's nas.lan or nas.fritz.box. The server refuses any other, apart from an address or a local name such as localhost.
- STET_BEHIND_PROXY=https says that a proxy in front of it handles TLS. With no proxy, as on a local network, set it to `none`. Passwords and cookies then travel unencrypted.
- DATA is the folder that it saves in, which has to be on a disk that lasts. After the first start, set DATA_THERE=1, so that it won't start empty if that disk is missing. Back it up with `out/backup --from FOLDER --to NEW_FOLDER`, and never with cp.
- ADMIN_EMAIL and ADMIN_PASSWORD add an admin, and without them a new server has none. Use an address that's yours, since its mail can reset the password. Admins can demote or disable each other, and if none can sign in, a new address adds another.
- SMTP is the mail relay's HOST:PORT, and SMTP_LOGIN is user:password@HOST if it needs a login. MAIL_FROM is the sender's address, and SITE_URL is where a mail's links lead.
