# Translated There and Back

A livestock insurer's phrasebook. An editor explains a term such as "waiting period", a translator renders it, and a checker who hasn't seen the original turns it back into English. The editor gets the two English texts side by side, with the numbers and required words marked, and approves the rendering or returns it with a note. Field agents search, enlarge and print the approved ones, with no account.

NOTES.md has the rules, and the open questions.

## Starting it

    ADMIN_EMAIL=you@example.com ADMIN_PASSWORD=… stet run --watch

Open the address that it prints, and choose "Team sign-in". Add a language, invite a translator and a checker, and write a phrase. `stet run` prints each invitation in place of mailing it. With no settings the server starts, but has no admin. Admins give out roles, and can demote or disable each other.

`stet prove` proves the claims, and `stet test --scripts` runs the tests. The tests and `--watch` need Node 22.15 or later.

## How numbers are read, and the limits

No rule reads all English rightly, so an editor still has to read both texts. These are the only units that the app knows:
- **Shillings:** KSh, KShs, KES, Sh or Shs before the amount, in any capitals and with or without a full stop or a space, or "/=", "/-", "shillings" or "bob" after it.
- **Percent:** "%", "percent" or "per cent".
- **Periods:** hours, days, weeks, months, seasons and years.
- **Animals:** cattle or cows, camels, goats and sheep.

"Working", "business", "calendar", "full" or "whole" may stand between a number and its unit.

"A" or "an" before hour, day, week, month, season or year is the number 1, and "half a year" is 0.5 years. So "a year" is flagged, needlessly, if it comes back as "every year".

A whole figure of two or more digits that begins with 0, as in a telephone number, matches only those same digits. Each group is a number of its own, so "0722 000 123" is flagged if it comes back as "0722000123".

The letters k, m and bn multiply a figure only when they touch it, and the M of M-Pesa never does. A comma after "thousand", "million" or "billion" doesn't end a number that would have gone on without it, so "two thousand, five hundred" is 2,500 even where it was meant as a list.

The app doesn't notice:
- **Two numbers of the same unit changing places.** "Wait 30 days, and claim in 7 days" passes as "Wait 7 days, and claim in 30 days". It never looks at the order of the numbers.
- **A change to or from a unit that it doesn't know,** as from "30 days" to "30 nights" or "30 dry months", or from "10%" to "10 KSh". In "5 to 10 days", only the 10 has a unit.
- **The unit after a number that happens to follow a sign for shillings.** In "pay 500 KSh 30 days before", the 30 is read as shillings.
- **"7 working days" coming back as "7 calendar days".**

## What's proved, and what's only tested

| Proved | Only tested |
|-|-|
| Queries and mutations can read a saved original through just one function. It gives checkers and the public nothing while any of the phrase's checks is open. | That each query tells it who is really asking, that no other reply gives the original away, and that the original does appear afterward. |
| That function shows a signed-in checker an original only if they're on record as having seen it. No such record is erased, and nobody who has one can check that phrase. Nobody checks their own rendering. | That a former translator or editor is put on record. |
| The one function that reads a back-translation never gives a checker someone else's. | That no other reply gives it away. |
| Of the numbers that were found in the two texts, exactly those that are missing or added are flagged. A required word is flagged just when it wasn't found. | Finding the numbers and the words, and what the page marks. |
| If every number that was found has a known unit and nothing is flagged, each came back with its unit as many times as it was said. A number is flagged for its unit just when it came back less often in one known unit and more often in another. | Finding each number's unit, and that each changed mention gets one flag. |
| A rendering's words never change, and a new rendering begins with no check and no approval. No check, approval or note is altered, erased or signed for someone else. | That a new rendering takes the old one's place, even through a crash. |
| Only an editor approves or returns a rendering. It's approved only after its check, and never by whoever translated or checked it. | That flags need a reason, and that a decision from a screen that's out of date is refused. |
| The list that the phrasebook is made from has only renderings that are checked, approved and not withdrawn. | That it has all of them, each under the right term and language. |

That no rendering stays in use after its explanation is changed is checked on every save. Nothing about the page or the accounts is proved. The app can't know what a checker has read while signed out or been told by someone, so for that it has only their word.

## Reading the code

- src/rendering.stet and src/state.stet have what's saved, and src/rules.stet says how it may change. src/access.stet says who may see and do what.
- src/comparison.stet works out the flags, from what src/english/ finds and src/pairing.stet pairs off.
- src/phrases, translating, checking, reviewing and phrasebook.stet follow a phrase on its way. Their screens are in site/src/.

The page uses Stet's look, data_table, dialog, toasts, tabs, menus, tooltips and combobox. It leaves out diff_view, which marks every word that differs: a back-translation is meant to be worded differently, so that would bury the numbers and words that matter.

## Putting it online
Stet's pages are experimental.

For a hosting service, run `stet release --verify --target x86_64-linux-gnu` and then `stet deploy docker`, which adds a Dockerfile and out/backup. Ship everything in out/, and give it these settings. `stet doc DEPLOY BACKUPS` has the rest.
- HOST=0.0.0.0 serves other machines, and PORT is 8080 by default. HOSTS lists the names that people call it by, separated by commas, such as notes.example.com or a router's nas.lan or nas.fritz.box. The server refuses any other, apart from an address or a local name such as localhost.
- STET_BEHIND_PROXY=https says that a proxy in front of it handles TLS. With no proxy, as on a local network, set it to `none`. Passwords and cookies then travel unencrypted.
- DATA is the folder that it saves in, which has to be on a disk that lasts. After the first start, set DATA_THERE=1, so that it won't start empty if that disk is missing. Back it up with `out/backup --from FOLDER --to NEW_FOLDER`, and never with cp.
- ADMIN_EMAIL and ADMIN_PASSWORD add an admin. Use an address that's yours, since its mail can reset the password. If no admin can sign in, a new address adds another.
- SMTP is the mail relay's HOST:PORT, and SMTP_LOGIN is user:password@HOST if it needs a login. MAIL_FROM is the sender's address, and SITE_URL is where a mail's links lead.
