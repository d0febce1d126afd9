# Reviews

## 2027-01-08, at 9c3c15e
This one looked where the review of 33a23e4, below, didn't. The code is the same, so that one's bugs still stand.

### What was tried
- **The built page in Chromium, by clicks and keys:** every link for each role, the required words' field, the search, a printout in dark mode, inviting, passwords, and forms left open while someone else changed the phrase.
- **Accounts and mail:** inviting someone twice or above one's rank, a disabled invitation, a role changed under an open page, and a relay that's down through a restart or refuses one address. All came out right.
- **The saved data:** a log that's cut short, missing or swapped for an older one, a missing disk, and a second server on the same folder. Each time it refused to start, and said why.
- **The clock set back,** by two minutes and by three hours, with and without a restart. A revision still went through. See below for what didn't hold.
- **A large phrasebook:** 500 phrases in 12 languages, with 6,000 entries and then 3,000 open checks. The slowest query that was timed took 0.11 s.
- **The comparison:** about 45 more pairs, mostly ordinals, codes and required words.
- **Not tried:** the Docker release, its backups, and any browser but Chromium.

### Bugs, worst first
1. **Typing the required word "not" can save another word, so a lost "not" gets no flag.**
   - Input: a new phrase says "You cannot claim for theft. A sick goat is not covered." Under "Required words", type `not` and press Enter, as the hint there says. It comes back as "You cannot claim for theft. A sick goat is covered."
   - Right answer: "not" is required, since it's what the editor typed and is a word of the explanation. It's then flagged as missing.
   - What it did: it added and saved "cannot" instead, with no warning. The review said "Nothing is flagged", and the reversed rendering went into the phrasebook with no reason asked. In the same way `not` became "another" in "Another herder’s goat is not covered.", and `pay` became "payout" in "The payout comes after you pay."
2. **The "Phrasebook" link does nothing, for everyone who's signed in.**
   - Input: sign in with any role, and click "Phrasebook" in the menu, on any screen.
   - Right answer: the phrasebook opens.
   - What it did: the screen stayed, and the page threw "this link has data that doesn't fit in its address". The app's name in the corner still leads there.
3. **An ordinal in figures is multiplied by a "hundred" or "thousand" after it.**
   - Input: "You bear the 1st thousand shillings." comes back as "You bear a thousand shillings."
   - Right answer: 1 is missing, as it is when the editor writes "first". NOTES.md has "1st" match "first".
   - What it did: no flags, while the faithful "the first thousand shillings" got one. "The 2nd hundred goats are free." also passes as "200 goats are free."
4. **A translator is told that the English has changed when it hasn't.** This one is small.
   - Input: a phrase's first rendering is sent and checked. An editor starts a next wording, and then drops it.
   - Right answer: it's on the translators' list, as NOTES.md says, but with no claim that its English is different. The same words are still right.
   - What it did: the badge said "English changed", and the form said "The English has changed since this was written. Bring it up to date."
5. **Two slips in matching a required word.** These are small too.
   - Input: with "can" required, "You can claim." comes back as "You can‘t claim.", or with a backtick or ´ for the apostrophe. With "ID" required, "Bring your ID." comes back as "Bring your IDs."
   - Right answer: "can" is missing, as it is with "can't". "ID" isn't, since NOTES.md has a word match its plural.
   - What it did: no flag for the first, and "Word missing" for the second.

### For the owner to decide
Each of these was seen, and could hurt someone, though it follows the rules as they're written.
- **A web or postal address can make a phrase impossible to translate.** With "https://www.klip.go.ke/claims" on a line of its own, a rendering that kept it was refused with "Translate this sentence". So was one that kept "Kenya Re Plaza, Taifa Road, Nairobi." or "help.desk@klip.go.ke", or the whole of the explanation "M-Pesa Paybill 247247". The editor isn't warned when writing it.
- **A checker can check English that the app has shown them, once it moves to another phrase.** A checker asked to see the original of "Premium". An editor then reworded that, and gave its old explanation to a new phrase, "Goat premium". The same checker was given that check, and the review had no warning that the English had been public.
- **Setting the clock back does more than README.md says.** A next wording was put into use, the clock went back three hours, and an hour later the new entry was withdrawn with a note. Agents were told "The English changed", and got no note. With the clock set back, a revision's review also lost its warning that the English had been public, and a withdrawal's note was left off the translators' list.
- **A retired phrase's rendering can't be withdrawn.** An editor who knows that it's wrong has to bring the phrase back first, which gives it to agents again.
- **The history doesn't keep the English.** Once an explanation is changed, no screen shows what an old rendering was approved against.
- **More changes that get no flag,** and that README.md doesn't name:
  - "Your third goat is free" as "Your three goats are free", and "starts in the second season" as "lasts two seasons".
  - "KSh 500 per goat" as "KSh 500 per camel", unless "goat" is a required word.
  - "Five to ten thousand shillings" as "5 to 10,000 shillings".
- **The order of numbers doesn't count, as README.md says, and that reaches dates and codes.** "05-10-2027" passes as "10-05-2027", and `*384*96#` as `*96*384#`.

## 2027-01-08, at 33a23e4

### What was tried
- **The comparison:** about 100 pairs of texts, and random mixtures of figures, signs and odd characters. None caused a panic.
- **The built server:** a stranger and a checker on the editors' and translators' calls, a repeated send, eight checks and eight decisions at once, and a restart after a kill. All came out right.
- **Notices:** 4,800 random requests on 40 phrases in two languages, and an upgrade of 60 phrases saved by 7650df6. Each notice matched the entry that had been seen to leave the phrasebook.
- **The page:** changes made while someone is typing, reloads, going offline, a shared browser, a phone and the printout. Also invitations and changes of role.
- **The largest texts:** a review takes under 0.1 s. The editors' queue takes 5 s with 600 of them waiting, each with 20 required words.
- **Not tried:** setting the server's clock back.

### Bugs, worst first
1. **A date written with full stops can change its month unflagged.**
   - Input: "Sales close on 15.10.2027." comes back as "Sales close on 15.1.2027."
   - Right answer: 10 is missing and 1 is added, since SPEC.md has every such number flagged. "15/10/2027" against "15/1/2027" does get flags.
   - What it did: it said "Nothing is flagged", and the rendering with January for October went into the phrasebook with no reason asked. "Clause 4.10" also passes as "clause 4.1".
2. **A period or an animal after a price and a slash can change unflagged.**
   - Input: "Pay KSh 500/6 months." comes back as "Pay KSh 500/6 weeks."
   - Right answer: a changed unit, since NOTES.md has each mention keep its unit. It's flagged with "for" in place of the slash, and without "KSh".
   - What it did: no flags. "KSh 500/5 goats" also passes as "KSh 500/5 camels".
3. **A no-break space at the end counts as a change.** This one is small.
   - Input: a revision that's the words in use followed by U+00A0, as pasted text may be. Or a next wording that's the explanation in use followed by it.
   - Right answer: both are refused, since NOTES.md says that spaces at the ends make no difference. The revision is refused with a plain space.
   - What it did: it accepted both. The revision opened a check, which hid the English in every language.

### For the owner to decide
Each of these was seen, and could hurt someone, though it follows the rules as they're written.

**What agents are told**
- **A notice can go on giving the old price.** Swahili was withdrawn with "Tell herders it is KSh 500 a goat, not a herd." Then a next wording with KSh 650 was put into use. Somali agents got 650, and Swahili agents still got that note. No editor can correct a note.
- **A stray space takes a phrase out in every language.** Saving the explanation with a space at its end ended every entry, and told agents "The English changed". A new line at the end of a next wording ended its ready rendering. The editor gets the usual warning, but can't see what changed, and can't undo it.
- **A printout made during a search leaves out the notices that don't match,** and doesn't say that it's partial. With "mbuzi" in the search it had an entry, and no "Don't use for now".
- **A notice has only the phrase's present term.** Once "Premium" is renamed "Contribution", nothing ties its notice to an old printout.
- **A note is hidden or refused for a sentence that's already public,** if the next wording keeps that sentence. With only the price changing, "Tell herders: kids under six months are not covered." was refused, and a saved one was hidden.
- **A note disappears as soon as any rendering of its phrase is sent,** until that's checked. NOTES.md already asks about this.
- **An open phrasebook can change language by itself.** An agent who hadn't pressed a tab was moved from Somali to Borana when that got its first entry.

**The blind check** (README.md names these)
- **A note can give the English to anyone who's signed out.** "It should say: You pay KSh 500 for each goat." was public until the next check opened, though no language had an entry.
- **A note can give away a next wording.** "From March it is KSh 650 for each goat." was accepted and shown. A hidden note with the whole next wording was shown once "pay" in that wording became "will pay".
- **A checker can still be given the English.** A rendering with the note for translators in it reached the checker. A phrase that says "every goat" was being checked while its near twin, with "each goat", was public.

**Changes that get no flag**
- **README.md doesn't name these:** "KSh 500 per month" as "per year", "monthly" as "yearly", "Wait 30 days" as "Wait 30 days, and a further month", "1 March" as "1 May", "8 am" as "8 pm", and "10.000 shillings" as "10 shillings".
- **It names these, and they're as it says:** an added "not", 30 days and 7 days changing places, a shuffled "+254" number, "KSh 5 M" as "KSh 5", "Zone II" as "Zone III", "Zone 1" as "your first payment", working days as calendar days, and days as months in "30 dry days" or "500 KSh 30 days".
