# Reviews

## 2027-01-08, at 33a23e4

### What was tried
- **The comparison:** about 100 pairs of texts, and random mixtures of figures, signs and odd characters. None caused a panic.
- **The built server:** a stranger and a checker on the editors' and translators' calls, a repeated send, eight checks and eight decisions at once, and a restart after a kill. All came out right.
- **Notices:** 4,800 random requests on 40 phrases in two languages, and an upgrade of 60 phrases saved by 7650df6. Each notice matched the entry that had been seen to leave the phrasebook.
- **The page:** changes made while someone is typing, reloads, going offline, a shared browser, a phone and the printout. Also invitations and changes of role.
- **The largest texts:** a review takes under 0.1 s. The editors' queue takes 5 s with 600 of them waiting, each with 20 required words.
- **Not tried:** setting the server's clock back.

### Bugs, worst first
1. **A date written with full stops can change its month unflagged.**
   - Input: "Sales close on 15.10.2027." comes back as "Sales close on 15.1.2027."
   - Right answer: 10 is missing and 1 is added, since SPEC.md has every such number flagged. "15/10/2027" against "15/1/2027" does get flags.
   - What it did: it said "Nothing is flagged", and the rendering with January for October went into the phrasebook with no reason asked. "Clause 4.10" also passes as "clause 4.1".
2. **A period or an animal after a price and a slash can change unflagged.**
   - Input: "Pay KSh 500/6 months." comes back as "Pay KSh 500/6 weeks."
   - Right answer: a changed unit, since NOTES.md has each mention keep its unit. It's flagged with "for" in place of the slash, and without "KSh".
   - What it did: no flags. "KSh 500/5 goats" also passes as "KSh 500/5 camels".
3. **A no-break space at the end counts as a change.** This one is small.
   - Input: a revision that's the words in use followed by U+00A0, as pasted text may be. Or a next wording that's the explanation in use followed by it.
   - Right answer: both are refused, since NOTES.md says that spaces at the ends make no difference. The revision is refused with a plain space.
   - What it did: it accepted both. The revision opened a check, which hid the English in every language.

### For the owner to decide
Each of these was seen, and could hurt someone, though it follows the rules as they're written.

**What agents are told**
- **A notice can go on giving the old price.** Swahili was withdrawn with "Tell herders it is KSh 500 a goat, not a herd." Then a next wording with KSh 650 was put into use. Somali agents got 650, and Swahili agents still got that note. No editor can correct a note.
- **A stray space takes a phrase out in every language.** Saving the explanation with a space at its end ended every entry, and told agents "The English changed". A new line at the end of a next wording ended its ready rendering. The editor gets the usual warning, but can't see what changed, and can't undo it.
- **A printout made during a search leaves out the notices that don't match,** and doesn't say that it's partial. With "mbuzi" in the search it had an entry, and no "Don't use for now".
- **A notice has only the phrase's present term.** Once "Premium" is renamed "Contribution", nothing ties its notice to an old printout.
- **A note is hidden or refused for a sentence that's already public,** if the next wording keeps that sentence. With only the price changing, "Tell herders: kids under six months are not covered." was refused, and a saved one was hidden.
- **A note disappears as soon as any rendering of its phrase is sent,** until that's checked. NOTES.md already asks about this.
- **An open phrasebook can change language by itself.** An agent who hadn't pressed a tab was moved from Somali to Borana when that got its first entry.

**The blind check** (README.md names these)
- **A note can give the English to anyone who's signed out.** "It should say: You pay KSh 500 for each goat." was public until the next check opened, though no language had an entry.
- **A note can give away a next wording.** "From March it is KSh 650 for each goat." was accepted and shown. A hidden note with the whole next wording was shown once "pay" in that wording became "will pay".
- **A checker can still be given the English.** A rendering with the note for translators in it reached the checker. A phrase that says "every goat" was being checked while its near twin, with "each goat", was public.

**Changes that get no flag**
- **README.md doesn't name these:** "KSh 500 per month" as "per year", "monthly" as "yearly", "Wait 30 days" as "Wait 30 days, and a further month", "1 March" as "1 May", "8 am" as "8 pm", and "10.000 shillings" as "10 shillings".
- **It names these, and they're as it says:** an added "not", 30 days and 7 days changing places, a shuffled "+254" number, "KSh 5 M" as "KSh 5", "Zone II" as "Zone III", "Zone 1" as "your first payment", working days as calendar days, and days as months in "30 dry days" or "500 KSh 30 days".
