# Notes

## Rules that must always hold

### Who may see and do what
- **Anyone,** such as a field agent, reads the phrasebook with no account. It has the renderings in use and no others, and a notice for each entry that's been lost.
- **A checker** sees the renderings in their languages that need a check, and turns them back into English. They never see another checker's English.
- **A translator** reads the originals, and writes the renderings in their languages.
- **An editor** writes the phrases and their next wordings, approves or returns renderings, keeps the list of languages, invites translators and checkers, and chooses their languages.
- **An admin** is an editor who also gives out roles.
- Each person has one role, and nobody joins without an invitation.

### In use, and in the works
- In each language a phrase has at most one rendering in use, and one in the works. Sending a rendering replaces only the one in the works.
- The phrasebook has at most one entry for a phrase in each language, and it was checked and approved against the explanation now in use. Agents never get the old premium in one language and the new in another.
- No revision and no work on a next wording takes an entry out of the phrasebook, or changes its words, until an editor approves the revision or puts the wording into use.
- A phrase has at most one next wording. While it has, every rendering sent is of that wording and is compared with it, and the explanation in use can't be changed.
- An approved rendering of a next wording is ready. It stays out of the phrasebook until the wording is put into use, which happens in all languages in one step.
- The history keeps every rendering, and says who started, changed, dropped or put into use a next wording, and when.

### Notices
- An agent gets a notice for just those phrases, not retired, that once had an entry in that language and have none now. No phrase has both a notice and an entry there.
- A notice is about the last entry that left. It gives the term, the day and the reason, and never the old rendering.
- The only note that's ever public is the one with which an editor returned a rendering in use.
- No notice gives a note about an explanation that's no longer in use.

### The blind check
- A phrase's original is hidden from checkers and the public while any of its checks is open, in any language and of either wording. English that was public is hidden again when a check opens.
- Checkers and the public are never shown a next wording, or a comparison with it, until it's in use.
- A notice's note may give the English away. So the public doesn't get it while any check of its phrase is open, or while it quotes the next wording: every word of its explanation in order, or a whole sentence of five or more words. A signed-in checker never gets it.
- The rendering in use isn't returned with a note that quotes the next wording in that way.
- The original is the explanation, with its required words and its note for translators. The term stays public, though a checker's work never shows it.
- A check is open from when its rendering is sent. It's finished when it's handed in, without waiting for approval, or when the rendering ends.
- Nobody checks a phrase whose original the app has shown them, or could have shown them in an earlier role. That goes for its next wording too.
- Nobody checks their own rendering.
- No rendering is accepted that has, word after word, a whole sentence of either of its phrase's wordings with five or more words besides its figures. Capitals and punctuation make no difference. A sentence ends with its line, or at ".", "!" or "?" before a space.
- No change gives two phrases the same explanation, in use or next, even if one is retired. Capitals, spacing and the punctuation between or after words make no difference.

### The comparison
- Every number that's missing or added on the way back is flagged.
- "Nothing is flagged" means that each number came back as many times as it was said, with the same known unit or with none on both sides.
- A date in figures that comes back as any other date is flagged.
- Every required word that doesn't come back is flagged.

### Approval
- A rendering isn't approved until it has been checked. Only an editor approves it, and not one who translated or checked it.
- A flagged rendering may be approved, but only with a written reason.
- A rendering that's changed needs a new check and a new approval.
- When an explanation is changed, each of its renderings ends, whether it's in use or in the works. Starting a next wording ends those in the works, and dropping one ends its own for good.
- Spaces at the ends of an explanation, in use or next, are no change to it, and never end a rendering.
- An editor decides only on the texts that were on their screen.
- A rendering is never returned without a note. It ends in no other way, unless it's replaced, its explanation is changed or dropped, or it's in the works when a next wording is started.
- Nobody can alter or erase a rendering, a check, an approval or a note once it's been handed in, or sign one with someone else's name.

## Other rules
- A number is the same in figures or in words, so "5,000" matches "five thousand" and "1st" matches "first". Fractions, "once", "twice", "dozen" and "fortnight" count too, and so does "one" except where "no one" means nobody. It counts there too if a hyphen or a known unit follows, as in "no one-month wait". A hyphen is never a minus.
- "Two point five", "2½" and "2 1/2" are all 2.5. "Point five" is 0.5, though not in "at that point five goats". So is ".5", unless its point could end what's before it, as in "Ksh.5".
- A number has to come back as many times as it was said, and each mention has to keep its unit. A known unit on one side and none on the other is a changed unit, and its flag says which side has none. Two mentions with no known unit match.
- Mentions of a number pair off wherever they stand: first those with the same unit, then those with two different known units, then the rest. Of mentions that are alike, the later ones get the mark.
- A sign for shillings before a number outranks a unit after it, so "KSh 500 goat cover" is in shillings. But "a month" and "half a year" are always periods, as in "500 KSh a month".
- A sign for shillings straight after a number belongs to it and not to the next, unless the number has a sign already or the sign leads straight into another amount, as in "in 2027 KSh 500". One that's followed by a full stop and a space doesn't lead straight on. "A month", "twice" and "a fortnight" are never amounts. What may stand before any other unit may stand before the sign, as in "(500) KSh".
- "½ a year", "1/2 a year", "a half a year" and "one half a year" are the same as "half a year".
- Groups of figures that make exactly ten digits are one telephone number, if the first begins with 0 and has three digits or more, and one space, hyphen or full stop stands between each two. It matches only those ten digits, however they're grouped, and its flag shows them. It's never part of a fraction, so "0722 000 123 / 0733 000 456" is two of them. It takes no group from a date, so "0722 10-11-12" isn't one.
- A date in figures is one number. It's exactly three groups, joined by two full stops, two slashes or two hyphens, with no spaces: a day from 1 to 31, a month from 1 to 12, and a year of two or four digits. It matches only a date with the same day, month and year, whichever sign joins them, and a zero before the day or month makes no difference. "15.10.27" isn't "15.10.2027".
- A date's flag shows it with full stops, as in "5.10.2027". It's never multiplied or part of a fraction, but it has a unit as any number does, so "3/6/12 months" can't come back as weeks. Two digits that only begin a figure, as in "5-10-12.5", "5-10-15,000" or "5-10-20k", aren't a year.
- A whole figure keeps its leading zeros even when it's multiplied, so "05k" doesn't match "5k". A figure with a decimal point drops them.
- A required word matches as a whole word, whatever its capitals, and in the singular or the plural. Only the likeliest irregular plurals are known, such as "calves", "oxen", "herdsmen" and "children".
- Flags are worked out whenever the texts are shown. An approved rendering stays approved even if it now shows a flag.
- Under "Required words", Enter adds just what was typed. A suggestion is added only if it's clicked, or reached with the arrow keys before Enter. A comma or a semicolon also ends a word.
- A term is listed once, whatever its capitals, and each required word has to be in its explanation.
- An editor whose explanation another phrase has is told that phrase's term. Twins that are already saved stay, and their other fields can be changed. A twin's explanation can be changed only to one that no other phrase has.
- In telling twins apart, a figure's decimal point counts, and so do "%" and symbols such as "$". An apostrophe doesn't, and nor does the comma in "5,000".
- Any translator of a language may revise its rendering. Approving the revision puts it in the old one's place.
- A rendering is refused if it has the words that are in the works, or if it's a revision with the words in use. Spaces at its ends make no difference. A rendering of a next wording may repeat the words in use, and still needs its own check.
- A returned revision stays on the translators' list, with its note, until one of them sends another or keeps the words in use. Keeping them needs no check, and goes in the history. It isn't offered while there's a next wording.
- If the rendering in use is returned while another is in the works, its note is on the translators' list too.
- An editor is warned before starting a next wording or changing its explanation, and is shown which languages will lose their entry before putting it into use. That's refused if those languages have changed since, or any part of the wording has, even its note. Dropping is refused if the wording has changed.
- Any change but spaces at its ends makes a next wording differ from the explanation in use. One that's already saved and doesn't differ can be changed or dropped, but not put into use.
- Spaces at the ends of a text include new lines, and no-break and zero-width spaces. A save that changes only those in an explanation brings no warning, keeps the explanation as it was, and saves the other fields.
- When a next wording is put into use, its renderings that aren't ready carry on where they are, and enter the phrasebook once approved.
- When a next wording is dropped, a language with a rendering in use has nothing left to do, even if a revision had been returned before. Any other is on the translators' list.
- Changing a phrase's term, topic, required words or note, or its next wording's required words or note, leaves its renderings where they are.
- A check isn't reserved: the first to be handed in counts. A checker may check a later rendering of the same phrase, since they still haven't seen its original.
- A checker confirms that they haven't seen the original, and the editor is warned when it may have been public before the check.
- Editors are told of each check that nobody can do. A checker who is disabled, or hasn't accepted their invitation, doesn't count.
- A checker who recognizes a phrase can step aside, and is never offered it again.
- A signed-in checker sees a public original only by asking for it, and then can't check that phrase again. One who has stepped aside from it, or could read it in an earlier role, needn't ask.
- A ready rendering's checker isn't offered the original on their sheet, since there's nothing to compare yet. They can ask in the phrasebook for the one in use.
- An editor can return a rendering at any stage, which calls off its check or takes it out of the phrasebook. If there's one in use and one in the works, the other stays.
- A notice whose note is hidden says so. It's never hidden from translators and editors.
- Once the explanation in use has changed since a withdrawal, by an edit or by a next wording, the notice says "The English has changed since." in place of its note, to every reader. That's for good, even if the old words are put back. Translators and editors still find the note outside the phrasebook. A stray space that an old release took for a change counts as one here, and the entries that it ended stay lost.
- The phrasebook folds each original away until it's asked for, and leaves it off a printout.
- While a phrase is waiting for a checker, they don't find it in the phrasebook in any language, as an entry or as a notice.
- Notices stand above the entries, under "Don't use for now", in the order of their terms. The search finds them by term alone, and they're on the printout with their notes.
- A notice says "Withdrawn by an editor" if the rendering in use was returned, and the form for that says that agents can read the note. It says "The English changed" if the explanation was changed, or a next wording was put into use before that language was ready. Nothing later changes its day or its reason.
- An entry that an old release took out when its revision was sent has the notice "Taken out to be revised", with no note. A note that was written before there were notices is given like any other.
- A ready rendering that ends before its wording is put into use was never an entry, and leaves no notice.
- A language can be chosen if it has an entry or a notice, and the phrasebook opens at the first of those.
- A retired phrase leaves the phrasebook and everyone's work, and comes back just as it was. Editors can still work on its next wording. It has no notice until it's brought back, and then its notices tell of what was done meanwhile as if it hadn't been retired.
- A rendering is refused if it has every word of either explanation in order, whatever stands between them. Short of that, a translator who leaves a sentence in English is shown the first such sentence, and keeps what they typed.
- In counting a sentence's words, "M-Pesa" is two, "can't" and "thirty" are one each, and "21st" and "5k" are figures.
- A language can be removed only until its first rendering is sent.
