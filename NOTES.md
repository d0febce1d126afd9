# Notes

README.md explains the words that are used here, and how numbers, units, telephone numbers and dates are read.

## Rules that must always hold

### Who may see and do what
- **Anyone,** such as a field agent, reads the phrasebook with no account. It has the renderings in use and no others.
- **A checker** sees the renderings in their languages that need a check, and turns them back into English. They never see another checker's English.
- **A translator** reads the originals, and writes the renderings in their languages.
- **An editor** writes the phrases and their next wordings, approves or returns renderings, keeps the list of languages, invites translators and checkers, and chooses their languages.
- **An admin** is an editor who also gives out roles.
- Each person has one role, and nobody joins without an invitation.

### In use, and in the works
- In each language a phrase has at most one rendering in use, and one in the works. Sending a rendering replaces only the one in the works.
- Each entry was checked and approved against the explanation now in use. Agents never get the old premium in one language and the new in another.
- No revision and no work on a next wording takes an entry out of the phrasebook, or changes its words, until an editor approves the revision or puts the wording into use.
- A phrase has at most one next wording. While it has, every rendering sent is of that wording and is compared with it, and the explanation in use can't be changed.
- An approved rendering of a next wording is ready. It stays out of the phrasebook until the wording is put into use, which happens in all languages in one step.
- When an explanation is changed, each of its renderings ends, whether it's in use or in the works. Starting a next wording ends those in the works, and dropping one ends its own for good. A rendering ends in no other way, unless it's replaced, or returned with a note.
- Spaces at the ends of an explanation or a rendering are no change to it, and never end a rendering. They include new lines, and no-break and zero-width spaces. A save that changes only those in an explanation brings no warning, keeps the explanation as it was, and saves the other fields.
- The history keeps every rendering, and says who started, changed, dropped or put into use a next wording, and when. Nobody can alter or erase a rendering, a check, an approval or a note once it's been handed in, or sign one with someone else's name.

### The blind check
- A phrase's original is hidden from checkers and the public while any of its checks is open, in any language and of either wording. English that was public is hidden again when a check opens. The term stays public, though a checker's work never shows it.
- A check is open from when its rendering is sent. It's finished when it's handed in, without waiting for approval, or when the rendering ends.
- Checkers and the public are never shown a next wording, or a comparison with it, until it's in use.
- Nobody checks their own rendering, or either wording of a phrase whose original the app has shown them, or could have shown them in an earlier role.
- No rendering is accepted that quotes either of its phrase's wordings. A text **quotes** a wording if it has every word of the explanation in order, whatever stands between them, or has word after word a whole sentence with five or more words besides its figures. Capitals and punctuation make no difference. A sentence ends with its line, or at ".", "!" or "?" before a space.
- No change gives two phrases the same explanation, in use or next, even if one is retired. Capitals, spacing and the punctuation between or after words make no difference.

### Flags and approval
- Every number that's missing or added on the way back is flagged, and so is every required word that doesn't come back. A date in figures is flagged if it comes back as any other date.
- "Nothing is flagged" means that each number came back as many times as it was said, with the same known unit or with none on both sides.
- A rendering isn't approved until it has been checked, and one that's changed needs a new check and a new approval. Only an editor approves it, and not one who translated or checked it.
- A flagged rendering may be approved, but only with a written reason.
- An editor decides only on the texts that were on their screen.

### Notices
- An agent gets a notice for just those phrases, not retired, that once had an entry in that language and have none now. No phrase has both a notice and an entry there.
- A notice is about the last entry that left. It gives the term, the day and the reason, and never the old rendering.
- The only note that's ever public is the one with which an editor withdrew an entry. Its notice gives it to every reader, with these exceptions:
  - Nobody gets it there once the explanation in use has changed, by an edit or by a next wording, even if the old words are put back. The notice says "The English has changed since." instead, and translators and editors still find the note outside the phrasebook.
  - It may give the English away, so a signed-in checker never gets it, and the public doesn't while any check of its phrase is open or while it quotes the next wording. The notice then says that it's hidden. A withdrawal is refused if its note already quotes the next wording.

## Other rules

### Writing a phrase
- A term is listed once, whatever its capitals, and each required word has to be in its explanation.
- Under "Required words", Enter adds just what was typed, and a comma or a semicolon also ends a word. A suggestion is added only if it's clicked, or reached with the arrow keys before Enter.
- In telling two explanations apart, a figure's decimal point counts, and so do "%" and symbols such as "$". An apostrophe doesn't, and nor does the comma in "5,000". Two phrases that are already saved with the same explanation can have their other fields changed.
- A retired phrase leaves everyone's work, and comes back just as it was. Editors can still work on its next wording. Once it's back, its notices tell of what was done meanwhile as if it hadn't been retired.
- A language can be removed only until its first rendering is sent.

### Next wordings
- An editor is warned before starting a next wording or changing its explanation. Putting it into use or dropping it is refused if any part of it has changed since it was shown, even its note.
- One that an old release saved with the explanation in use can be changed or dropped, but not put into use.
- When it's put into use, its renderings that aren't ready carry on where they are, and enter the phrasebook once approved.
- When it's dropped, a language with a rendering in use has nothing left to do, even if a revision had been returned before. Any other is on the translators' list.

### Translating
- Any translator of a language may revise its rendering.
- A rendering is refused if it has the words that are in the works. A rendering of a next wording may repeat the words in use, and still needs its own check.
- A translator who leaves sentences in English is shown the first, and keeps what they typed. In counting a sentence's words, "M-Pesa" is two, "can't" and "thirty" are one each, and "21st" and "5k" are figures.
- A returned revision stays on the translators' list, with its note, until one of them sends another or keeps the words in use. Keeping them needs no check, and goes in the history. It isn't offered while there's a next wording.
- If an entry is withdrawn while another rendering is in the works, its note is on the translators' list too. That list and the history then say that "the rendering in use" was returned.

### Checking
- A check isn't reserved: the first to be handed in counts. A checker may check a later rendering of the same phrase, since they still haven't seen its original.
- A checker confirms that they haven't seen the original, and the editor is warned when it may have been public before the check.
- A checker who recognizes a phrase can step aside, and is never offered it again.
- While a phrase is waiting for a checker, they don't find it in the phrasebook in any language, as an entry or as a notice.
- A signed-in checker sees a public original only by asking for it, and then can't check that phrase again. One who has stepped aside from it, or could read it in an earlier role, needn't ask.
- A ready rendering's checker isn't offered the original on their sheet, since there's nothing to compare yet. They can ask in the phrasebook for the one in use.
- In telling editors of a check that nobody can do, a checker who is disabled or hasn't accepted their invitation doesn't count.

### Reviewing
- A number is the same in figures or in words, so "5,000" matches "five thousand" and "1st" matches "first". Fractions and "dozen" count too, and so does "one" except where "no one" means nobody. It counts there too if a hyphen or a known unit follows, as in "no one-month wait". A hyphen is never a minus.
- "Two point five", "2½" and "2 1/2" are all 2.5. "Point five" is 0.5, though not in "at that point five goats". So is ".5", unless its point could end what's before it, as in "Ksh.5".
- "½ a year", "1/2 a year", "a half a year" and "one half a year" are the same as "half a year".
- Mentions of a number pair off wherever they stand: first those with the same unit, then those with two different known units, then the rest. Of mentions that are alike, the later ones get the mark. If only one side has a known unit, the flag says which has none.
- A required word matches as a whole word, whatever its capitals, and in the singular or the plural. Only the likeliest irregular plurals are known, such as "calves", "oxen", "herdsmen" and "children".
- Flags are worked out whenever the texts are shown. An approved rendering stays approved even if it now shows a flag.
- An editor can return a rendering at any stage, which calls off its check or takes it out of the phrasebook.

### The phrasebook
- A language can be chosen if it has an entry or a notice, and the phrasebook opens at the first of those.
- Each original is folded away until it's asked for, and is left off a printout.
- Notices stand above the entries, under "Don't use for now", in the order of their terms. The search finds them by term alone, and they're printed whole.
- A notice says "Withdrawn by an editor" if the entry was returned. It says "The English changed" if the explanation was changed, or a next wording was put into use before that language was ready. Nothing later changes its day or its reason.
- An entry that an old release took out when its revision was sent has the notice "Taken out to be revised". If an old release took a stray space for a change, its notices still count it as one.
- A ready rendering that ends before its wording is put into use was never an entry, and leaves no notice.
