# Notes

## Open questions
Each of these can let a wrong rendering through, or a check that isn't blind. The worst is first.
- **Is a number with a unit of its own "another amount"?** Today it is, as in "in 2027 KSh 500 goat cover". So in "Pay 500 KSh 30 days before", with no comma or full stop, the 500 has no unit and the 30 is in shillings, even on a new line. If both texts are worded that way, "30 months" for "30 days" isn't flagged.
- **Should the full stop in "KSh. 500" end a sentence?** Today it does, as any does before a space. So "You must pay KSh. 500 for each goat" is two sentences of under five words, and can reach the checker in English unless it's the whole explanation.
- **Should "+254 722 000 123" and "(0722) 000 123" be telephone numbers?** Today they aren't, so their groups can still be shuffled with no flag.

## Rules that must always hold

### Who may see and do what
- **Anyone,** such as a field agent, reads the phrasebook with no account. It has approved renderings and no others.
- **A checker** sees the renderings in their languages that need a check, and turns them back into English. They never see another checker's English.
- **A translator** reads the originals, and writes the renderings in their languages.
- **An editor** writes the phrases, approves or returns renderings, keeps the list of languages, invites translators and checkers, and chooses their languages.
- **An admin** is an editor who also gives out roles.
- Each person has one role, and nobody joins without an invitation.

### The blind check
- A phrase's original is hidden from checkers and the public while any of its checks is open, in any language. English that was public is hidden again when a check opens.
- The original is the explanation, with its required words and its note for translators. The term stays public, though a checker's work never shows it.
- A check is open from when its rendering is sent. It's finished when it's handed in, without waiting for approval, or when the rendering is returned or replaced.
- Nobody checks a phrase whose original the app has shown them, or could have shown them in an earlier role.
- Nobody checks their own rendering.
- No rendering is accepted that has, word after word, a whole sentence of its explanation with five or more words besides its figures. Capitals and punctuation make no difference. A sentence ends with its line, or at ".", "!" or "?" before a space.
- No change gives two phrases the same explanation, even if one is retired. Capitals, spacing and the punctuation between or after words make no difference.

### The comparison
- Every number that's missing or added on the way back is flagged.
- "Nothing is flagged" means that each number came back as many times as it was said, with the same known unit or with none on both sides.
- Every required word that doesn't come back is flagged.

### Approval
- A rendering isn't approved until it has been checked. Only an editor approves it, and not one who translated or checked it.
- A flagged rendering may be approved, but only with a written reason.
- A rendering that's changed needs a new check and a new approval.
- When an explanation is changed, each of its renderings goes back to the translators.
- An editor decides only on the texts that were on their screen.
- A rendering is never returned without a note. It ends in no other way, unless it's replaced or its explanation is changed.
- Nobody can alter or erase a rendering, a check, an approval or a note once it's been handed in, or sign one with someone else's name.

## Other rules
- A number is the same in figures or in words, so "5,000" matches "five thousand" and "1st" matches "first". Fractions, "once", "twice", "dozen" and "fortnight" count too, and so does "one" except where "no one" means nobody. It counts there too if a hyphen or a known unit follows, as in "no one-month wait". A hyphen is never a minus.
- "Two point five", "2½" and "2 1/2" are all 2.5. "Point five" is 0.5, though not in "at that point five goats". So is ".5", unless its point could end what's before it, as in "Ksh.5".
- A number has to come back as many times as it was said, and each mention has to keep its unit. A known unit on one side and none on the other is a changed unit, and its flag says which side has none. Two mentions with no known unit match.
- Mentions of a number pair off wherever they stand: first those with the same unit, then those with two different known units, then the rest. Of mentions that are alike, the later ones get the mark.
- A sign for shillings before a number outranks a unit after it, so "KSh 500 goat cover" is in shillings. But "a month" and "half a year" are always periods, as in "500 KSh a month".
- A sign for shillings straight after a number belongs to it and not to the next, unless the number has a sign already or the sign leads straight into another amount, as in "in 2027 KSh 500". One that's followed by a full stop and a space doesn't lead straight on. "A month", "twice" and "a fortnight" are never amounts. What may stand before any other unit may stand before the sign, as in "(500) KSh".
- "½ a year", "1/2 a year", "a half a year" and "one half a year" are the same as "half a year".
- Groups of figures that make exactly ten digits are one telephone number, if the first begins with 0 and has three digits or more, and one space, hyphen or full stop stands between each two. It matches only those ten digits, however they're grouped, and its flag shows them. It's never part of a fraction, so "0722 000 123 / 0733 000 456" is two of them.
- A whole figure keeps its leading zeros even when it's multiplied, so "05k" doesn't match "5k". A figure with a decimal point drops them.
- A required word matches as a whole word, whatever its capitals, and in the singular or the plural. Only the likeliest irregular plurals are known, such as "calves", "oxen", "herdsmen" and "children".
- Flags are worked out whenever the texts are shown. An approved rendering stays approved even if it now shows a flag.
- A term is listed once, whatever its capitals, and each required word has to be in its explanation.
- An editor whose explanation another phrase has is told that phrase's term. Twins that are already saved stay, and their other fields can be changed. A twin's explanation can be changed only to one that no other phrase has.
- In telling twins apart, a figure's decimal point counts, and so do "%" and symbols such as "$". An apostrophe doesn't, and nor does the comma in "5,000".
- Any translator of a language may revise its rendering. If that was approved, it leaves the phrasebook at once. The same words can be sent again only after a return or a change to the explanation.
- Changing a phrase's term, topic, required words or note leaves its renderings where they are.
- A check isn't reserved: the first to be handed in counts. A checker may check a later rendering of the same phrase, since they still haven't seen its original.
- A checker confirms that they haven't seen the original, and the editor is warned when it may have been public before the check.
- Editors are told of each check that nobody can do. A checker who is disabled, or hasn't accepted their invitation, doesn't count.
- A checker who recognizes a phrase can step aside, and is never offered it again.
- A signed-in checker sees a public original only by asking for it, and then can't check that phrase again. One who has stepped aside from it, or could read it in an earlier role, needn't ask.
- An editor can return a rendering at any stage, which calls off its check or takes it out of the phrasebook.
- The phrasebook folds each original away until it's asked for, and leaves it off a printout.
- While a phrase is waiting for a checker, they don't find it in the phrasebook in any language.
- A retired phrase leaves the phrasebook and everyone's work, and comes back just as it was.
- A rendering is refused if it has every word of the explanation in order, whatever stands between them. Short of that, a translator who leaves a sentence in English is shown the first such sentence, and keeps what they typed.
- In counting a sentence's words, "M-Pesa" is two, "can't" and "thirty" are one each, and "21st" and "5k" are figures.
- A language can be removed only until its first rendering is sent.
