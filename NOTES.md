# Notes

## Open questions about the spec
- For the rule about nearest words, a place's paragraph counts as unchanged if its other words are the same
  "or there are none". I take that as none both before and after. If it were enough to have none left, then
  "HIV test result: negative" could become "HIV test result: positive / negative" with "positive" open, against
  rule 1. So taking "To:" out of "To: Maria Lopez" still counts as a change. Is that what was meant?
- A respelled word isn't new, even if it's a sample's number. So with "positive" withheld, "Sample 101 HIV test
  result: positive / Sample 102 HIV test result: negative" can become "Sample 102 HIV test result: positive /
  Sample 101 HIV test result: reactive" with "reactive" open and no doubt. Should a changed number count as new?

## Rules that must always hold
1. Nobody reads a passage that I withheld from them, or a repeat of it, in any version or in a label.
2. If the service isn't sure where a restriction belongs, the paragraph stays closed until I review it.
3. A search never matches withheld words.
4. An assistant's correction leaves what is hidden from that assistant unchanged, character for character.
5. What the replies to an assistant's guesses say doesn't tell them what is withheld. A right guess may
   show to its author once someone else acts on it, by timing, or if they compare with another reader.
6. A link stops working when it expires, or when I withdraw or replace it. A saved draft that is resent
   under its idempotency key may still get its first reply, which changes nothing and shows no text.
7. No other account can read or change my documents.
8. Nobody reads or finds words that are in doubt, if their passage is withheld from them, until I
   release them, even if they're moved, or dropped and put back. These are the exceptions.
   - The assistant who typed the words still reads them.
   - Other copies of the words are open, and so are dropped words that are retyped by an assistant who
     mustn't see the passage, unless they're a repeat of the passage too.
   - Other text that is moved out of a closed paragraph may come open.
   - Going back to a version ends the later doubts of each passage that it had, since they were about
     other text. They return if I go back to their own version.
9. Every paragraph that my list says is closed to a reader is closed to that reader.
10. While a join code is set, nobody gets an account without it.
11. A mark that names a version is only ever made on that version's text.
12. Going back never opens words that a passage hid in that version, to a reader from whom that passage
    is withheld today.
13. No run of drafts by one assistant can lose or alter the latest version that anyone else made.
14. The list of changes leaves out no word that was added, removed or changed.
15. A label changes only the wording of notices. The same text is hidden from each reader with it as without it.
16. A search never matches a label in a notice, and no draft can add, change or remove a passage's label.

## Other rules
- A doubtful paragraph is closed to the readers from whom its passage is withheld. Those who may see
  the passage keep the paragraph, and can go on correcting it.
- A doubt names exactly the paragraphs that it closes, and the blank lines before and after them stay
  in a reader's text and draft.
- Text that an assistant joins to a paragraph that is closed to them stays open, and my list then says
  "in part of paragraph 2". The next correction by someone who may see the passage closes all of it.
- A doubt whose paragraph is dropped closes one paragraph instead: the one before the place where it
  stood, or the one after if nothing is before. If new words took its place, it's about those.
- Readers never hear a passage's name or the document's title. A notice gives only my label, what kind
  of thing is missing, or roughly how much.
- A reader gets the usual notice in place of a label that, as a paragraph by itself, would hold a repeat
  or raise a doubt for a passage that is withheld from them. A release in the text doesn't change that.
- In a label, an accent or a vowel sign that is typed after its letter is part of that letter, but counts
  toward the 40 characters. Curly apostrophes and typeset hyphens are allowed. Dashes, invisible characters
  and any space but the plain one aren't.
- Every passage that is already marked is withheld from a reader who is added later, until I say otherwise.
- Withheld or doubtful wording that an assistant types stays open to that assistant alone, since hiding
  it would confirm a guess, and goes on my list. It's closed to them too once someone else changes
  those words. My list says that it's still open to them only if they can read some of its words.
- In a draft, "[Gap " and then a digit from 0 to 9 starts a notice. An assistant can't add or remove
  that, even where it's the document's own text.
- An assistant's correction takes effect at once.
- The 20 newest versions include the current one. A version that I make by going back counts as my latest.
- Going back gets 404 if the version isn't kept, then 409 if it's out of date, and then 422 if it names
  the current version. A `since` that is later than `until` gets 400 even if one of them isn't kept.
- A `from` under 1 gets 400, and one past the last change gives just the heading.
- A doubt that returns is open again to the assistant who typed its words, if it was then, apart from
  any words that I've withheld in a review since.
- Blank lines separate paragraphs. A reader's search numbers the paragraphs of their own text.
- Quotes, word-for-word repeats and searches match whole words, ignoring case, accents, spacing and punctuation.
  "ı", "İ", "i" and "I" are one letter. A stroke or a bar, as in "ł", "ø", "đ" and "ð", is an accent.
- Signs or punctuation at the edge of a quote, as in "$500" and "HIV+", are withheld with it. Where a
  correction or a repeat has others on that side, or spaces them differently, those are withheld.
- Any of `+ - % $ £ € # < >` that I, or an assistant who may see the passage, add to either end of a
  place, with only such signs between, are withheld at once and raise no doubt. Those that were there
  stay open, unless a new one is put beyond them. Taking out the space before one counts as adding it.
- A repeat that such a correction brings takes in all of those signs that touch it, unless its
  paragraph is unchanged. Marking and reviews take in no signs but the wording's own. Nor does going
  back, for a passage that the earlier version had.
- A passage is withheld from everyone if `withheld_from` is left out. An unknown name in it is refused.
- A word-for-word repeat of any wording that the passage has had is withheld at once.
- A near repeat is a doubt. It differs in at most one letter in five, either as it's written or not
  counting look-alikes such as 0 and o, or rn and m. A wording of over 64 letters is matched by its
  opening and its closing words.
- Six words in a row from a longer passage are a doubt.
- Matches with a wording of over 64 letters make one doubt, with all that lies between them, if they're
  as far apart as in the wording, give or take 20 letters and one in five.
- A name is two to twelve words whose kind is `name`, or two to six, all capitalized, with no kind.
  One word of it, of three letters or more, is a doubt whatever its case, unless it's a word such as
  "Mrs" or "Ltd". A near repeat of that word counts too, unless it starts in lower case and the
  name's word doesn't.
- In any script, each part of a name that spaces or a middle dot ("・", "･" or "·") separate is a word of
  it. So is each word that other punctuation separates, so "Anne-Marie" is found as "Anne" and "Marie".
  Vowel signs aren't counted as letters. Where a script has no spaces, a part is found wherever it stands.
- Any two words in a row from a passage of kind `address` are a doubt. Matches that overlap, and are
  found at the same time, make one doubt.
- A wording of five or more letters or digits is a doubt if others are run onto its front or its end,
  however it's spaced, so "the artist" is one for "heart". So is a word of a name, of five letters or
  more, inside a longer word. The spelling has to be exact, apart from case and accents, and the list
  quotes the whole words.
- A text that was stored under earlier rules is looked through at its next correction, and for one
  passage at a review of its doubts. What was already in it is closed even to the assistant who sent
  that correction, since nothing says who typed it.
- A doubt that was stored under earlier rules goes on closing new words if its passage couldn't be
  placed or all of its words have gone. Nothing recorded whether it had lost only some of them.
- A correction places a passage with confidence if its paragraph is unchanged, or if each of its
  words is still there in order, at most half respelled. Otherwise it's a doubt where it stood.
- Words that I, or an assistant who may see a passage, add directly before or after it in the same
  paragraph are a doubt, whatever punctuation lies between. Words that only replace as many others in
  that paragraph are a doubt only if the passage was respelled too, and only in its sentence.
- A place's nearest words are up to three on each side, in its paragraph, and a side with none matches a
  paragraph's edge. When I, or an assistant who may see the passage, change that paragraph, any words that
  newly stand between those words, anywhere in the text, are a doubt unless they're withheld or in doubt already.
- For that rule, the paragraph counts as unchanged if the place is placed with confidence, and the paragraph's
  words outside the passage are the same as before, or there were none and are none. Case, accents, spacing and
  punctuation don't count. It has changed if the place gets a doubt for its 21st wording, or is followed into a
  paragraph that was there already.
- A place over several paragraphs goes by its first and its last, both for its nearest words and for what has changed.
- Words stand there newly unless just the same ones stood between them before, at least as often. Having
  stood between another place's nearest words doesn't count.
- Words that stood there, outside the passage, aren't new for being respelled, split or joined, if their paragraph
  gets no new words. They're new if they come to stand there because the nearest words were respelled.
- All the words between one pair of nearest words are judged together, so they're new if any was added or dropped,
  or a paragraph break now cuts them short. If a respelling makes them a copy of new ones, both are a doubt.
- If a passage can't be placed, or any words of a doubt are dropped, or either has lost its neighbors
  on both sides, every paragraph with new words is closed too, since it may have moved there.
- That goes on at each later correction, by me or by an assistant who may see the passage, until I
  decide the doubt of that unplaced passage or of those words. It doesn't for a guess that its own
  author takes out, but it does if someone else drops the guess.
- If an assistant's draft would leave a passage with over 1,000 doubts, its new ones are joined into
  one, which also closes what lies between them. Releasing that lists each repeat that is still in it.
- Once a passage has 20 wordings, a correction that gives it another is a doubt. Wordings that I
  withhold in reviews have no limit.
- Releasing a doubt releases a repeat only if the doubt was raised for a repeat, and its words are
  still just one. Any other repeat among its words is then withheld, or becomes a doubt of its own.
- A repeat that I release stays open for as long as its words are unchanged, and each correction
  keeps at least half of its nearest words, respelled or not. Those are up to three on each side, in
  its paragraph. Otherwise it's a new repeat.
- A correction or a review of an out-of-date text gets 409, and so does a mark that names its version.
  For an assistant, only changes to what they were shown count.
- A link that has ended for any reason gets the same 404 as an unknown one. Readers can't be removed.
- A text may have 1,000,000 bytes. In an assistant's draft, hidden text counts in whole blocks of
  10,000, so that the limit doesn't tell its length. My correction may also be as long as the text that
  it corrects, so if it's out of date it gets 409 before its size is looked at.
- A lawyer may have 1,000 documents, each with 100 readers and 200 passages. One address may send
  600 drafts an hour.
- A search lists 100 matches and counts the rest, and the list of doubts gives 200 at a time.
