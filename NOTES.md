# Notes

"I" is the lawyer. README.md defines the other terms, and gives the rules that aren't here.

## Rules that must always hold
1. Nobody reads a passage that I withheld from them, or a repeat of it, in any version or in a label.
2. If the service isn't sure where a restriction belongs, the paragraph stays closed until I review it.
3. A search never matches withheld words, or a label in a notice.
4. An assistant's correction leaves what is hidden from that assistant unchanged, character for character.
5. What the replies to an assistant's guesses say doesn't tell them what is withheld. A right guess may
   show to its author once someone else acts on it, by timing, or if they compare with another reader.
6. A link stops working when it expires, or when I withdraw or replace it. A saved draft that is resent
   under its idempotency key may still get its first reply, which changes nothing and shows no text.
7. No other account can read or change my documents.
8. Nobody reads or finds words that are in doubt, if their passage is withheld from them, until I
   release them, even if they're moved, or dropped and put back. These are the exceptions.
   - The assistant who typed the words still reads them.
   - Other copies of the words are open, and so are dropped words that are retyped by an assistant who
     mustn't see the passage, unless they're a repeat of the passage too.
   - Other text that is moved out of a closed paragraph may come open.
   - Going back to a version ends the later doubts of each passage that it had, since they were about
     other text. They return if I go back to their own version.
9. Every paragraph that my list says is closed to a reader is closed to that reader.
10. While a join code is set, nobody gets an account without it.
11. A mark that names a version is only ever made on that version's text.
12. Going back never opens words that a passage hid in that version, to a reader from whom that passage
    is withheld today.
13. No run of drafts by one assistant can lose or alter the latest version that anyone else made.
14. The list of changes leaves out no word that was added, removed or changed.
15. A label changes only the wording of notices, and never what is hidden. No draft can add, change or remove one.

## Other rules

### Words and signs
- Quotes, word-for-word repeats and searches match whole words, ignoring case, accents, spacing and punctuation.
  "ı", "İ", "i" and "I" are one letter. A stroke or a bar, as in "ł", "ø", "đ" and "ð", is an accent.
- Signs or punctuation at the edge of a quote, as in "$500" and "HIV+", are withheld with it. Where a
  correction or a repeat has others on that side, or spaces them differently, those are withheld.
- One of the nine signs counts as added to a place if only such signs lie between them, or if the space between
  them is taken out. It takes any older signs on its inner side with it. A repeat that the same correction brings
  takes in all of the nine that touch it, unless its paragraph is unchanged. Only a correction takes in signs
  that the wording doesn't have.

### Repeats
- A near repeat differs in at most one letter in five, either as it's written or not counting look-alikes such
  as 0 and o, or rn and m. A wording of over 64 letters is matched by its opening and its closing words.
  Its matches make one doubt if they're as far apart as in the wording, give or take 20 letters and one in five.
- Punctuation and the dots "・", "･" and "·" separate the words of a name, so "Anne-Marie" is also found as "Anne"
  and "Marie". Where a script has no spaces, a word of a name is found wherever it stands. A word such as "Mrs"
  or "Ltd" doesn't count. A near repeat of a word counts, unless it starts in lower case and the name's word doesn't.
- A wording that is run together with other letters is a doubt however it's spaced, so "the artist" is one for
  "heart". The list quotes the whole words.
- Matches that overlap, and are found at the same time, make one doubt.
- Releasing a doubt releases a repeat only if the doubt was raised for a repeat, and its words are
  still just one. Any other repeat among its words is then withheld, or becomes a doubt of its own.
- A repeat that I release stays open for as long as its words are unchanged, and each correction
  keeps at least half of its nearest words, respelled or not. Otherwise it's a new repeat.

### Corrections
- A correction places a passage with confidence if its paragraph is unchanged, or if each of its
  words is still there in order, at most half respelled. Otherwise it's a doubt where it stood.
- Words that are added beside a place are a doubt whatever punctuation lies between. Words that only replace as
  many others in that paragraph are a doubt only if the passage was respelled too, and only in its sentence.
- For the rule about nearest words, a place's paragraph has changed if the place gets a doubt for its 21st
  wording, or is followed into a paragraph that was there already.
- All the words between one pair of nearest words are judged together, so they're new if a paragraph break now
  cuts them short. Having stood between another place's nearest words doesn't count. If a respelling makes them
  a copy of new ones, both are a doubt.
- A place or a doubt that has lost its neighbors on both sides may have moved, so that correction closes every
  paragraph with new words, as it does when a passage can't be placed.
- A correction or a review of an out-of-date text gets 409, before a correction's size is looked at. For an
  assistant, only changes to what they were shown count.
- An assistant can't add or remove "[Gap " and a digit from 0 to 9, even where it's the document's own text.

### Doubts
- The blank lines before and after a closed paragraph stay in a reader's text and draft.
- Text that an assistant joins to a paragraph that is closed to them stays open, and my list then says
  "in part of paragraph 2". The next correction by someone who may see the passage closes all of it.
- A doubt whose paragraph is dropped closes the one before the place where it stood, or the one after if
  nothing is before. If new words took its place, it's about those.
- A guess is closed to its author too once someone else changes its words. If it returns when I go back, it's
  open to them as it was then, apart from any words that I've withheld in a review since. A guess that is
  dropped closes later new words, as any dropped doubt does, unless its own author took it out.
- If an assistant's draft would leave a passage with over 1,000 doubts, its new ones are joined into
  one, which also closes what lies between them. Releasing that lists each repeat that is still in it.

### Readers and labels
- A passage is withheld from every reader who is added after it's marked, until I say otherwise. An unknown name
  in `withheld_from` is refused. Readers can't be removed, and never hear the document's title.
- A link that has ended for any reason gets the same 404 as an unknown one.
- A reader's search numbers the paragraphs of their own text. It lists 100 matches, and counts the rest.
- In a label, an accent or a vowel sign that is typed after its letter is part of that letter, but counts
  toward the 40 characters. Curly apostrophes and typeset hyphens are allowed. Dashes, invisible characters
  and any space but the plain one aren't.
- A label is held back for repeating a passage even if I've released the same words in the text.

### Versions
- The 20 newest versions include the current one. A version that I make by going back counts as my latest.
- Going back gets 404 if the version isn't kept, then 409 if it's out of date, and then 422 if it names
  the current version.
- For the changes, a `since` that is later than `until` gets 400 even if one of them isn't kept. A `from` under 1
  gets 400, and one past the last change gives just the heading.

### Data that earlier builds stored
- A text that was stored under earlier rules is also looked through, for one passage, at a review of its doubts.
  What a correction finds already in it is closed even to the assistant who sent that, since nothing says who typed it.
- A doubt that was stored under earlier rules closes new words only if its passage couldn't be placed or all of
  its words have gone. Nothing recorded whether it had lost only some of them.
