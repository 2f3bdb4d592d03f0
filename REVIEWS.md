# Reviews

## 2027-01-09, after labels

Everything below was seen in the built server. A passage is of kind `name`, and is withheld from the
assistant Sam and the expert Eve, unless it says otherwise. The assistant Kit may see it. " / " is a blank line.

### Bugs, worst first

**1. A withheld name is given to readers in full if it's repeated in capitals and has a dotless "ı", or is
repeated without the stroke on "ł", "ø" or "đ".**
- Input: "I saw Anıl Yıldız. / Signed: ANIL YILDIZ". Mark "Anıl Yıldız".
- Right: "Signed: [Gap 2: a name is withheld.]", as for "Anil Yildiz". That's the same name in capitals. Rule 1
  covers repeats, and NOTES.md says that they match "ignoring case, accents", and that one word of a name is a
  doubt "whatever its case". README.md doesn't list this among the repeats that aren't found.
- Seen: Eve reads "Signed: ANIL YILDIZ", her search for "YILDIZ" counts 1, and the list says "No doubts to
  review". It's the same if Kit adds the line later, or if the capitals are what is marked. The label
  "ANIL YILDIZ" is read out. Quoting "ANIL YILDIZ" gets 422 in a text that has only "Anıl Yıldız".
- These are open and unlisted too: "Ms YILDIRIM" for Ayşe Yıldırım, "Dang Duc" for Đặng Đức, "Jorn Moll" for
  Jørn Møll, "Mr Los" for Michał Łoś, and "Lodz" for the address Łódź. For Jörn Möll, "Jorn Moll" is withheld.

**2. After some one-word corrections inside a long passage, no assistant's draft can be saved.**
- Input: "It raincd. / BEGIN", then 9,000 paragraphs "Entry N. The paticnt was seen on the ward and slept well,
  and no change was made to the plan.", then "END" (880,915 bytes). Mark "BEGIN" through "END" as `medical`.
  Kit sends drafts, each of which corrects one "paticnt".
- Right: 200 each time. The text is within its limit, has one passage and one place, and doesn't grow. SPEC.md
  has assistants "keep correcting", and README.md warns only that thousands of wordings are slow.
- Seen: the 10th draft gets 500, "this needs more than a request's memory limit", and isn't saved. So does Sam's
  correction of "raincd", outside the passage. Kit still gets 500 after a restart, and after going back to
  version 1. With 2,000 entries (194,915 bytes), and each doubt withheld as it comes, it starts at the 53rd draft.
  In another text, with a passage of 900,000 bytes, the lawyer's own 12th correction got 500 too.

**3. A review that names no doubt says that it worked, and doesn't withhold the words that it was given.**
- Input: "I saw Maria Lopez. Bob left." Mark the first name. Send the review
  `{"version": 1, "doubts": [], "decision": "withhold", "at": {"quote": "Bob"}}`.
- Right: a refusal, or else "Bob" is withheld. README.md said "If it withholds, the words that you chose are
  withheld afterward", and a release with `at` is refused rather than ignored.
- Seen: 200 with `{"doubts": 0}`, and Eve reads "Bob left."

### For the owner to decide

These follow the written rules, but could hurt.

- **A label can name the person.** For Maria Lopez, "Ms Lopez", "Lopez Maria", "MariaLopez" and "Maria Lopes" are
  read out. So is "Maria Lopez" if the passage is "Mrs Maria Lopez". See the question in NOTES.md.
- **A label that is held back tells what is withheld.** Label three names "Witness 1" to "Witness 3", and mark
  the "2" of "She had 2 abortions". Eve hears "Witness 1", "a name" and "Witness 3". Nothing tells the lawyer.
- **A draft can silence a label,** though it stays listed (rule 16). Label a name "the manager", and mark
  "managcr" as another passage. Once Kit corrects that to "manager", Eve hears "a name" in place of the label.
- **Relatives can lose their labels.** Mark the names in "Maria Lopez struck Ana Lopez." as Witness A and
  Witness B. Each "Lopez" is a doubt about the other. Withhold both, and Eve hears that a name struck a name.
- **A label can land on someone else.** If Kit corrects one "Maria Lopez" to "Mario Lopez", Eve hears "Witness A"
  for both people, with no doubt listed. In Hindi, marking "राम" (Ram) gives its label to "रोम" (Rome) too.
- **An assistant can imitate a notice.** Sam's "[gap 2: Witness B is withheld.]", in lower case, is saved, and
  sounds like a real one.
- **A planted guess stays open in someone else's sentence.** Sam adds the paragraph "Maria Lopez", and Kit makes
  it "The informant was Maria Lopez". Sam reads all of that. Dropping a right guess tells him too (rule 5).
- **The repeats that README.md says aren't found are open and unlisted.** I saw "bipolar disorder", "3/4/21",
  "Birchwood", the ".75" of a corrected "$250.75", and Sam's retyped "Quigley" (rule 8). Its limits on short words
  also leave "ONeil" for Maria O’Neil, "Lee²" for Ann Lee, "सीता" for सीता राम, and "小明" for 王小明.
- **A draft with 50,000 gaps and the longest label gets 413,** even if it's sent back unchanged.

### Also tried, with no bug found

- About 200,000 random corrections, drafts, reviews, labels and goings back, on short texts with odd spacing and
  characters. None got 500, no label moved a gap, and each author got back what they sent. Until a doubt was
  released, Eve never read a withheld wording or a word of a withheld name.
- Odd labels, real notices pasted into the text, and swapping two labeled names.
- Another account on nine routes, a repeated idempotency key, labels and drafts at the same time, an expiry
  with a time zone, and a kill and restart.
- Nearly 1,000,000 bytes of Chinese and of digits, with 20 labeled passages, corrected, replaced and restored.
- A data file cut short. The store logs that and starts without the last change, so that mark's words are open.
