# Reviews

The bugs below have since been fixed, apart from the review that names no doubt. So have the labels that name the
person. The other cases for the owner to decide still stand.

## 2027-01-09, a second look

The code is the same as in the review below, and so are the setting and the notation. "⏎" is a single line
break. Everything here was seen in the built server. That review's findings aren't repeated.

### Bugs, worst first

**1. A corrected passage comes open if the same correction adds or moves a like line that has its old words.**
- Input: "HIV test result: negative". Mark "negative" as `medical`. Kit corrects the result, and adds a line
  that the scanner missed: "Flu test result: negative / HIV test result: positive".
- Right: "positive" is withheld, as it is if Kit changes only that word, or else its paragraph is closed and
  listed. SPEC.md says that the service "moves every restriction", and that a paragraph whose restriction can't
  be placed with confidence stays closed (rules 1 and 2). README.md's exceptions don't cover this.
- Seen: Eve reads "Flu test result: [Gap 1: a medical detail is withheld.] / HIV test result: positive", and the
  list says "No doubts to review".
- With the flu line added second, there's one doubt, but it closes only the flu line. Eve still reads
  "HIV test result: positive", and does after that doubt is released.
- With a name: "Intro. / The informant is Maria Lopez. / End." becomes "Intro. / The driver is Maria Lopez. /
  The informant is Anne Quigley. / End." Eve reads "Anne Quigley", her search for "Quigley" counts 1, and there's
  no doubt. A like correction by the lawyer herself leaked too.
- With nothing added: in "Lab report. / Urine sample: negative / Drug screen was: negative / Signed.", mark the
  second "negative". Kit swaps the two lines, and corrects the drug screen to "positive". Eve reads that, and
  there's no doubt. The passage lists two places, both on the urine sample's one word.
- In generated lab reports, the corrected result came open in 31 of 140 corrections that also added a line
  with the old result, and in 15 of 144 that also swapped two lines.

**2. A withheld name or word with "rn" in it is given to readers if it's hyphenated there, or if one of those
two letters is misread.**
- Input: "I saw James Turner. / Mr Tur-⏎ner left." Mark "James Turner".
- Right: the second paragraph is closed and listed, as it is for "Tu-⏎rner", and for "Tuc-⏎ker" with James
  Tucker. No letter differs, and NOTES.md makes a doubt of whatever "differs in at most one letter in five".
- Seen: Eve reads "Mr Tur-⏎ner left.", her search for "Tur ner" counts 1, and the list says "No doubts to review".
- These are open and unlisted too: the whole name "Ed War-⏎ner", "Her-⏎nandez", the medical detail "her-⏎nia",
  and "T U R N E R". So are "Turuer" and "Tuiner" for Turner, "Heruandez" for Hernandez, and "Barns" for Burns.

**3. One word of a name in Thai or katakana isn't found, however long it is.**
- Input: "สมชาย ใจดี / นาย สมชาย มาแล้ว" (Somchai Jaidee / Mr Somchai has come). Mark "สมชาย ใจดี".
- Right: the second paragraph is closed and listed. "สมชาย" has five letters and a space on each side, and
  README.md leaves out only "words of a name that have one or two letters".
- Seen: Eve reads the paragraph, her search for "สมชาย" counts 1, and there's no doubt. It's the same for
  "ロドリゲス" (Rodriguez) with "マリア・ロドリゲス" marked.

### For the owner to decide

- **`through` stops at the first match, with no warning.** In "I advised her to settle. She admitted forging the
  will, so she has to settle.", mark "I advised" through "to settle". Eve reads the second sentence. Opening words
  that occur twice are refused, but closing words aren't, and README.md says only to give the passage's last words.
- **Common slips of a scanner leave repeats open and unlisted.** I saw "Mr lvanov", with a small L, for Igor
  Ivanov, and eight words in a row from a longer passage, one of them hyphenated over a line, as in "was
  treated for a serious addic-⏎tion to heroin". If the name that she marks is itself "Maria Lo-⏎pez", the quote
  "Maria Lopez" gets 422, and with "Maria Lo pez" a later "Ms Lopez" is open.
- **Part of a corrected amount can be read.** With "$250" marked, Kit changes "paid her $250" to "paid $1,250".
  Eve reads "paid $1[Gap 1: an amount is withheld.]". README.md names this gap.
- **A deleted document's text stays in the data folder for a while.** It was there 30 seconds later, and gone
  after a restart.
- **Assistants at one address share their idempotency keys.** If Sam has used a key, Kit's draft under it gets
  409 `key_reused`, even for another document.
- **An assistant who may see the passages can block corrections.** With "Al" marked eight times, Kit adds
  330,000 of them. Sam's draft then gets 413 and the lawyer's correction 500, until she goes back.

### Also tried, with no bug found

- Data saved by two earlier builds, from before labels and from before doubts were brought up to date. Each
  reader's text and the list were the same afterward, and labels, drafts and going back worked.
- Three writers and the lawyer's marks at once, with no accepted change lost. A link withdrawn, a passage marked
  and the document deleted, each during a slow draft.
- 950,000 bytes of noisy Latin and Cyrillic text with 60 names, cleaned, reviewed, shuffled, replaced and restored.
  Also one paragraph with 22,000 doubts, a header repeated 13,000 times, and long runs of dashes and accents.
- Listing 400 large documents, deleting their account, and joining again under its name.
- Join codes, odd readers' names, odd expiry times, extreme numbers in paths and queries, and misspelled or
  repeated fields. A link's token was in neither the log nor the data folder.

## 2027-01-09, after labels

Everything below was seen in the built server. A passage is of kind `name`, and is withheld from the
assistant Sam and the expert Eve, unless it says otherwise. The assistant Kit may see it. " / " is a blank line.

### Bugs, worst first

**1. A withheld name is given to readers in full if it's repeated in capitals and has a dotless "ı", or is
repeated without the stroke on "ł", "ø" or "đ".**
- Input: "I saw Anıl Yıldız. / Signed: ANIL YILDIZ". Mark "Anıl Yıldız".
- Right: "Signed: [Gap 2: a name is withheld.]", as for "Anil Yildiz". That's the same name in capitals. Rule 1
  covers repeats, and NOTES.md says that they match "ignoring case, accents", and that one word of a name is a
  doubt "whatever its case". README.md doesn't list this among the repeats that aren't found.
- Seen: Eve reads "Signed: ANIL YILDIZ", her search for "YILDIZ" counts 1, and the list says "No doubts to
  review". It's the same if Kit adds the line later, or if the capitals are what is marked. The label
  "ANIL YILDIZ" is read out. Quoting "ANIL YILDIZ" gets 422 in a text that has only "Anıl Yıldız".
- These are open and unlisted too: "Ms YILDIRIM" for Ayşe Yıldırım, "Dang Duc" for Đặng Đức, "Jorn Moll" for
  Jørn Møll, "Mr Los" for Michał Łoś, and "Lodz" for the address Łódź. For Jörn Möll, "Jorn Moll" is withheld.

**2. After some one-word corrections inside a long passage, no assistant's draft can be saved.**
- Input: "It raincd. / BEGIN", then 9,000 paragraphs "Entry N. The paticnt was seen on the ward and slept well,
  and no change was made to the plan.", then "END" (880,915 bytes). Mark "BEGIN" through "END" as `medical`.
  Kit sends drafts, each of which corrects one "paticnt".
- Right: 200 each time. The text is within its limit, has one passage and one place, and doesn't grow. SPEC.md
  has assistants "keep correcting", and README.md warns only that thousands of wordings are slow.
- Seen: the 10th draft gets 500, "this needs more than a request's memory limit", and isn't saved. So does Sam's
  correction of "raincd", outside the passage. Kit still gets 500 after a restart, and after going back to
  version 1. With 2,000 entries (194,915 bytes), and each doubt withheld as it comes, it starts at the 53rd draft.
  In another text, with a passage of 900,000 bytes, the lawyer's own 12th correction got 500 too.

**3. A review that names no doubt says that it worked, and doesn't withhold the words that it was given.**
- Input: "I saw Maria Lopez. Bob left." Mark the first name. Send the review
  `{"version": 1, "doubts": [], "decision": "withhold", "at": {"quote": "Bob"}}`.
- Right: a refusal, or else "Bob" is withheld. README.md said "If it withholds, the words that you chose are
  withheld afterward", and a release with `at` is refused rather than ignored.
- Seen: 200 with `{"doubts": 0}`, and Eve reads "Bob left."

### For the owner to decide

These follow the written rules, but could hurt.

- **A label can name the person.** For Maria Lopez, "Ms Lopez", "Lopez Maria", "MariaLopez" and "Maria Lopes" are
  read out. So is "Maria Lopez" if the passage is "Mrs Maria Lopez". See the question in NOTES.md.
- **A label that is held back tells what is withheld.** Label three names "Witness 1" to "Witness 3", and mark
  the "2" of "She had 2 abortions". Eve hears "Witness 1", "a name" and "Witness 3". Nothing tells the lawyer.
- **A draft can silence a label,** though it stays listed (rule 16). Label a name "the manager", and mark
  "managcr" as another passage. Once Kit corrects that to "manager", Eve hears "a name" in place of the label.
- **Relatives can lose their labels.** Mark the names in "Maria Lopez struck Ana Lopez." as Witness A and
  Witness B. Each "Lopez" is a doubt about the other. Withhold both, and Eve hears that a name struck a name.
- **A label can land on someone else.** If Kit corrects one "Maria Lopez" to "Mario Lopez", Eve hears "Witness A"
  for both people, with no doubt listed. In Hindi, marking "राम" (Ram) gives its label to "रोम" (Rome) too.
- **An assistant can imitate a notice.** Sam's "[gap 2: Witness B is withheld.]", in lower case, is saved, and
  sounds like a real one.
- **A planted guess stays open in someone else's sentence.** Sam adds the paragraph "Maria Lopez", and Kit makes
  it "The informant was Maria Lopez". Sam reads all of that. Dropping a right guess tells him too (rule 5).
- **The repeats that README.md says aren't found are open and unlisted.** I saw "bipolar disorder", "3/4/21",
  "Birchwood", the ".75" of a corrected "$250.75", and Sam's retyped "Quigley" (rule 8). Its limits on short words
  also leave "ONeil" for Maria O’Neil, "Lee²" for Ann Lee, "सीता" for सीता राम, and "小明" for 王小明.
- **A draft with 50,000 gaps and the longest label gets 413,** even if it's sent back unchanged.

### Also tried, with no bug found

- About 200,000 random corrections, drafts, reviews, labels and goings back, on short texts with odd spacing and
  characters. None got 500, no label moved a gap, and each author got back what they sent. Until a doubt was
  released, Eve never read a withheld wording or a word of a withheld name.
- Odd labels, real notices pasted into the text, and swapping two labeled names.
- Another account on nine routes, a repeated idempotency key, labels and drafts at the same time, an expiry
  with a time zone, and a kill and restart.
- Nearly 1,000,000 bytes of Chinese and of digits, with 20 labeled passages, corrected, replaced and restored.
- A data file cut short. The store logs that and starts without the last change, so that mark's words are open.
