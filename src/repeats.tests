import ./correction
import ./document { Document }
import ./examples { case_withholding, doubts_of, found_by, retype, seen_by }
import ./restricting
import ./review { Review }
import ./view

test "a misread repeat closes its paragraph to those who mustn't see the passage" {
  case =
    case_withholding("I saw Maria Lopez.\n\nThen Marla Lopcz left.\n\nIt rained.", "Maria Lopez")
  expect doubts_of(case) == ["near_repeat: Marla Lopcz"]
  expect view.view_for(case, "Sam").text()
    == "I saw [Gap 1: a few words are withheld.].\n\n[Gap 2: one paragraph is closed for review.]\n\nIt rained."
  expect seen_by(case, "Kit") == case.text
}

test "a part of a name is a doubt" {
  case = case_withholding(
    "Mrs Ann Brown came.\n\nMrs Chen left.\n\nShe had a brown coat.\n\nMs Brown left.",
    "Mrs Ann Brown",
  )
  expect doubts_of(case) == ["partial_repeat: brown", "partial_repeat: Brown"]
  expect seen_by(case, "Sam") == "# came.\n\nMrs Chen left.\n\n#\n\n#"
}

const advice = "We told him in plain terms that he should accept the offer of nine thousand pounds before the trial begins in the spring"

test "six words in a row from a long passage are a doubt, and five aren't" {
  case = case_withholding(
    "{advice}.\n\nHe would accept the offer of nine thousand pounds.\n\nI accept the offer of nine.",
    advice,
  )
  expect doubts_of(case) == ["partial_repeat: accept the offer of nine thousand pounds"]
}

test "a long passage is found with a mistake in every few words" {
  misread = "We to1d him in plaln terms that he shauld accept the offor of nine thousend pounds before tbe trial begins im the spring"
  expect seen_by(case_withholding("{advice}.\n\n{misread}.", advice), "Sam") == "#.\n\n#"
}

const first_words = "Counsel has read all of the papers in this matter and has spoken to both of the doctors at length"

const last_words = "That is what we should take if it is offered before the trial begins in Leeds in the spring of next year"

test "withholding what is in doubt in a misread copy of a long passage leaves none of it open" {
  wording = "{first_words} about 95000 pounds. {last_words}"
  var case = case_withholding("{wording}.\n\n{wording.replace("95000", "95OOO")}.", wording)
  doubts = examples.doubt_numbers(case)
  review.decide(edit case, Review { version: 1, doubts, decision: :withhold })
  expect seen_by(case, "Sam") == "#.\n\n#."
}

test "a short paragraph in the middle of a misread copy of a long passage is closed" {
  wording = "{first_words}.\n\nDiagnosis: hepatitis.\n\n{last_words}"
  text = "{wording}.\n\nCopy follows.\n\n{wording.replace("sis: hepatitis", "sls: hepatltis")}."
  expect seen_by(case_withholding(text, wording), "Sam") == "#.\n\nCopy follows.\n\n#"
}

test "looking again for a passage's repeats finds nothing new" {
  case = case_withholding("Maria Lopez, Marla Lopez, Ms Lopez and maria lopez.", "Maria Lopez")
  var again = copy case
  restricting.restrict(edit again, 0, Transcript(case.text))
  expect again == case
}

const address = "14 Birchwood Avenue, Leeds LS8 2QT"

test "a part of an address is a doubt" {
  case = case_withholding(
    "She lives at {address}.\n\nHe came to 14 Birchwood Avenue and shouted.\n\nThe avenue in Leeds was quiet.",
    address,
    :address,
  )
  expect doubts_of(case) == ["partial_repeat: 14 Birchwood Avenue"]
  expect seen_by(case, "Sam") == "She lives at #.\n\n#\n\nThe avenue in Leeds was quiet."
  expect found_by(case, "Sam", "Birchwood") == 0
}

// Each way that words can get into a document.
type Arrival = before_marking | from_lawyer | from_kit | from_sam | stored_earlier

fn case_with_paragraph(wording: Str, kind: Kind?, paragraph: Str, arrival: Arrival) -> Document {
  (opening, added) = ("It was {wording}; it rained.", "\n\n{paragraph}")
  var case = case_withholding(
    if arrival is :before_marking | :stored_earlier { opening + added } else { opening },
    wording,
    kind,
  )
  match arrival {
    :before_marking => {}
    :from_lawyer => correction.correct(edit case, opening + added)
    :from_kit => retype(edit case, "Kit", opening + added)
    :from_sam => retype(edit case, "Sam", "It was #; it rained.{added}")
    // The rules that it was stored under found nothing, and Sam is the next to correct it.
    :stored_earlier => {
      examples.store_under_earlier_rules(edit case)
      retype(edit case, "Sam", "It was #; it rained.{added}")
    }
  }

  case
}

// However `repeat` arrives, it's one doubt that quotes it whole. Until she releases it, nobody from
// whom the passage is withheld reads or finds it, unless they typed it. Its neighbors share no
// letter with a wording, or they could be quoted as a misreading of its other words.
fn expect_in_doubt(wording: Str, kind: Kind?, repeat: Str) {
  arrival = each(Arrival.all)
  var case = case_with_paragraph(wording, kind, "Xxx {repeat} yyy.", arrival)
  (open, closed) = ("It was #; it rained.\n\nXxx {repeat} yyy.", "It was #; it rained.\n\n#")
  expect case.passages[0].doubts.map(doubt => doubt.words.of(case.text)) == [repeat]
  expect seen_by(case, "Eve") == closed and found_by(case, "Eve", repeat) == 0
  expect seen_by(case, "Sam") == if arrival is :from_sam { open } else { closed }
  expect seen_by(case, "Kit") == case.text

  correction.correct(edit case, "{case.text} Yy.")
  expect seen_by(case, "Eve") == closed
  expect seen_by(case, "Sam") == if arrival is :from_sam { "{open} Yy." } else { closed }

  review.decide(edit case, Review { version: case.version, doubts: [1], decision: :release })
  correction.correct(edit case, "{case.text} Y.")
  expect doubts_of(case).is_empty() and seen_by(case, "Eve") == "{open} Yy. Y."
}

fn expect_no_doubt(wording: Str, kind: Kind?, other: Str) {
  case = case_with_paragraph(wording, kind, "Then {other} came up.", each(Arrival.all))
  expect doubts_of(case).is_empty()
  expect seen_by(case, "Eve") == "It was #; it rained.\n\nThen {other} came up."
}

test "whatever earlier rules missed is one doubt, and isn't taken for the next assistant's guess" {
  (wording, repeat) = each(
    ("Maria Lopez", "MARIA LOPEZ"),
    ("Maria Lopez", "Marta Lopes"),
    ("Maria Lopez", "Lopes"),
    (advice, "accept the offer of nine thousand"),
  )
  case = case_with_paragraph(wording, none, "Xxx {repeat} yyy.", :stored_earlier)
  expect case.passages[0].doubts.map(doubt => doubt.words.of(case.text)) == [repeat]
  expect seen_by(case, each("Sam", "Eve")) == "It was #; it rained.\n\n#"
}

// How a repeat is written, which mustn't matter.
data Style { casing: Casing, has_accents: Bool, spacing: Spacing }

type Casing = as_marked | lower | upper

table Spacing | text: Str {
  space       | " "
  comma       | ", "
  hyphen      | "-"
  line_break  | "\n"
}

fn Style.applied_to(self, words: [Str]) -> Text {
  plain = words.join(@spacing.text)
  text = if @has_accents { plain.replace("e", "é").replace("o", "o\u{308}") } else { plain }
  match @casing {
    :as_marked => text
    :lower => unicode.lower(text)
    :upper => unicode.upper(text)
  }
}

const long_address = "Flat 2 Old Mill House 14 Birchwood Avenue Leeds LS8 2QT"

test "any two or more words in a row from an address are one doubt" (style: Style, picks: [u8; 3]) {
  marked = long_address.words().list().last_items(3 + Int(picks[0]) % 9)
  count = 2 + Int(picks[1]) % (marked.size - 2)
  start = Int(picks[2]) % (marked.size - count + 1)
  expect_in_doubt(marked.join(" "), :address, style.applied_to(marked[start..start + count]))
}

test "words of an address that aren't in a row aren't a doubt, nor two of another kind of passage" {
  expect_no_doubt(address, :address, "Avenue Birchwood in Leeds")
  expect_no_doubt("diagnosed with bipolar disorder", :medical, "bipolar disorder")
}

test "a part of an address makes one doubt with a near repeat that it overlaps" {
  var case = case_withholding("At {address}.\n\nAt 14 Birchwood Avenue.", address, :address)
  review.decide(edit case, Review { version: 1, doubts: [1], decision: :withhold })
  correction.correct(edit case, "{case.text}\n\nTo 14 Birchwod Avenue, Leeds.")
  expect doubts_of(case) == ["near_repeat: 14 Birchwod Avenue, Leeds"]
}

test "a number that is run together with its neighbors is a doubt" {
  case = case_withholding(
    "Account 60417263.\n\nAcct No60417263.\n\nIBAN GB29NWBK60161360417263.\n\nRoom 6041.",
    "60417263",
    :number,
  )
  expect doubts_of(case) == ["partial_repeat: No60417263", "partial_repeat: GB29NWBK60161360417263"]
  expect seen_by(case, "Sam") == "Account #.\n\n#\n\n#\n\nRoom 6041."
}

test "a word of a name inside a longer word is a doubt, but not to an assistant who typed it" {
  var case = case_withholding("I saw Maria Lopez.", "Maria Lopez", :name)
  retype(edit case, "Sam", "I saw #.\n\nask mlopez")
  expect doubts_of(case) == ["partial_repeat: mlopez"]
  expect seen_by(case, "Sam") == "I saw #.\n\nask mlopez"
    and seen_by(case, "Eve") == "I saw #.\n\n#"
}

// What is run onto some words.
type Ends = front | back | both
data Neighbors { ends: Ends, pick: u8 }

fn Neighbors.around(self, text: Str) -> Text {
  extra = ["k", "7", "Ж", "GK77", "k".repeat(70)][Int(@pick) % 5]
  match @ends {
    :front => "{extra}{text}"
    :back => "{text}{extra}"
    :both => "{extra}{text}{extra}"
  }
}

const wordings: List<Text> = [
  "60413",
  "Burns",
  "60 16 13",
  "Maria Lopez",
  "Ann Lee",
  "bipolar disorder",
  address,
  advice,
]

test "a wording with anything run onto it is one doubt, however it's spaced" (
  style: Style,
  neighbors: Neighbors,
  pick: u8,
  kind: Kind?,
  keeps_spaces: Bool,
) {
  wording = wordings[Int(pick) % wordings.size]
  parts: List<Text> = if keeps_spaces {
    wording.words().map(it => "{it}")
  } else {
    [wording.replace(" ", "")]
  }

  expect_in_doubt(wording, kind, neighbors.around(style.applied_to(parts.map(it => it[..]))))
}

test "a word of a name, of five letters or more, is one doubt with anything run onto it" (
  style: Style,
  neighbors: Neighbors,
) {
  repeat = neighbors.around(style.applied_to([each("Maria", "Burns", "Lopez")]))
  expect_in_doubt("Maria Burns Lopez", each(some(Kind.name), none), repeat)
}

test "a run-on wording is a doubt even if the scan has broken it in other places" {
  expect_in_doubt("60417263", :number, each("No6041 7263", "1360 4172 63", "No604-\n17263"))
}

test "something shorter or misspelled inside a longer word isn't a doubt" {
  expect_no_doubt("6041", :number, "No6041")
  expect_no_doubt("Иван", :name, "Иванович")
  expect_no_doubt("60417263", :number, "No6O417263")
  expect_no_doubt("Anna Lopez", :name, "Savannah mlopes")
}

test "a word of a name is a doubt in lower case" {
  case = case_withholding(
    "I saw Maria Lopez.\n\nok tell lopez im late\n\nWrite to mlopez@example.com.\n\nIt was MsLopez.\n\nIt rained.",
    "Maria Lopez",
    :name,
  )
  expect case.passages[0].doubts.map(doubt => doubt.words.of(case.text)).sorted()
    == ["MsLopez", "lopez", "mlopez"]
  expect seen_by(case, "Sam") == "I saw #.\n\n#\n\n#\n\n#\n\nIt rained."
  expect found_by(case, "Sam", "Lopez") == 0
}

test "an ordinary word that is spelled as a word of a name is a doubt, until she releases it" {
  var case = case_withholding(
    "I saw Ann Brown.\n\nThe annual review.\n\nIt had grown.\n\nHe wore a brown coat.",
    "Ann Brown",
    :name,
  )
  expect doubts_of(case) == ["partial_repeat: brown"]
  expect seen_by(case, "Sam") == "I saw #.\n\nThe annual review.\n\nIt had grown.\n\n#"

  review.decide(edit case, Review { version: 1, doubts: [1], decision: :release })
  correction.correct(edit case, case.text.replace("review", "reviews"))
  expect doubts_of(case).is_empty()
  expect seen_by(case, "Sam")
    == "I saw #.\n\nThe annual reviews.\n\nIt had grown.\n\nHe wore a brown coat."
}

// "Arn" looks like two letters to a scanner, and the last is longer than a pattern can be.
fn name_words() -> List<Text> { ["Lee", "Arn", "Rose", "Lopez", "Ørsted", "Ab".repeat(40)] }

test "each word of a name, of three letters or more, is a doubt in any style" (
  style: Style,
  pick: u8,
  has_kind: Bool,
) {
  word = name_words()[Int(pick) % 6]
  name = "Mrs {word} Ximenes Quintanilla"
  expect_in_doubt(name, if has_kind { :name } else { none }, style.applied_to([word]))
}

test "a misspelled word of a name counts only if it's capitalized, and a title never does" {
  case = case_withholding("Mrs Jo Lopez, or Lopes, or L0pez.", "Mrs Jo Lopez", :name)
  expect doubts_of(case) == ["partial_repeat: Lopes", "partial_repeat: L0pez"]
  expect_no_doubt("Mrs Jo Lopez Ltd", :name, each("lopes", "l0pez", "jo", "mrs", "Mrs", "LTD"))
}

// Most of these look like another, or like two others.
const confusable = ["r", "n", "rn", "m", "u", "c", "e", "i", "l", "1", "h", "b"]

fn confusable_at(pick: u8) -> Str { confusable[Int(pick) % confusable.size] }

type Misreading = changed(u8) | added(u8) | missed

// At most one letter in five is misread, and the word may be broken anywhere.
fn misread(word: Str, slips: [(u8, Misreading)], breaks: [u8]) -> Text {
  var letters = word.char_list().map(c => "{c}")
  for (at, slip) in slips.first_items(word.size / 5) {
    edit letter = letters[Int(at) % word.size]
    match slip {
      :changed(pick) => letter = confusable_at(pick)[..1]
      :added(pick) => letter.add(confusable_at(pick)[..1])
      :missed => letter = ""
    }
  }

  var broken = letters.join("")
  for at in Set.of(breaks.map(it => 1 + Int(it) % (broken.size - 1))).keys().sorted().reversed() {
    broken.insert(at, "-\n")
  }

  broken
}

test "whatever differs from a wording, or a word of a name, in one letter in five is a doubt" (
  first: [u8; 5],
  more: List<u8>,
  slips: List<(u8, Misreading)>,
  breaks: List<u8>,
) {
  word = (first.map(confusable_at).join("") + more.map(confusable_at).join("")).first_bytes(64)
  repeat = unicode.upper(misread(word, slips, breaks))
  wording = each("{word}", "Zoe {word}")
  case = case_with_paragraph(wording, :name, "Xxx {repeat} yyy.", each(Arrival.all))

  // A break may leave a word-for-word repeat, which is withheld instead.
  is_placed = case.passages[0].places.size > 1
  expect is_placed or (case.doubt_count() > 0 and seen_by(case, "Eve").ends_with("\n\n#"))
}

const long_name = "Maria del Carmen Lopez de la Vega"

test "a word of a long name is a doubt" {
  case = case_withholding("I saw {long_name}.\n\nMs Vega left.\n\nIt rained.", long_name, :name)
  expect doubts_of(case) == ["partial_repeat: Vega"]
  expect seen_by(case, each("Sam", "Eve")) == "I saw #.\n\n#\n\nIt rained."
}

test "a misspelled word of a long name is a doubt, and six of its words in a row are one doubt" {
  expect_in_doubt(long_name, :name, each("Lopes", "mlopez", "del Carmen Lopez de la Vega"))
}

test "a name has up to twelve words, or up to six if it has no kind" {
  (count, kind) = (each(2..=13), each(some(Kind.name), none))
  name = "{"Bo ".repeat(count - 1)}Vega"
  if count <= if kind is none { 6 } else { 12 } {
    expect_in_doubt(name, kind, "Vega")
  } else {
    expect_no_doubt(name, kind, "Vega")
  }
}

// No two of a script's letters are alike. Each part of a name is a different run of them.
table Script | letters: Str {
  latin      | "ADFGJKPQTUVW"
  cyrillic   | "БГДЖЗЛПФЦЧШЩ"
  arabic     | "بتثجحخدذرزسش"
  thai       | "กขคงจฉชซญดตถ"
  lao        | "ກຂຄງຈຊຍດຕຖທນ"
  khmer      | "កខគឃងចឆជឈញដឋ"
  katakana   | "アイウエオカキクケコサシ"
  hiragana   | "あいうえおかきくけこさし"
  han        | "王李张刘陈杨黄赵吴周徐孙"
}

fn Script.spell(self, from: Size, size: Size) -> Text {
  @letters.char_list()[from..from + size].map(c => "{c}").join("")
}

test "in any script, a name has up to twelve parts, and each of three letters or more is a doubt" {
  (script, size, count) = (each(Script.all), each(2, 3, 5), each(2, 12, 13))
  word = script.spell(0, size)
  var parts = List.filled(count - 1, script.spell(8, 4))
  parts.insert(count / 2, word)
  name = parts.join(each(" ", "\u{3000}", "・"))
  if size >= 3 and count <= 12 {
    expect_in_doubt(name, :name, word)
  } else {
    expect_no_doubt(name, :name, word)
  }
}

test "in any script, a name's part of five letters or more is a doubt if it's misread or run on" {
  script = each(Script.all)
  name = "{script.spell(0, 5)} {script.spell(8, 4)}"
  repeat = each("{script.spell(0, 2)}{script.spell(6, 1)}{script.spell(3, 2)}", script.spell(0, 8))
  case = case_with_paragraph(name, :name, "Xxx {repeat} yyy.", each(Arrival.all))
  expect case.doubt_count() == 1 and seen_by(case, "Eve") == "It was #; it rained.\n\n#"
}

test "a part with a hyphen or an apostrophe counts as a whole, and so does each word in it" {
  expect_in_doubt("Kim Ji-ho", each(some(Kind.name), none), each("Ji-ho", "ji ho", "JIHO"))
  expect_in_doubt("Maria O’Neil", :name, each("ONeil", "Neil"))

  case = case_withholding("I saw Anne-Marie Lopez.\n\nAnne-Marie left.", "Anne-Marie Lopez", :name)
  expect doubts_of(case) == ["partial_repeat: Anne", "partial_repeat: Marie"]
}

// What a scan or a typist does to one word.
type Slip = respelled | rewritten | dropped | split | own_paragraph

fn Slip.applied_to(self, word: Str) -> Text {
  match self {
    :respelled => "{word}q"
    :rewritten => "zzz"
    :dropped => ""
    :split => "{word[..1]}-\n{word[1..]}"
    :own_paragraph => "\n\n{word}q\n\n"
  }
}

// The pieces of a copy of the passage, each of which was once a doubt of its own.
fn pieces_of_copy(case: Document, wording: Str) -> List<Span> {
  (text, marked) = (Transcript(case.text), Transcript(wording))
  var search = Search { transcript: text }
  pieces = search.near_repeats(marked) + Phrases(marked, phrase_words).find_in(text)
  found = pieces.map(piece => text.words.span_of(piece.run))
  spans.merged(found.filter(span => not case.passages[0].places[0].span.covers(span)))
}

test "a long passage with slips anywhere between its ends is one doubt" (
  first: (u8, Slip),
  more: List<(u8, Slip)>,
) {
  wording = "{first_words} {advice} {last_words}"
  var misread = wording.words().map(word => "{word}")
  for (pick, slip) in [first] + more.first_items(3) {
    at = 6 + Int(pick) % (misread.size - 12)
    misread[at] = slip.applied_to(wording.words().list()[at])
  }

  scan = misread.join(" ")
  arrival = each(Arrival.before_marking, :from_lawyer, :from_kit, :from_sam)
  case = case_with_paragraph(wording, each(some(Kind.advice), none), "Xxx {scan} yyy.", arrival)
  expect case.passages[0].doubts.map(doubt => doubt.words.of(case.text)) == [scan]
  expect seen_by(case, "Eve") == "It was #; it rained.\n\n#"
  expect seen_by(case, "Sam").contains("Xxx") == (arrival is :from_sam)

  var stored = case_with_paragraph(wording, none, "Xxx {scan} yyy.", :before_marking)
  examples.store_under_earlier_rules(edit stored, pieces_of_copy(stored, wording))
  retype(edit stored, "Sam", seen_by(stored, "Sam"))
  in_doubt = spans.merged(stored.passages[0].doubts.map(doubt => doubt.words))
  expect in_doubt.map(span => span.of(stored.text)) == [scan]
  expect seen_by(stored, "Sam") == "It was #; it rained.\n\n#"
}

test "parts of a long passage that are out of order, or far apart, leave what is between them open" {
  (wording, between) = ("{first_words} {last_words}", "It rained.\n\n".repeat(20))
  text =
    each("{last_words}\n\nIt rained.\n\n{first_words}", "{first_words}\n\n{between}{last_words}")
  case = case_with_paragraph(wording, :advice, text, each(Arrival.all))
  expect seen_by(case, "Eve").count("It rained.") == text.count("It rained.")
}

test "the repeats that README.md says aren't found stay open" {
  expect_no_doubt("3 April 2021", :date, "3/4/21")
  expect_no_doubt(address, :address, "Birchwood Ave")
  expect_no_doubt(address, none, "Birchwood Avenue")
  expect_no_doubt("Ann Lee", :name, "MsLee")
  expect_no_doubt("Maria Lopez", :name, "MsLopcz")
}

test "the scanner's slips that README.md says aren't found stay open" {
  (wording, kind, slip) = each(
    ("Igor Ivanov", Kind.name, "lvanov"),
    ("Ann Lee", :name, "Lee²"),
    (advice, Kind.advice, "accept the offer of nine thou-\nsand"),
  )
  expect_no_doubt(wording, kind, slip)
}
