// Which paragraph a doubt closes once its own has been dropped.
import ./correction
import ./doubt_list
import ./examples {
  case_withholding, doubt_numbers, expect_true_list, listed, parted, release, retype, seen_by, send,
  slashed,
}
import ./search
import ./view

test "a doubt whose paragraph is dropped closes one beside it, and the list names that one" {
  (opening, middle) = ("I am Maria Lopez.", "I worked nights.\n\nI complained.")
  header = "Statement of Ms Lopez, page"
  var case = case_withholding(
    "{opening}\n\n{header} 2\n\n{middle}\n\n{header} 3\n\nNobody answered.",
    "Maria Lopez",
    :name,
  )
  retype(edit case, "Kit", "{opening}\n\n{middle}\n\nNobody answered.")
  gone = "about Secret. The words that were in question have gone from here. Closed to Sam and Eve."
  expect doubt_list.read_out(case).lines() == [
    "2 doubts to review in version 2.",
    "",
    "Doubt 1, in paragraph 1, {gone}",
    "",
    "Doubt 2, in paragraph 3, {gone}",
  ]

  expect seen_by(case, each("Sam", "Eve")) == "#\n\nI worked nights.\n\n#\n\nNobody answered."
  expect search.search(view.view_for(case, "Sam"), "answered").matches[0].paragraph == 4

  release(edit case, doubt_numbers(case))
  expect seen_by(case, "Sam") == "I am #.\n\n{middle}\n\nNobody answered."
}

// These share words with the headers, come more than once, or have no words, so that a diff can
// mistake what was dropped.
const bodies = [
  "I worked nights.",
  "Statement was made.",
  "\"It is the last page\"",
  "Of.",
  "Page.",
  "* * *",
]

// A header is in doubt, and a page has a place of the passage.
type Part = body(u8) | header(is_dropped: Bool) | page(is_dropped: Bool)

fn Part.text(self, number: Int) -> Text {
  match self {
    :body(pick) => bodies[Int(pick) % bodies.size]
    :header(_) => "Statement of Ms Lopez, page {number}"
    :page(_) => "I worked with Maria Lopez. Statement of page {number} was made."
  }
}

table Break | text: Str {
  plain     | "\n\n"
  wide      | " \n \n\n  "
  windows   | "\r\n\r\n"
}

fn Break.around(self, paragraphs: [Text]) -> Text { "{@text}{paragraphs.join(@text)}{@text}" }

fn expect_doubts_in_place(parts: [Part], line_break: Break, is_kit: Bool) {
  var old_texts = List<Text>(), texts = List<Text>()
  var headers = List<(Int, Int)>()  // The lowest and highest paragraph that each one may close.
  var pages = List<Int>()           // How many paragraphs are left before each one that is dropped.
  for number, part in parts {
    if part is :header(is_dropped) {
      headers.push((texts.size + if is_dropped { 0 } else { 1 }, texts.size + 1))
    }

    old_texts.push(part.text(number))
    if part is :page(true) { pages.push(texts.size) }
    if part is not :header(true) | :page(true) { texts.push(part.text(number)) }
  }

  var case = case_withholding(line_break.around(old_texts), "Maria Lopez", :name)
  send(edit case, line_break.around(texts), is_kit)

  // The doubts stay where they are when the text is sent again.
  for _ in 0..2 {
    expect_true_list(case)
    for entry in listed(case) {
      expect entry.first == entry.last and not entry.is_part
      if headers.get(entry.number - 1) is some((first, last)) {
        expect first <= entry.first <= last
      } else {
        expect pages.any(before => before <= entry.first <= before + 1)
      }
    }

    closed = listed(case).map(entry => entry.first)
    expect seen_by(case, "Sam")
      == line_break.around(List.filled_by(texts.size, i => if closed.has(i + 1) {
        "#"
      } else {
        texts[i].replace("Maria Lopez", "#")
      }))

    send(edit case, copy case.text, is_kit)
  }
}

test "whatever is dropped, each of its doubts closes one paragraph beside the place where it stood" (
  front: List<Part>,
  back: List<Part>,
  line_break: Break,
  is_kit: Bool,
) {
  parts = front.first_items(6) + [Part.page(false)] + back.first_items(6)
  expect_doubts_in_place(parts, line_break, is_kit)
}

test "a dropped doubt stays in place even if the diff pairs its words with like paragraphs" {
  expect_doubts_in_place(
    [:header(true), :header(true), :body(3), :body(3), :page(false)],
    :plain,
    is_kit: false,
  )
}

test "each dropped header's doubt stays in place even if the headers are all alike" {
  pages = ["I am Maria Lopez.", "I worked nights.", "I complained.", "I wrote.", "Nobody answered."]
  header = "\n\nStatement of Ms Lopez\n\n"
  var case = case_withholding(pages.join(header), "Maria Lopez", :name)
  var text = "{pages[0]}", expected = List<Int>()
  for page in pages[1..] {
    text.add(each(header, "\n\n"))
    expected.push(text.count("\n\n"))
    text.add(page)
  }

  retype(edit case, "Kit", text)
  expect_true_list(case)
  expect listed(case).map(entry => (entry.first, entry.last)) == expected.map(at => (at, at))
}

// The paragraphs that doubt 1 closes after each of these corrections.
fn closed_after(texts: [Str]) -> Text {
  var case = case_withholding(parted(texts[0]), "Maria Lopez", :name)
  for text in texts[1..] { correction.correct(edit case, parted(text)) }
  expect_true_list(case)
  slashed(case.passages[0].doubts[0].closed.of(case.text))
}

test "a dropped doubt closes one paragraph even if those around it are corrected or moved too" {
  old_text =
    "Maria Lopez. / I worked nighls / Ms Lopez / Nobcdy came. / It rained. / The end of it all."
  expect closed_after([
    old_text,
    "Maria Lopez. / I worked days / Somebody came. / It rained. / The end of it all.",
  ]) == "I worked days"
  expect closed_after([
    old_text,
    "Maria Lopez. / I worked nighls / It rained. / Nobcdy came. / The end of it all.",
  ]) == "I worked nighls"
  expect closed_after([
    old_text,
    "Maria Lopez. / Nobcdy came. / It rained. / The end of it all. / I worked nighls",
  ]) == "Maria Lopez."
}

test "a dropped doubt closes one paragraph even if its own had words of the next two" {
  expect closed_after([
    "Statement of Ms Lopez, page 2 / of went. / page in. / I am Maria Lopez.",
    "of wevt. / page in. / I am Maria Lopez.",
  ]) == "of wevt."
}

test "a doubt follows its words when the rest of what it closed is dropped" {
  expect closed_after([
    "I am Maria Lopez, a nurse. / Ms Lopez. Gone. / It rained all day long. / Then it snowed all night.",
    "I am Maria Lopez, a nurse. / Ms Lopez. / Gone. / It rained all day long. / Then it snowed all night.",
    "Ms Lopez. / I am Maria Lopez, a nurse. / It rained all day long. / Then it snowed all night.",
  ]) == "Ms Lopez."
}

test "a dropped doubt still closes one paragraph if that is split, or is dropped in its turn" {
  expect closed_after([
    "Maria Lopez. / One. Two. / Ms Lopez",
    "Maria Lopez. / One. Two.",
    "Maria Lopez. / One. / Two.",
  ]) == "Two."
  expect closed_after([
    "Ms Lopez / One. Two. / Maria Lopez.",
    "One. Two. / Maria Lopez.",
    "One. / Two. / Maria Lopez.",
  ]) == "One."
  expect closed_after(["Maria Lopez. / One. / Ms Lopez", "Maria Lopez. / One.", "Maria Lopez."])
    == "Maria Lopez."
  expect closed_after(["Maria Lopez. / One. / Ms Lopez", " ... "]) == "..."
}

test "a paragraph that has only lost its words in doubt stays closed itself, and no other" {
  expect closed_after(["Maria Lopez. / Ms Lopez rang twice.", "Maria Lopez. / rang twice."])
    == "rang twice."
  expect closed_after(["Intro. / Then Maria Lopez rang twice.", "Intro. / rang twice."])
    == "rang twice."
  expect closed_after([
    "Maria Lopez. / Ms Lopez rang twice. She left.",
    "Maria Lopez. / Ms rang twice. She left.",
    "Maria Lopez. / Ms rang twice. / She left.",
  ]) == "Ms rang twice. / She left."
}

test "a paragraph that is shared out between its neighbors hasn't been dropped" {
  expect closed_after([
    "Maria Lopez. / One / two Lopez three / four",
    "Maria Lopez. / One two / Lopez three four",
  ]) == "One two / Lopez three four"
}
