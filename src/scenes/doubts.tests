// The repeats that a mark finds, and reviewing those that are in doubt.
import server/scenarios { kill, start }
import ./matter { Matter, with_server }

with scenarios

const second_closed = "[Gap 2: one paragraph is closed for review.]"

test "a doubtful paragraph stays closed, to reading and to search, until she reviews it" {
  with_server(() => {
    matter = Matter("Maria left. / Mario cooked.")
    expect matter.mark("name", "Maria").int_at("doubts") == 1
    kill()
    start([])
    expect matter.sam.reads().ends_with(" / {second_closed}") and matter.sam.count("cooked") == 0
    expect matter.get("/doubts").body.contains(`Doubt 1, in paragraph 2, about Secret. "Mario"`)

    expect matter.review(1, [1], "release").int_at("doubts") == 0
    expect matter.sam.reads().ends_with(" / Mario cooked.")
  })
}

// How each entry on her list starts.
fn headings(list: Str) -> List<Text> {
  list.lines()
    .filter(line => line.starts_with("Doubt "))
    .map(line => copy line.cut_text(", about").0)
}

// How the entries from `first` to `last` start, if each paragraph after the first has one doubt.
fn numbered(first: Int, last: Int) -> List<Text> {
  List.filled_by(last - first + 1, i => "Doubt {first + i}, in paragraph {first + i + 1}")
}

test "her list gives 200 doubts, and the rest once she has decided those" {
  with_server(() => {
    calls = List.filled_by(205, i => "Ms Lopez rang on day {i + 1}.").join(" / ")
    matter = Matter.withholding("I saw Maria Lopez. / {calls}", "name", "Maria Lopez")
    list = matter.get("/doubts").body
    expect list.starts_with("205 doubts") and headings(list) == numbered(1, 200)

    expect matter.review(1, List.filled_by(200, i => i + 1), "withhold").int_at("doubts") == 5
    expect headings(matter.get("/doubts").body) == numbered(201, 205)
  })
}

test "a name is withheld in capitals that lose its dotless i, and without its strokes" {
  with_server(() => {
    (name, repeat) =
      each(("Anıl Yıldız", "ANIL YILDIZ"), ("Jørn Møll", "Jorn Moll"), ("Đặng Đức", "Dang Duc"))
    matter = Matter.withholding("I saw {name}. / Signed: {repeat}", "name", name)
    expect matter.doubt_count() == 0
    expect matter.eve.reads()
      == "I saw [Gap 1: a name is withheld.]. / Signed: [Gap 2: a name is withheld.]"
    for word in repeat.words() { expect matter.kit.count(word.lower_ascii()) == 2 }
  })
}

test "one word of a name is a doubt without its strokes, and in Thai or katakana" {
  with_server(() => {
    (name, with_word, without) = each(
      ("Michał Łoś", "Mr Los left.", "End."),
      ("สมชาย ใจดี", "นาย สมชาย มาแล้ว", "ฝนตก"),
      ("マリア・ロドリゲス", "ロドリゲス", "End."),
    )
    matter = Matter.withholding("{name} / {with_word} / {without}", "name", name)
    expect matter.doubt_count() == 1 and matter.get("/doubts").contains("Doubt 1, in paragraph 2,")
    expect matter.eve.reads() == "[Gap 1: a name is withheld.] / {second_closed} / {without}"
  })
}

test "a name with rn is a doubt if it's hyphenated there, or misread" {
  with_server(() => {
    text = "I saw James Turner. / Mr Tur-\nner left. / Mr Turuer rang. / Mr Tumer wrote."
    matter = Matter("{text} / Mr Tanner came.")
    expect matter.mark("name", "James Turner").int_at("doubts") == 3
    for number in 2..=4 {
      expect matter.get("/doubts").contains("in paragraph {number},")
    }

    expect matter.eve.reads().ends_with("closed for review.] / Mr Tanner came.")
    expect matter.eve.count("Mr") == 1
  })
}

test "a medical detail with rn is a doubt if it's hyphenated there" {
  with_server(() => {
    matter = Matter("He has a hernia. / The her-\nnia hurt.")
    expect matter.mark("medical", "hernia").int_at("doubts") == 1
    expect matter.get("/doubts").contains("Doubt 1, in paragraph 2,")
    expect matter.eve.reads()
      == "He has a [Gap 1: a medical detail is withheld.]. / {second_closed}"
  })
}
