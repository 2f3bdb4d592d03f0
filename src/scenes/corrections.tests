// What a correction does to a passage, and how long a correction may be.
import server/scenarios
import ./matter { Matter, post_document, with_server }

with scenarios

test "a link shows the lawyer's correction, with its restrictions carried over" {
  with_server(() => {
    matter = Matter.withholding("I savv Marla go.", "name", "Marla")
    corrected = matter.correct(1, "I saw Maria go. Maria ran.")
    expect corrected.int_at("version") == 2 and corrected.int_at("doubts") == 0
    expect matter.sam.reads()
      == "I saw [Gap 1: a name is withheld.] go. [Gap 2: a name is withheld.] ran."

    expect matter.correct(1, "I saw nothing.").text_at("error") == "out_of_date"
    expect matter.correct(2, "\u{a0}").status() == 400
  })
}

test "a sign that Kit adds to a passage is withheld with it" {
  with_server(() => {
    matter = Matter.withholding("Intro. / He is HIV now.", "medical", "HIV")
    expect matter.kit.fix("HIV", "HIV+,").status() == 200 and matter.doubt_count() == 0
    expect matter.eve.reads() == "Intro. / He is [Gap 1: a medical detail is withheld.], now."
  })
}

test "signs that the lawyer adds to a passage are withheld with it" {
  with_server(() => {
    matter = Matter.withholding("Intro. / The balance was 4,000 then.", "amount", "4,000")
    expect matter.correct(1, "Intro. / The balance was (-$4,000) then.").int_at("doubts") == 0
    expect matter.eve.reads() == "Intro. / The balance was ([Gap 1: an amount is withheld.]) then."
  })
}

test "a sign that Sam adds beside a notice is no part of the passage, even after Kit's next draft" {
  with_server(() => {
    matter = Matter.withholding("Intro. / He is HIV now.", "medical", "HIV")
    expect matter.sam.fix("]", "]+").status() == 200
    if each(false, true) { expect matter.kit.fix("He is", "He  is").status() == 200 }

    expect matter.get("/passages").text_at("passages.0.places.0.text") == "HIV"
    for reader in [matter.sam, matter.eve] {
      expect reader.reads().ends_with("is [Gap 1: a medical detail is withheld.]+ now.")
    }
  })
}

// Most of it is blank, which is quick to align.
fn text_of_size(size: Size, opening: Str) -> Text {
  "{opening}{" ".repeat(size - opening.size - 4)}End."
}

test "the lawyer can send back a text that a draft took past the limit, but can't lengthen it" {
  with_server(() => {
    matter =
      Matter.withholding(text_of_size(1_000_000, "I saw Maria Lopez."), "name", "Maria Lopez")
    expect matter.sam.fix("End.", "End. It ended.").status() == 200
    text = matter.text()
    expect text.size == 1_000_010

    expect matter.correct(2, text).status() == 200
    refused = matter.correct(3, "{text}.")
    expect refused.status() == 400 and refused.text_at("field") == "text"
    expect post_document(matter.lawyer, text).status() == 400
  })
}

test "however long a draft leaves the text, her correction may be as long, or up to the limit" {
  set_time_limit(2m)
  with_server(() => {
    (hidden_size, stored_size) = each((1, 999_999), (1, 1_000_001), (9_999, 1_009_999))
    word = "q".repeat(hidden_size)
    matter = Matter.withholding("{word} End.", "name", word)
    expect matter.sam.fix(" End.", text_of_size(stored_size - hidden_size, "")).status() == 200

    var size = stored_size, version = 2
    for sent in [stored_size + 1, stored_size, stored_size - 1, stored_size, 1_000_000, 1_000_001] {
      is_allowed = sent <= 1_000_000 or sent <= size
      reply = matter.correct(version, text_of_size(sent, "{word}—"))
      expect reply.status() == if is_allowed { 200 } else { 400 }
      if is_allowed {
        size = sent
        version += 1
      }
    }

    expect matter.text().size == 1_000_000
  })
}
