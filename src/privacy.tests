import ./examples { case_withholding }
import ./passage { Kind }

fn naming(name: Str, kind: Kind?) -> Document {
  case_withholding("I saw {name} go.\n\nThen x{name} rang.\n\nIt rained.", name, kind)
}

// The proofs would be empty if only a document and its copy looked alike.
test "documents look alike whatever their hidden words are, and however long" {
  kind: Kind? = each(none, some(Kind.name))
  (a, b) = (naming("Al Lee", kind), naming("Maria de los Ángeles Lopez", kind))
  expect a.doubt_count() == 1 and look_alike(a, b, "Sam") and not look_alike(a, b, "Kit")
  expect hidden_text_changes_no_reading(a, b, "Sam", each("Lee", "Lopez", "saw"))
}
