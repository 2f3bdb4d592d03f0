// The lawyer's routes for marking passages.
import json { Json }
import server/http { Request, Response, SignedIn }
import server/verbs { Verbs }
import /src/access
import /src/document { Document, Name }
import /src/label { Label }
import /src/marking { NewPassage }
import /src/paragraphs { Paragraphs }
import /src/passage { Kind, Passage }
import /src/state { database }
import ./revising { revise }

pub fn add_routes(edit router: http.Router<Text>) {
  router.with(revising.whole_text, group => {
    group.read("GET /documents/:id/passages", list)
    group.write("POST /documents/:id/passages", mark)
    group.write("PUT /documents/:id/passages/:number/withheld-from", withhold_from)
    group.write("PUT /documents/:id/passages/:number/label", set_label)
    group.write("DELETE /documents/:id/passages/:number/label", remove_label)
    group.write("DELETE /documents/:id/passages/:number/places/:place", release_place)
    group.write("DELETE /documents/:id/passages/:number", delete)
  })
}

data PlaceSummary is Json { number: Int, paragraph: Int, text: Text }

data Summary is Json {
  number: Int,
  name: Text,
  kind: Kind?,
  label: Text?,
  withheld_from: List<Text>,
  places: List<PlaceSummary>,
  doubts: Int,
}

fn summary(document: Document, paragraphs: Paragraphs, passage: Passage) -> Summary {
  places = passage.places.sorted_by(place => place.span.start).map(place => PlaceSummary {
    number: place.number,
    paragraph: paragraphs.number_at(place.span.start),
    text: place.span.of(document.text),
  })

  Summary {
    number: passage.number,
    name: passage.name,
    kind: passage.kind,
    label: passage.label,
    withheld_from: document.withheld_from(passage),
    places,
    doubts: passage.doubts.size,
  }
}

fn summary_of(document: Document, number: Int) -> Summary {
  summary(document, Paragraphs(document.text), document.passages[document.passage_index(number)])
}

data Listing is Json { passages: List<Summary> }

fn list(caller: SignedIn<Text>, request: Request, id: Str) -> Listing {
  database.read(request, state => {
    document = access.lawyer_reading(caller).document(state, id)
    paragraphs = Paragraphs(document.text)
    Listing { passages: document.passages.map(passage => summary(document, paragraphs, passage)) }
  })
}

fn mark(caller: SignedIn<Text>, request: Request, id: Str, new: NewPassage) -> Response {
  revise(caller, request, id, 201, document => {
    number = marking.mark(edit document, new)
    summary_of(document, number)
  })
}

data Audience is Json { readers: List<Name> }

fn withhold_from(
  caller: SignedIn<Text>,
  request: Request,
  id: Str,
  number: Int,
  audience: Audience,
) -> Response {
  revise(caller, request, id, 200, document => {
    marking.withhold_from(edit document, number, audience.readers)
    summary_of(document, number)
  })
}

data NewLabel is Json { label: Label }

fn set_label(
  caller: SignedIn<Text>,
  request: Request,
  id: Str,
  number: Int,
  new: NewLabel,
) -> Response {
  revise(caller, request, id, 200, document => {
    marking.set_label(edit document, number, new.label)
    summary_of(document, number)
  })
}

fn remove_label(caller: SignedIn<Text>, request: Request, id: Str, number: Int) -> Response {
  revise(caller, request, id, 200, document => {
    marking.set_label(edit document, number, none)
    summary_of(document, number)
  })
}

fn release_place(
  caller: SignedIn<Text>,
  request: Request,
  id: Str,
  number: Int,
  place: Int,
) -> Response {
  revise(caller, request, id, 200, document => {
    marking.release_place(edit document, number, place)
    summary_of(document, number)
  })
}

fn delete(caller: SignedIn<Text>, request: Request, id: Str, number: Int) -> Response {
  database.write(request, caller, (state, tx) => {
    access.lawyer_changing(tx)
      .change(edit state, id, document => marking.lift(edit document, number))
    http.empty(204)
  })
}
