// A reader's search. It's given only their View, so it has no withheld words to match, and a query
// for one gets the same answer as a query for a word that isn't there.
import json { Json }
import ./paragraphs { Paragraphs }
import ./view { View }
import ./words { Run, Words }

const max_matches = 100
const context_words = 5

// `paragraph` counts the paragraphs of the reader's own text.
pub data Match is Json { paragraph: Int, excerpt: Text }

// `count` includes the matches that aren't listed.
pub data Results is Json { count: Int = 0, matches: List<Match> = [] }

fn with_context(run: Run, word_count: Size) -> Run {
  Run { start: max(run.start - context_words, 0), end: min(run.end + context_words, word_count) }
}

// Each stretch is searched by itself, so a phrase never matches a notice or across a gap.
pub fn search(view: View, query: Str) -> Results {
  claim result.count == view.stretches.sum(stretch => Words(stretch).find(Words(query)).size)

  phrase = Words(query)
  paragraphs = Paragraphs(view.text())
  var results = Results {}, offset = 0
  for i, stretch in view.stretches {
    if i > 0 {
      offset += view.stretches[i - 1].size + view.notices[i - 1].size
    }

    shown = Words(stretch)
    for run in shown.find(phrase) {
      results.count += 1
      if results.count > max_matches { continue }

      results.matches.push(Match {
        paragraph: paragraphs.number_at(offset + shown.span_of(run).start),
        excerpt: words.on_one_line(shown.span_of(with_context(run, shown.count())).of(stretch)),
      })
    }
  }

  results
}
